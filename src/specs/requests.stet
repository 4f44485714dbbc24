// What the links would carry if a request were granted. `is_aside` picks out any subscriptions that
// are to be left out, though a request's own never is.
part of service

// Any device may leave or withdraw, but only one of this network's may ask for anything.
internal spec fn Service.knows_sender_of(self, request: Request) -> Bool {
  match request {
    :announce(stream) => @fabric.has_source_of(stream)
    :subscribe(own, sources) => @fabric.tree.is_device(own.listener.node) or sources == :only([])
    :withdraw(_) | :resize(_) => true
  }
}

// It lowers a rate, withdraws, only asks for sources that are already granted, or leaves a cable
// room for all that it carries.
internal spec fn Service.adds_nothing(self, request: Request) -> Bool {
  match request {
    :announce(stream) => stream.rate <= @rate(stream.feed)
    :withdraw(_) => true
    :subscribe(own, sources) => @has_granted_all(own.listener, own.group, sources)
    :resize(Resize { link, capacity }) => max(@traffic(link), @traffic(link.reversed())) <= capacity
  }
}

spec fn Service.takes_nothing_away(self, request: Request) -> Bool {
  (every link: Link {
    @capacity_after(request, link) <= @fabric.ledger.capacity(link)
  })
    and (every feed: Feed { @would_rate(request, feed) >= @rate(feed) })
    and every listener: Device {
      every feed: Feed {
        if @gets(listener, feed) { @would_want(request, listener, feed) }
      }
    }
}

// No cable is faster, no feed is slower, and each listener still gets all that it got.
internal spec fn Service.has_no_more_room_than(self, before: Service) -> Bool {
  identical(@fabric.tree, before.fabric.tree)
    and (every link: Link {
      @fabric.ledger.capacity(link) <= before.fabric.ledger.capacity(link)
    })
    and (every feed: Feed { @rate(feed) >= before.rate(feed) })
    and every listener: Device {
      every feed: Feed {
        if before.gets(listener, feed) { @wants(listener, feed.group, feed.source) }
      }
    }
}

internal spec fn Request.sets_aside(
  self,
  listener: Device,
  feed: Feed,
  is_aside: fn(Subscription) -> Bool,
) -> Bool {
  subscription = Subscription { listener, group: feed.group }
  is_aside(subscription) and not @is_for(subscription)
}

// What `wants` and `rate` would say once a request was granted.
internal spec fn Service.would_want(self, request: Request, listener: Device, feed: Feed) -> Bool {
  if request is :subscribe(own, sources) and own.listener == listener and own.group == feed.group {
    feed.source != listener and asks_for(sources, feed.source)
  } else {
    @wants(listener, feed.group, feed.source)
  }
}

internal spec fn Service.would_rate(self, request: Request, feed: Feed) -> Int {
  match request {
    :announce(stream) if stream.feed == feed => stream.rate
    :withdraw(withdrawn) if withdrawn == feed => 0
    else => @rate(feed)
  }
}

internal spec fn Request.resizing(self) -> Resize? {
  if self is :resize(resize) { resize } else { none }
}

internal spec fn Request.subscription(self) -> Subscription? {
  if self is :subscribe(own, _) { own } else { none }
}

internal spec fn Service.capacity_after(self, request: Request, link: Link) -> Int {
  @fabric.ledger.capacity_after(link, request.resizing())
}

internal spec fn Service.feeds_after(self, request: Request) -> SpecSet<Feed> {
  match request {
    :announce(stream) => @feeds.with_key(stream.feed)
    :withdraw(feed) => @feeds.without(feed)
    :subscribe(_, _) | :resize(_) => @feeds
  }
}

// Whether a feed would need a link, how much of it, and what they'd all come to, if a request were
// granted and these subscriptions were set aside.
internal spec fn Service.would_need(
  self,
  request: Request,
  link: Link,
  feed: Feed,
  is_aside: fn(Subscription) -> Bool,
) -> Bool {
  link.is_uplink_of(feed.source) or any listener: Device {
    @would_want(request, listener, feed)
      and @fabric.is_on_route(link, feed, listener)
      and not request.sets_aside(listener, feed, is_aside)
  }
}

internal spec fn Service.would_use(
  self,
  request: Request,
  link: Link,
  feed: Feed,
  is_aside: fn(Subscription) -> Bool,
) -> Int {
  if @would_need(request, link, feed, is_aside) { @would_rate(request, feed) } else { 0 }
}

internal spec fn Service.load_after(
  self,
  request: Request,
  link: Link,
  is_aside: fn(Subscription) -> Bool,
) -> Int {
  @feeds_after(request).keys().sum(feed => @would_use(request, link, feed, is_aside))
}

// What a link would carry with every subscription below the request's level set aside.
internal spec fn Service.least_load(
  self,
  request: Request,
  link: Link,
  roster: Roster,
  level: Int,
) -> Int {
  opaque

  @load_after(request, link, other => level_of(roster, other) < level)
}

internal spec fn Service.has_room_for(
  self,
  request: Request,
  is_aside: fn(Subscription) -> Bool,
) -> Bool {
  every link: Link {
    @load_after(request, link, is_aside) <= @capacity_after(request, link)
  }
}

internal spec fn Service.can_make_room(self, request: Request, roster: Roster, level: Int) -> Bool {
  every link: Link {
    @least_load(request, link, roster, level) <= @capacity_after(request, link)
  }
}

// The request has been granted, and these subscriptions have been ended.
internal spec fn Service.has_granted(
  self,
  before: Service,
  request: Request,
  is_aside: fn(Subscription) -> Bool,
) -> Bool {
  @has_wiring_and_rates_after(before, request) and every listener: Device {
    every feed: Feed {
      @wants(listener, feed.group, feed.source)
        == (before.would_want(request, listener, feed)
          and not request.sets_aside(listener, feed, is_aside))
    }
  }
}

internal spec fn Service.has_wiring_and_rates_after(
  self,
  before: Service,
  request: Request,
) -> Bool {
  identical(@fabric.tree, before.fabric.tree)
    and (every link: Link {
      @fabric.ledger.capacity(link) == before.capacity_after(request, link)
    })
    and (every feed: Feed { @rate(feed) == before.would_rate(request, feed) })
}

// The plan puts each feed where it would be needed, and reserves what they would come to.
internal spec fn Service.is_plan_for(self, plan: Plan, request: Request) -> Bool {
  plan.resize == request.resizing()
    and (every feed: Feed { @is_routed_by(plan, request, feed) })
    and every link: Link {
      @fabric.ledger.reserved(link) + plan.demand(link) == @load_after(request, link, _ => false)
    }
}

spec fn Service.is_routed_by(self, plan: Plan, request: Request, feed: Feed) -> Bool {
  every link: Link {
    @fabric.will_forward(plan, link, feed)
        == (@would_rate(request, feed) > 0 and @would_need(request, link, feed, _ => false))
      and @usage(link, feed) + plan.share(link, feed) == @would_use(request, link, feed, _ => false)
  }
}

// The listener would get the feed over this link, but gives way.
internal spec fn Service.would_yield(
  self,
  request: Request,
  link: Link,
  feed: Feed,
  listener: Device,
  roster: Roster,
  level: Int,
) -> Bool {
  @would_rate(request, feed) > 0
    and @would_want(request, listener, feed)
    and @fabric.is_on_route(link, feed, listener)
    and request.sets_aside(listener, feed, other => level_of(roster, other) < level)
}

internal spec fn Service.may_set_aside(
  self,
  rival: Subscription,
  request: Request,
  roster: Roster,
  level: Int,
) -> Bool {
  level_of(roster, rival) < level
    and not request.is_for(rival)
    and any source: Device { @wants(rival.listener, rival.group, source) }
}

// These all give way, and no other that does would be behind a link that the request overloads.
internal spec fn Service.are_rivals(
  self,
  rivals: [Subscription],
  request: Request,
  roster: Roster,
  level: Int,
) -> Bool {
  rivals.all_distinct(rival => rival)
    and (every rival in rivals { @may_set_aside(rival, request, roster, level) })
    and every link: Link {
      @load_after(request, link, _ => false) <= @capacity_after(request, link) or every feed: Feed {
        every listener: Device {
          if @would_yield(request, link, feed, listener, roster, level) {
            rivals.has(Subscription { listener, group: feed.group })
          }
        }
      }
    }
}
