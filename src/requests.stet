// What can be asked of the service, how each request becomes one plan for the fabric, and what the
// links would carry afterward.
part of service

// Leaving a group is subscribing to none of its sources.
internal type Request =
  | announce(Stream)
  | withdraw(Feed)
  | subscribe(Subscription, Sources)
  | resize(Resize)

internal fn Request.is_for(self, subscription: Subscription) -> Bool {
  self is :subscribe(own, _) and own == subscription
}

// Grants a request if it fits beside all that's served. Returns the branches that it cut.
internal fn Service.grant(edit self, request: Request) -> Branches fails CableFull {
  proved require @knows_sender_of(request)
  claim terminates
  claim if fails { identical(self, old self) }
  claim if fails CableFull(full) {
    @fabric.is_true_refusal(
      full,
      request.resizing(),
      link => @load_after(request, link, _ => false),
    )
  }

  claim if succeeds {
    @has_granted(old self, request, _ => false) and @has_only_lost(old self, result)
  }

  claim if (old self).adds_nothing(request) { succeeds }

  proof a_request_that_adds_nothing_fits(self, request, _ => false)
  plan = match request {
    :announce(stream) => {
      planned = @plan_announcement(stream, @audience(stream.feed))
      @fabric.apply(planned)
      @streams.get_or_insert(stream.feed.group, Map()).put(stream.feed.source, stream)
      planned
    }
    :withdraw(feed) => {
      if @stream(feed) is none { return [] }
      planned = @plan_withdrawal(feed)
      @fabric.apply(planned)
      forget_stream(edit @streams, feed)
      planned
    }
    :subscribe(own, sources) => {
      if not sources.named().all(source => @fabric.tree.is_device(source.node)) {
        panic("a subscription names a source that isn't a device of this network")
      }

      filter = Filter(own.listener, sources)
      planned = @plan_subscription(own, proof_only(sources), filter)
      @fabric.apply(planned)
      keep_filter(edit @listeners, own, filter)
      planned
    }
    :resize(resize) => {
      planned = @plan_resizing(resize)
      @fabric.apply(planned)
      planned
    }
  }

  @feeds = proof_only((old self).feeds_after(request))
  prove @has_granted(old self, request, _ => false)
  prove every link: Link {
    every feed: Feed {
      @needs(link, feed) == (old self).would_need(request, link, feed, _ => false)
        and @usage(link, feed) == (old self).would_use(request, link, feed, _ => false)
    }
  }

  plan.into_cuts()
}

// Fails as `grant` would, without making any change.
internal fn Service.check(self, request: Request) fails CableFull {
  proved require @knows_sender_of(request)
  claim succeeds == @has_room_for(request, _ => false)
  claim if fails CableFull(full) {
    @fabric.is_true_refusal(
      full,
      request.resizing(),
      link => @load_after(request, link, _ => false),
    )
  }

  @fabric.check(@plan(request, Roster(), firm))
}

// Whether a request would lower a rate, give up a feed that's being delivered, or raise a capacity.
internal fn Service.frees_room(self, request: Request) -> Bool {
  claim result or @takes_nothing_away(request)

  match request {
    :announce(stream) => @stream(stream.feed) is some(present) and stream.rate < present.rate
    :withdraw(feed) => @stream(feed) is not none
    :subscribe(own, sources) =>
      @drops_a_feed(own.listener, own.group, Filter(own.listener, sources))
    :resize(Resize { link, capacity }) => capacity > @load(link).capacity
  }
}

fn Service.drops_a_feed(self, listener: Device, group: Group, after: Filter) -> Bool {
  claim result or every source: Device {
    if @gets(listener, Feed { source, group }) { after.wants(source) }
  }

  before = @filter(listener, group) else return false
  streams = @streams.get(group) else return false
  sources = before.differences(after) else streams.keys()
  sources.any(source => streams.has(source) and before.wants(source) and not after.wants(source))
}

// A refusal names the plan's first full cable, so the listeners below `level` are planned last.
internal fn Service.plan(self, request: Request, roster: Roster, level: Level) -> Plan {
  proved require @knows_sender_of(request)
  claim @is_plan_for(result, request)

  match request {
    :announce(stream) => {
      group = stream.feed.group
      audience = @audience(stream.feed)
        .sorted_by(listener => is_below(roster, Subscription { listener, group }, level))
      @plan_announcement(stream, audience)
    }
    :withdraw(feed) => @plan_withdrawal(feed)
    :subscribe(own, sources) =>
      @plan_subscription(own, proof_only(sources), Filter(own.listener, sources))
    :resize(resize) => @plan_resizing(resize)
  }
}

// Plans a stream's branches, in place of any that its feed has at another rate.
fn Service.plan_announcement(self, stream: Stream, audience: [Device]) -> Plan {
  spec feed = stream.feed

  proved require @fabric.has_source_of(stream)
  proved require every listener: Device {
    audience.has(listener) == @wants(listener, feed.group, feed.source)
  }

  claim @is_plan_for(result, :announce(stream))

  proof a_feed_reaches_those_who_want_it(self, feed)
  var plan = Plan()
  @fabric.plan_start(edit plan, stream, audience)
  if @stream(stream.feed) is some(replaced) { @fabric.plan_stop(edit plan, replaced) }
  proof a_plan_books_what_it_routes(self, plan, :announce(stream))
  plan
}

fn Service.plan_withdrawal(self, feed: Feed) -> Plan {
  claim @is_plan_for(result, :withdraw(feed))

  proof a_feed_reaches_those_who_want_it(self, feed)
  var plan = Plan()
  if @stream(feed) is some(stream) { @fabric.plan_stop(edit plan, stream) }
  proof a_plan_books_what_it_routes(self, plan, :withdraw(feed))
  plan
}

// Plans a join for each source that a listener's new filter gains, and a leave for each it loses.
fn Service.plan_subscription(
  self,
  own: Subscription,
  sources: ProofOnly<Sources>,
  after: Filter,
) -> Plan {
  spec request = Request.subscribe(own, sources)

  proved require @knows_sender_of(request)
  proved require every source: Device {
    after.wants(source) == @would_want(request, own.listener, Feed { source, group: own.group })
  }

  claim @is_plan_for(result, request) by { a_plan_books_what_it_routes(self, result, request) }

  Subscription { listener, group } = own
  var plan = Plan()
  streams = @streams.get(group) else return plan
  nothing = Filter.nothing(listener)
  before = @filter(listener, group) else nothing

  changed = before.differences(after) else streams.keys()
  for done, source in changed {
    invariant plan.resize is none
    invariant every feed: Feed {
      if feed.group == group and changed[..done].has(feed.source) {
        @is_routed_by(plan, request, feed)
      } else {
        plan.ignores(feed)
      }
    }

    prove not changed[..done].has(source)
    proof a_feed_reaches_those_who_want_it(self, Feed { source, group })
    stream = streams.get(source) else continue
    match (before.wants(source), after.wants(source)) {
      (false, true) => @fabric.plan_join(edit plan, stream, listener)
      (true, false) => @fabric.plan_leave(edit plan, stream, listener)
      (false, false) | (true, true) => {}
    }
  }

  plan
}

fn Service.plan_resizing(self, resize: Resize) -> Plan {
  claim @is_plan_for(result, :resize(resize)) by {
    a_plan_books_what_it_routes(self, result, :resize(resize))
  }

  Plan.resizing(resize)
}

fn forget_stream(edit groups: Map<Group, Map<Device, Stream>>, feed: Feed) {
  edit streams = groups[feed.group]
  streams.swap_remove(feed.source)
  if streams.is_empty() { groups.swap_remove(feed.group) }
}

fn keep_filter(edit groups: Map<Group, Listeners>, own: Subscription, take filter: Filter) {
  edit listeners = groups.get_or_insert(own.group, Listeners())
  listeners.keep(own.listener, filter)
  if listeners.filters.is_empty() { groups.swap_remove(own.group) }
}

// Any device may leave or withdraw, but only one of this network's may ask for anything.
internal spec fn Service.knows_sender_of(self, request: Request) -> Bool {
  match request {
    :announce(stream) => @fabric.has_source_of(stream)
    :subscribe(own, sources) => @fabric.tree.is_device(own.listener.node) or sources == :only([])
    :withdraw(_) | :resize(_) => true
  }
}

// It lowers a rate, withdraws, only asks for sources that are already granted, or leaves a cable
// room for all that it carries.
internal spec fn Service.adds_nothing(self, request: Request) -> Bool {
  match request {
    :announce(stream) => stream.rate <= @rate(stream.feed)
    :withdraw(_) => true
    :subscribe(own, sources) => @has_granted_all(own.listener, own.group, sources)
    :resize(Resize { link, capacity }) => max(@traffic(link), @traffic(link.reversed())) <= capacity
  }
}

spec fn Service.takes_nothing_away(self, request: Request) -> Bool {
  (every link: Link {
    @capacity_after(request, link) <= @fabric.ledger.capacity(link)
  })
    and (every feed: Feed { @would_rate(request, feed) >= @rate(feed) })
    and every listener: Device {
      every feed: Feed {
        if @gets(listener, feed) { @would_want(request, listener, feed) }
      }
    }
}

// No cable is faster, no feed is slower, and each listener still gets all that it got.
internal spec fn Service.has_no_more_room_than(self, before: Service) -> Bool {
  identical(@fabric.tree, before.fabric.tree)
    and (every link: Link {
      @fabric.ledger.capacity(link) <= before.fabric.ledger.capacity(link)
    })
    and (every feed: Feed { @rate(feed) >= before.rate(feed) })
    and every listener: Device {
      every feed: Feed {
        if before.gets(listener, feed) { @wants(listener, feed.group, feed.source) }
      }
    }
}

internal spec fn Request.sets_aside(
  self,
  listener: Device,
  feed: Feed,
  is_aside: fn(Subscription) -> Bool,
) -> Bool {
  subscription = Subscription { listener, group: feed.group }
  is_aside(subscription) and not @is_for(subscription)
}

// What `wants` and `rate` would say once a request was granted.
internal spec fn Service.would_want(self, request: Request, listener: Device, feed: Feed) -> Bool {
  if request is :subscribe(own, sources) and own.listener == listener and own.group == feed.group {
    feed.source != listener and asks_for(sources, feed.source)
  } else {
    @wants(listener, feed.group, feed.source)
  }
}

internal spec fn Service.would_rate(self, request: Request, feed: Feed) -> Int {
  match request {
    :announce(stream) if stream.feed == feed => stream.rate
    :withdraw(withdrawn) if withdrawn == feed => 0
    else => @rate(feed)
  }
}

internal spec fn Request.resizing(self) -> Resize? {
  if self is :resize(resize) { resize } else { none }
}

internal spec fn Request.subscription(self) -> Subscription? {
  if self is :subscribe(own, _) { own } else { none }
}

internal spec fn Service.capacity_after(self, request: Request, link: Link) -> Int {
  @fabric.ledger.capacity_after(link, request.resizing())
}

internal spec fn Service.feeds_after(self, request: Request) -> SpecSet<Feed> {
  match request {
    :announce(stream) => @feeds.with_key(stream.feed)
    :withdraw(feed) => @feeds.without(feed)
    :subscribe(_, _) | :resize(_) => @feeds
  }
}

// Whether a feed would need a link, how much of it, and what they'd all come to, if a request were
// granted and these subscriptions were set aside.
internal spec fn Service.would_need(
  self,
  request: Request,
  link: Link,
  feed: Feed,
  is_aside: fn(Subscription) -> Bool,
) -> Bool {
  link.is_uplink_of(feed.source) or any listener: Device {
    @would_want(request, listener, feed)
      and @fabric.is_on_route(link, feed, listener)
      and not request.sets_aside(listener, feed, is_aside)
  }
}

internal spec fn Service.would_use(
  self,
  request: Request,
  link: Link,
  feed: Feed,
  is_aside: fn(Subscription) -> Bool,
) -> Int {
  if @would_need(request, link, feed, is_aside) { @would_rate(request, feed) } else { 0 }
}

internal spec fn Service.load_after(
  self,
  request: Request,
  link: Link,
  is_aside: fn(Subscription) -> Bool,
) -> Int {
  @feeds_after(request).keys().sum(feed => @would_use(request, link, feed, is_aside))
}

// What a link would carry with every subscription below the request's level set aside.
internal spec fn Service.least_load(
  self,
  request: Request,
  link: Link,
  roster: Roster,
  level: Int,
) -> Int {
  opaque

  @load_after(request, link, other => level_of(roster, other) < level)
}

internal spec fn Service.has_room_for(
  self,
  request: Request,
  is_aside: fn(Subscription) -> Bool,
) -> Bool {
  every link: Link {
    @load_after(request, link, is_aside) <= @capacity_after(request, link)
  }
}

internal spec fn Service.can_make_room(self, request: Request, roster: Roster, level: Int) -> Bool {
  every link: Link {
    @least_load(request, link, roster, level) <= @capacity_after(request, link)
  }
}

// The request has been granted, and these subscriptions have been ended.
internal spec fn Service.has_granted(
  self,
  before: Service,
  request: Request,
  is_aside: fn(Subscription) -> Bool,
) -> Bool {
  @has_wiring_and_rates_after(before, request) and every listener: Device {
    every feed: Feed {
      @wants(listener, feed.group, feed.source)
        == (before.would_want(request, listener, feed)
          and not request.sets_aside(listener, feed, is_aside))
    }
  }
}

internal spec fn Service.has_wiring_and_rates_after(
  self,
  before: Service,
  request: Request,
) -> Bool {
  identical(@fabric.tree, before.fabric.tree)
    and (every link: Link {
      @fabric.ledger.capacity(link) == before.capacity_after(request, link)
    })
    and (every feed: Feed { @rate(feed) == before.would_rate(request, feed) })
}

// The plan puts each feed where it would be needed, and reserves what they would come to.
internal spec fn Service.is_plan_for(self, plan: Plan, request: Request) -> Bool {
  plan.resize == request.resizing()
    and (every feed: Feed { @is_routed_by(plan, request, feed) })
    and every link: Link {
      @fabric.ledger.reserved(link) + plan.demand(link) == @load_after(request, link, _ => false)
    }
}

spec fn Service.is_routed_by(self, plan: Plan, request: Request, feed: Feed) -> Bool {
  every link: Link {
    @fabric.will_forward(plan, link, feed)
        == (@would_rate(request, feed) > 0 and @would_need(request, link, feed, _ => false))
      and @usage(link, feed) + plan.share(link, feed) == @would_use(request, link, feed, _ => false)
  }
}

// The listener would get the feed over this link, but gives way.
internal spec fn Service.would_yield(
  self,
  request: Request,
  link: Link,
  feed: Feed,
  listener: Device,
  roster: Roster,
  level: Int,
) -> Bool {
  @would_rate(request, feed) > 0
    and @would_want(request, listener, feed)
    and @fabric.is_on_route(link, feed, listener)
    and request.sets_aside(listener, feed, other => level_of(roster, other) < level)
}

internal spec fn Service.may_set_aside(
  self,
  rival: Subscription,
  request: Request,
  roster: Roster,
  level: Int,
) -> Bool {
  level_of(roster, rival) < level
    and not request.is_for(rival)
    and any source: Device { @wants(rival.listener, rival.group, source) }
}

// These all give way, and no other that does would be behind a link that the request overloads.
internal spec fn Service.are_rivals(
  self,
  rivals: [Subscription],
  request: Request,
  roster: Roster,
  level: Int,
) -> Bool {
  rivals.all_distinct(rival => rival)
    and (every rival in rivals { @may_set_aside(rival, request, roster, level) })
    and every link: Link {
      @load_after(request, link, _ => false) <= @capacity_after(request, link) or every feed: Feed {
        every listener: Device {
          if @would_yield(request, link, feed, listener, roster, level) {
            rivals.has(Subscription { listener, group: feed.group })
          }
        }
      }
    }
}
