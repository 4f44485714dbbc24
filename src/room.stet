// Requests that may end other subscriptions to make room, and the flags that they go by.
//
// `gives_way` says which subscriptions may be set aside. A request's own never is.
part of service

// Refuses an announcement before all of its routes are planned, if nobody can give way on the first
// link that's too full for its source or a firm listener. Its plan would have named the same link.
internal fn Service.screen(edit self, stream: Stream, roster: Roster) fails CableFull {
  require @fabric.tree.is_device(stream.feed.source.node)
  proved require @has_flags_for(roster)
  claim terminates
  claim @differs_only_in_flags(old self) and @has_flags_for(roster)
  claim if stream.rate <= (old self).rate(stream.feed) { succeeds }
  claim if fails CableFull(full) {
    @fabric.is_true_refusal(full, none, link => @least_load(:announce(stream), link, roster, firm))
  }

  link = @first_full_firm_link(stream, roster) else return
  for feed in @fabric.flags.feeds_below(link, firm) {
    @raise_flags_of(feed, Set.of([link]), roster, firm)
  }

  if @fabric.flags.feeds_below(link, firm).is_empty() {
    proof an_unflagged_link_loses_nothing(self, stream, roster, link)
    fail @fabric.explain(Overload { link, needed: @load_with(stream, link) }, none)
  }
}

fn Service.first_full_firm_link(self, stream: Stream, roster: Roster) -> Link? {
  proved require @fabric.has_source_of(stream)
  claim terminates
  claim if result is some(link) {
    @is_firmly_needed(link, stream.feed, roster)
      and @fabric.tree.has_link(link)
      and @traffic_with(stream, link) > @fabric.ledger.capacity(link)
      and stream.rate > @rate(stream.feed)
  }

  Feed { source, group } = stream.feed
  if @stream(stream.feed) is some(present) and stream.rate <= present.rate { return none }
  if @is_too_full_for(stream, source.uplink()) { return source.uplink() }
  listeners = try @listeners.get(group)
  var seen = Set.of([source.uplink()])

  // Trying only the first eighth adds little to an announcement that fits. If the full link comes
  // later, planning all of the routes costs only a few times more than getting to it would.
  for at in 0..listeners.candidate_count(source).ceil_div(8) {
    invariant seen.has(source.uplink())

    listener = listeners.filters.key_at(at)
    if not listeners.filters[listener].wants(source)
        or roster.has(Subscription { listener, group }) {
      continue
    }

    prove @wants(listener, stream.feed.group, stream.feed.source)
    full =
      @fabric.first_full_link(stream, listener, edit seen, link => @is_too_full_for(stream, link))
    if full is not none { return full }
  }

  none
}

fn Service.is_too_full_for(self, stream: Stream, link: Link) -> Bool {
  claim result == (@traffic_with(stream, link) > @fabric.ledger.capacity(link))

  @load_with(stream, link) > @load(link).capacity
}

// What a link would carry with this stream, in place of its feed at any other rate.
fn Service.load_with(self, stream: Stream, link: Link) -> i128 {
  claim result == @traffic_with(stream, link)

  total = i128(@load(link).reserved) + stream.rate
  if not @fabric.carries(link, stream.feed) { return total }
  total - (@stream(stream.feed) else panic("only a feed that's on the air has branches")).rate
}

// Grants a request that doesn't fit, by ending the lower priorities in its way. Returns those.
internal fn Service.grant_over(
  edit self,
  request: Request,
  roster: Roster,
  level: Level,
) -> Set<Subscription> fails CableFull {
  proved require @knows_sender_of(request) and @has_flags_for(roster)
  claim terminates
  claim if fails { @differs_only_in_flags(old self) and @has_flags_for(roster) }
  claim if fails CableFull(full) {
    (old self).fabric.is_true_refusal(
      full,
      request.resizing(),
      link => (old self).least_load(request, link, roster, level),
    )
  }

  claim if succeeds {
    (old self).are_rivals(result, request, other => level_of(roster, other) < level)
  }

  claim if succeeds { @has_granted(old self, request, other => result.has(other)) }

  preview = @preview(request, roster, level)
  rivals = @rivals(request, preview, roster) catch full {
    @raise_flags(preview, roster, level)
    fail full
  }

  for rival in rivals {
    invariant @has_set_aside(old self, other => rivals.has(other) and not _rest.has(other))

    @release(:subscribe(rival, :only([])))
  }

  proof without_its_rivals_a_request_fits(
    old self,
    self,
    request,
    rivals,
    other => level_of(roster, other) < level,
  )
  @grant(request) catch _ {
    prove false  // So a request is always refused before anything has been set aside.
    panic("a request fits once its rivals are set aside")
  }

  rivals
}

// The subscriptions that give way and would be behind a cable that the request overloads. Any other
// that gave way would fit when it was put back, so it needn't be set aside at all. This fails if a
// cable is too full even without them, and changes nothing, so a refusal has nothing to undo.
fn Service.rivals(self, request: Request, preview: Preview, roster: Roster) -> Set<Subscription>
    fails CableFull {
  proved require @knows_sender_of(request)
    and @is_preview_of(preview, request, other => level_of(roster, other) < preview.level)
  claim if succeeds {
    @are_rivals(result, request, other => level_of(roster, other) < preview.level)
      and @has_room_for(request, other => level_of(roster, other) < preview.level)
  }

  claim if fails CableFull(full) {
    @fabric.is_true_refusal(
      full,
      request.resizing(),
      link => @least_load(request, link, roster, preview.level),
    )
  }

  suspects = @fabric.suspects(preview)
  proof only_suspects_have_rivals(
    self,
    request,
    preview,
    other => level_of(roster, other) < preview.level,
  )
  var rivals = Set<Subscription>(), eased = copy preview.plan
  for feed, full in suspects {
    invariant every rival in rivals {
      @may_set_aside(rival, request, other => level_of(roster, other) < preview.level)
    }

    invariant every any_feed: Feed {
      every link: Link {
        if @fabric.is_suspect(preview, link, any_feed) and not _rest.has(any_feed) {
          @usage(link, any_feed) + eased.share(link, any_feed)
            == @would_use(request, link, any_feed, other => level_of(roster, other) < preview.level)
        } else {
          eased.share(link, any_feed) == preview.plan.share(link, any_feed)
        }
      }
    }

    invariant every any_feed: Feed {
      every link: Link {
        every listener: Device {
          if @fabric.is_suspect(preview, link, any_feed)
              and not _rest.has(any_feed)
              and @would_yield(
                request,
                link,
                any_feed,
                listener,
                other => level_of(roster, other) < preview.level,
              ) {
            rivals.has(Subscription { listener, group: any_feed.group })
          }
        }
      }
    }

    prove every link: Link { full.has(link) == @fabric.is_suspect(preview, link, feed) }

    @ease(edit eased, edit rivals, request, preview, feed, full, roster)
  }

  proof an_eased_plan_books_what_stays(
    self,
    request,
    preview.plan,
    eased,
    other => level_of(roster, other) < preview.level,
  )
  @fabric.check(eased)
  rivals
}

// Adds a feed's rivals behind these full links, and cuts it from those that only they need.
fn Service.ease(
  self,
  edit eased: Plan,
  edit rivals: Set<Subscription>,
  request: Request,
  preview: Preview,
  feed: Feed,
  full: Set<Link>,
  roster: Roster,
) {
  proved require @knows_sender_of(request)
    and @is_preview_of(preview, request, other => level_of(roster, other) < preview.level)
  proved require every link in full { @fabric.will_forward(preview.plan, link, feed) }
  claim every any_feed: Feed {
    every link: Link {
      eased.share(link, any_feed)
        == (old eased).share(link, any_feed)
          - if any_feed == feed and full.has(link) {
            @would_use(request, link, feed, _ => false)
              - @would_use(request, link, feed, other => level_of(roster, other) < preview.level)
          } else {
            0
          }
    }
  }

  claim every rival in old rivals { rivals.has(rival) }
  claim every rival in rivals {
    (old rivals).has(rival)
      or @may_set_aside(rival, request, other => level_of(roster, other) < preview.level)
  }

  claim every link in full {
    every listener: Device {
      if @would_yield(
        request,
        link,
        feed,
        listener,
        other => level_of(roster, other) < preview.level,
      ) {
        rivals.has(Subscription { listener, group: feed.group })
      }
    }
  }

  stream = @stream_after(request, feed)
  proof a_plan_reaches_those_who_would_want_it(self, request, preview.plan, feed)
  spare = @fabric.spare_branches(preview, feed, full, listener => {
    subscription = Subscription { listener, group: feed.group }
    is_below(roster, subscription, preview.level) and not request.is_for(subscription)
  })

  prove every link in full {
    spare.has(link)
      == not @would_need(request, link, feed, other => level_of(roster, other) < preview.level)
  }

  eased.prune(stream, full, spare)
  for link in spare {
    invariant every rival in old rivals { rivals.has(rival) }
    invariant every rival in rivals {
      (old rivals).has(rival)
        or @may_set_aside(rival, request, other => level_of(roster, other) < preview.level)
    }

    invariant every last in spare {
      end = @fabric.tree.end(last)
      if @fabric.tree.is_device(end) and not _rest.has(last) {
        rivals.has(Subscription { listener: Device { node: end }, group: feed.group })
      }
    }

    listener = @device_at_end(link) else continue
    proof a_device_has_one_cable(@fabric.tree, listener.node)
    prove @would_want(request, listener, feed)
    proof a_route_runs_from_cable_to_cable(@fabric, feed, listener)
    prove request.sets_aside(listener, feed, other => level_of(roster, other) < preview.level)
    rivals.add(Subscription { listener, group: feed.group })
  }
}

fn Service.preview(self, request: Request, roster: Roster, level: Level) -> Preview {
  proved require @knows_sender_of(request) and @has_flags_for(roster)
  claim @is_preview_of(result, request, other => level_of(roster, other) < level)

  plan = @plan(request, roster, level)
  Preview(plan, level, if request is :announce(stream) { stream.feed } else { none })
}

fn Service.stream_after(self, request: Request, feed: Feed) -> Stream {
  claim result.feed == feed and result.rate == @would_rate(request, feed)

  if request is :announce(stream) and stream.feed == feed { return stream }
  @stream(feed) else panic("only a feed that's on the air has branches")
}

// A subscription can only be found as a rival if its routes are flagged.
internal fn Service.flag_subscription(edit self, listener: Device, group: Group, roster: Roster) {
  claim terminates
  claim @has_flagged(old self, roster, (other, feed) => other == listener and feed.group == group)

  sources = @granted(listener, group)
  for done, source in sources {
    invariant @has_flagged(
      old self,
      roster,
      (other, feed) => other == listener
        and feed.group == group
        and sources[..done].has(feed.source),
    )

    @flag_route(Feed { source, group }, listener, roster)
  }
}

internal fn Service.flag_audience(edit self, feed: Feed, roster: Roster) {
  proved require @is_on_air(feed)
  claim terminates
  claim @has_flagged(old self, roster, (_, other) => other == feed)

  audience = @audience(feed)
  for done, listener in audience {
    invariant @has_flagged(
      old self,
      roster,
      (device, other) => other == feed and audience[..done].has(device),
    )

    @flag_route(feed, listener, roster)
  }
}

fn Service.flag_route(edit self, feed: Feed, listener: Device, roster: Roster) {
  proved require @gets(listener, feed)
  claim @has_flagged(old self, roster, (device, other) => device == listener and other == feed)

  terms = roster.get(Subscription { listener, group: feed.group }) else return
  stream = @stream(feed) else panic("only a feed that's on the air has routes")
  @fabric.flag_route(stream, listener, terms.priority)
}

// Raises the flags that a refusal has followed to nobody, so that the next one won't follow them.
// Doing this as each listener left would make it walk its whole route, however little it had freed.
fn Service.raise_flags(edit self, preview: Preview, roster: Roster, level: Level) {
  proved require @has_flags_for(roster)
  proved require every link: Link {
    every feed: Feed {
      if @fabric.will_forward(preview.plan, link, feed) { @fabric.tree.has_link(link) }
    }
  }

  claim terminates
  claim @differs_only_in_flags(old self) and @has_flags_for(roster)

  for feed, full in @fabric.suspects(preview) {
    invariant @differs_only_in_flags(old self) and @has_flags_for(roster)

    @raise_flags_of(feed, full, roster, level)
  }
}

fn Service.raise_flags_of(edit self, feed: Feed, links: Set<Link>, roster: Roster, level: Level) {
  proved require @has_flags_for(roster) and every link in links { @fabric.tree.has_link(link) }
  claim terminates
  claim @differs_only_in_flags(old self) and @has_flags_for(roster)

  proof a_feed_reaches_those_who_want_it(self, feed)
  @fabric.raise_flags(
    feed,
    links,
    level,
    listener => is_below(roster, Subscription { listener, group: feed.group }, level),
  )
  proof raised_flags_hide_nobody(old self, self, feed, roster, level)
}

// The listener would get the feed over this link, but gives way.
internal spec fn Service.would_yield(
  self,
  request: Request,
  link: Link,
  feed: Feed,
  listener: Device,
  gives_way: fn(Subscription) -> Bool,
) -> Bool {
  @would_rate(request, feed) > 0
    and @would_want(request, listener, feed)
    and @fabric.is_on_route(link, feed, listener)
    and request.sets_aside(listener, feed, gives_way)
}

internal spec fn Service.may_set_aside(
  self,
  rival: Subscription,
  request: Request,
  gives_way: fn(Subscription) -> Bool,
) -> Bool {
  gives_way(rival)
    and not request.is_for(rival)
    and any source: Device { @wants(rival.listener, rival.group, source) }
}

// These all give way, and no other that does would be behind a link that the request overloads.
internal spec fn Service.are_rivals(
  self,
  rivals: Set<Subscription>,
  request: Request,
  gives_way: fn(Subscription) -> Bool,
) -> Bool {
  (every rival in rivals { @may_set_aside(rival, request, gives_way) }) and every link: Link {
    @load_after(request, link, _ => false) <= @capacity_after(request, link) or every feed: Feed {
      every listener: Device {
        if @would_yield(request, link, feed, listener, gives_way) {
          rivals.has(Subscription { listener, group: feed.group })
        }
      }
    }
  }
}

internal spec fn Service.is_firmly_needed(self, link: Link, feed: Feed, roster: Roster) -> Bool {
  link.is_uplink_of(feed.source) or any listener: Device {
    @wants(listener, feed.group, feed.source)
      and @fabric.is_on_route(link, feed, listener)
      and not roster.has(Subscription { listener, group: feed.group })
  }
}

internal spec fn Service.gets(self, listener: Device, feed: Feed) -> Bool {
  @is_on_air(feed) and @wants(listener, feed.group, feed.source)
}

// No flag on the listener's route is above its own level.
internal spec fn Service.is_flagged(self, listener: Device, feed: Feed, roster: Roster) -> Bool {
  every link: Link {
    if @fabric.is_on_route(link, feed, listener) {
      @fabric.flags.level(link, feed)
        <= level_of(roster, Subscription { listener, group: feed.group })
    }
  }
}

internal spec fn Service.has_flags_for(self, roster: Roster) -> Bool {
  every listener: Device {
    every feed: Feed {
      if @gets(listener, feed) and roster.has(Subscription { listener, group: feed.group }) {
        @is_flagged(listener, feed, roster)
      }
    }
  }
}

// No flag has risen on a route that's still in use.
internal spec fn Service.keeps_flags_of(self, before: Service) -> Bool {
  every listener: Device {
    every feed: Feed {
      if before.gets(listener, feed) and @gets(listener, feed) {
        every link: Link {
          if @fabric.is_on_route(link, feed, listener) {
            @fabric.flags.level(link, feed) <= before.fabric.flags.level(link, feed)
          }
        }
      }
    }
  }
}

// These routes are flagged, if they're in use, and nothing else has changed.
internal spec fn Service.has_flagged(
  self,
  before: Service,
  roster: Roster,
  is_chosen: fn(Device, Feed) -> Bool,
) -> Bool {
  @keeps_wiring_of(before)
    and @keeps_flags_of(before)
    and identical(@streams, before.streams)
    and identical(@listeners, before.listeners)
    and every listener: Device {
      every feed: Feed {
        if is_chosen(listener, feed) and @gets(listener, feed) {
          @is_flagged(listener, feed, roster)
        }
      }
    }
}

// A refusal may raise flags, whose levels only say where to search.
internal spec fn Service.differs_only_in_flags(self, before: Service) -> Bool {
  @fabric.differs_only_in_flags(before.fabric)
    and identical(@streams, before.streams)
    and identical(@listeners, before.listeners)
    and identical(@feeds, before.feeds)
}

internal spec fn Service.keeps_wiring_of(self, before: Service) -> Bool {
  identical(@fabric.tree, before.fabric.tree) and every link: Link {
    @fabric.ledger.capacity(link) == before.fabric.ledger.capacity(link)
  }
}
