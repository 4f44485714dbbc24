// Requests that may end other subscriptions to make room, and the flags that they go by.
//
// `gives_way` says which subscriptions may be set aside. A request's own never is.
part of service

// Refuses an announcement before all of its routes are planned, if nobody can give way on the first
// link that's too full for its source or a firm listener. Its plan would have named the same link.
internal fn Service.screen(edit self, stream: Stream, roster: Roster) fails CableFull {
  require @fabric.tree.is_device(stream.feed.source.node)
  proved require @has_flags_for(roster)
  claim terminates
  claim @differs_only_in_flags(old self) and @has_flags_for(roster)
  claim if stream.rate <= (old self).rate(stream.feed) { succeeds }
  claim if fails CableFull(full) {
    @fabric.is_true_refusal(full, none, link => @least_load(:announce(stream), link, roster, firm))
  }

  link = @first_full_firm_link(stream, roster) else return
  for feed in @fabric.flags.feeds_below(link, firm) {
    @raise_flags_of(feed, Set.of([link]), roster, firm)
  }

  if @fabric.flags.feeds_below(link, firm).is_empty() {
    proof an_unflagged_link_loses_nothing(self, stream, roster, link)
    fail @fabric.explain(Overload { link, needed: @load_with(stream, link) }, none)
  }
}

fn Service.first_full_firm_link(self, stream: Stream, roster: Roster) -> Link? {
  proved require @fabric.has_source_of(stream)
  claim terminates
  claim if result is some(link) {
    @is_firmly_needed(link, stream.feed, roster)
      and @fabric.tree.has_link(link)
      and @traffic_with(stream, link) > @fabric.ledger.capacity(link)
      and stream.rate > @rate(stream.feed)
  }

  Feed { source, group } = stream.feed
  if @stream(stream.feed) is some(present) and stream.rate <= present.rate { return none }
  if @is_too_full_for(stream, source.uplink()) { return source.uplink() }
  listeners = try @listeners.get(group)
  var seen = Set.of([source.uplink()])

  // Trying only the first eighth adds little to an announcement that fits. If the full link comes
  // later, planning all of the routes costs only a few times more than getting to it would.
  for at in 0..listeners.candidate_count(source).ceil_div(8) {
    invariant seen.has(source.uplink())

    listener = listeners.filters.key_at(at)
    if not listeners.filters[listener].wants(source)
        or roster.has(Subscription { listener, group }) {
      continue
    }

    prove @wants(listener, stream.feed.group, stream.feed.source)
    full =
      @fabric.first_full_link(stream, listener, edit seen, link => @is_too_full_for(stream, link))
    if full is not none { return full }
  }

  none
}

fn Service.is_too_full_for(self, stream: Stream, link: Link) -> Bool {
  claim result == (@traffic_with(stream, link) > @fabric.ledger.capacity(link))

  @load_with(stream, link) > @load(link).capacity
}

// What a link would carry with this stream, in place of its feed at any other rate.
fn Service.load_with(self, stream: Stream, link: Link) -> i128 {
  claim result == @traffic_with(stream, link)

  total = i128(@load(link).reserved) + stream.rate
  if not @fabric.carries(link, stream.feed) { return total }
  total - (@stream(stream.feed) else panic("only a feed that's on the air has branches")).rate
}

// Grants a request that doesn't fit, by ending the lower priorities in its way. Returns those.
internal fn Service.grant_over(
  edit self,
  request: Request,
  roster: Roster,
  level: Level,
) -> Set<Subscription> fails CableFull {
  proved require @knows_sender_of(request) and @has_flags_for(roster)
  claim terminates
  claim if fails { @differs_only_in_flags(old self) and @has_flags_for(roster) }
  claim if fails CableFull(full) {
    (old self).fabric.is_true_refusal(
      full,
      request.resizing(),
      link => (old self).least_load(request, link, roster, level),
    )
  }

  claim if succeeds { (old self).are_rivals(result, request, roster, level) }

  claim if succeeds { @has_granted(old self, request, other => result.has(other)) }

  search = Search(self, @fabric.flags, roster, request, level)
  suspects = search.suspects()
  rivals = search.rivals(suspects) catch refusal {
    for feed, full in suspects {
      invariant @differs_only_in_flags(old self) and @has_flags_for(roster)

      @raise_flags_of(feed, full, roster, level)
    }

    fail refusal
  }

  for rival in rivals {
    invariant @has_set_aside(old self, other => rivals.has(other) and not _rest.has(other))

    @release(:subscribe(rival, :only([])))
  }

  proof without_its_rivals_a_request_fits(old self, self, request, rivals, roster, level)
  @grant(request) catch _ {
    prove false  // So a request is always refused before anything has been set aside.
    panic("a request fits once its rivals are set aside")
  }

  rivals
}

// A subscription can only be found as a rival if its routes are flagged.
internal fn Service.flag_subscription(edit self, listener: Device, group: Group, roster: Roster) {
  claim terminates
  claim @has_flagged(old self, roster, (other, feed) => other == listener and feed.group == group)

  sources = @granted(listener, group)
  for done, source in sources {
    invariant @has_flagged(
      old self,
      roster,
      (other, feed) => other == listener
        and feed.group == group
        and sources[..done].has(feed.source),
    )

    @flag_route(Feed { source, group }, listener, roster)
  }
}

internal fn Service.flag_audience(edit self, feed: Feed, roster: Roster) {
  proved require @is_on_air(feed)
  claim terminates
  claim @has_flagged(old self, roster, (_, other) => other == feed)

  audience = @audience(feed)
  for done, listener in audience {
    invariant @has_flagged(
      old self,
      roster,
      (device, other) => other == feed and audience[..done].has(device),
    )

    @flag_route(feed, listener, roster)
  }
}

fn Service.flag_route(edit self, feed: Feed, listener: Device, roster: Roster) {
  proved require @gets(listener, feed)
  claim @has_flagged(old self, roster, (device, other) => device == listener and other == feed)

  terms = roster.get(Subscription { listener, group: feed.group }) else return
  stream = @stream(feed) else panic("only a feed that's on the air has routes")
  @fabric.flag_route(stream, listener, terms.priority)
}

fn Service.raise_flags_of(edit self, feed: Feed, links: Set<Link>, roster: Roster, level: Level) {
  proved require @has_flags_for(roster) and every link in links { @fabric.tree.has_link(link) }
  claim terminates
  claim @differs_only_in_flags(old self) and @has_flags_for(roster)

  proof a_feed_reaches_those_who_want_it(self, feed)
  @fabric.raise_flags(
    feed,
    links,
    level,
    listener => is_below(roster, Subscription { listener, group: feed.group }, level),
  )
  proof raised_flags_hide_nobody(old self, self, feed, roster, level)
}

internal spec fn Service.is_firmly_needed(self, link: Link, feed: Feed, roster: Roster) -> Bool {
  link.is_uplink_of(feed.source) or any listener: Device {
    @wants(listener, feed.group, feed.source)
      and @fabric.is_on_route(link, feed, listener)
      and not roster.has(Subscription { listener, group: feed.group })
  }
}

internal spec fn Service.gets(self, listener: Device, feed: Feed) -> Bool {
  @is_on_air(feed) and @wants(listener, feed.group, feed.source)
}

// No flag on the listener's route is above its own level.
internal spec fn Service.is_flagged(self, listener: Device, feed: Feed, roster: Roster) -> Bool {
  every link: Link {
    if @fabric.is_on_route(link, feed, listener) {
      @fabric.flags.level(link, feed)
        <= level_of(roster, Subscription { listener, group: feed.group })
    }
  }
}

internal spec fn Service.has_flags_for(self, roster: Roster) -> Bool {
  every listener: Device {
    every feed: Feed {
      if @gets(listener, feed) and roster.has(Subscription { listener, group: feed.group }) {
        @is_flagged(listener, feed, roster)
      }
    }
  }
}

// No flag has risen on a route that's still in use.
internal spec fn Service.keeps_flags_of(self, before: Service) -> Bool {
  every listener: Device {
    every feed: Feed {
      if before.gets(listener, feed) and @gets(listener, feed) {
        every link: Link {
          if @fabric.is_on_route(link, feed, listener) {
            @fabric.flags.level(link, feed) <= before.fabric.flags.level(link, feed)
          }
        }
      }
    }
  }
}

// These routes are flagged, if they're in use, and nothing else has changed.
internal spec fn Service.has_flagged(
  self,
  before: Service,
  roster: Roster,
  is_chosen: fn(Device, Feed) -> Bool,
) -> Bool {
  @keeps_wiring_of(before)
    and @keeps_flags_of(before)
    and identical(@streams, before.streams)
    and identical(@listeners, before.listeners)
    and every listener: Device {
      every feed: Feed {
        if is_chosen(listener, feed) and @gets(listener, feed) {
          @is_flagged(listener, feed, roster)
        }
      }
    }
}

// A refusal may raise flags, whose levels only say where to search.
internal spec fn Service.differs_only_in_flags(self, before: Service) -> Bool {
  @fabric.differs_only_in_flags(before.fabric)
    and identical(@streams, before.streams)
    and identical(@listeners, before.listeners)
    and identical(@feeds, before.feeds)
}

internal spec fn Service.keeps_wiring_of(self, before: Service) -> Bool {
  identical(@fabric.tree, before.fabric.tree) and every link: Link {
    @fabric.ledger.capacity(link) == before.fabric.ledger.capacity(link)
  }
}
