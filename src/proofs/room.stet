// Why the rivals that are found are all that a request has to set aside.
part of service

proof fn raised_flags_hide_nobody(
  before: Service,
  after: Service,
  feed: Feed,
  roster: Roster,
  level: Level,
) {
  require before.has_flags_for(roster), after.differs_only_in_flags(before)
  require after.fabric.has_raised_flags(
    before.fabric,
    feed,
    level,
    listener => is_below(roster, Subscription { listener, group: feed.group }, level),
  )
  claim after.has_flags_for(roster)

  prove every listener: Device {
    if after.gets(listener, feed)
        and is_below(roster, Subscription { listener, group: feed.group }, level) {
      after.is_flagged(listener, feed, roster)
    }
  } by {
    a_route_runs_from_cable_to_cable(after.fabric, feed, listener)
  }
}

spec fn Service.has_set_aside(self, before: Service, is_aside: fn(Subscription) -> Bool) -> Bool {
  @keeps_wiring_of(before)
    and @keeps_flags_of(before)
    and (every feed: Feed { @rate(feed) == before.rate(feed) })
    and every listener: Device {
      every feed: Feed {
        @wants(listener, feed.group, feed.source)
          == (before.wants(listener, feed.group, feed.source)
            and not is_aside(Subscription { listener, group: feed.group }))
      }
    }
}

proof fn without_its_rivals_a_request_fits(
  before: Service,
  after: Service,
  request: Request,
  rivals: Set<Subscription>,
  roster: Roster,
  level: Int,
) {
  require before.are_rivals(rivals, request, roster, level),
    before.has_room_for(request, other => level_of(roster, other) < level)
  require after.has_set_aside(before, other => rivals.has(other))
  claim every link: Link {
    after.load_after(request, link, _ => false) <= after.capacity_after(request, link)
  } by {
    if before.load_after(request, link, _ => false) <= before.capacity_after(request, link) {
      totals_compare(
        after.feeds_after(request),
        feed => after.would_use(request, link, feed, _ => false),
        before.feeds_after(request),
        feed => before.would_use(request, link, feed, _ => false),
      )
    } else {
      totals_compare(
        after.feeds_after(request),
        feed => after.would_use(request, link, feed, _ => false),
        before.feeds_after(request),
        feed => before.would_use(request, link, feed, other => level_of(roster, other) < level),
      )
    }
  }
}

// A request that didn't fit still doesn't, if no feed would take up any less.
internal proof fn a_lack_of_room_carries_over(
  request: Request,
  before: Service,
  was_aside: fn(Subscription) -> Bool,
  after: Service,
  is_aside: fn(Subscription) -> Bool,
) {
  require before.knows_sender_of(request), not before.has_room_for(request, was_aside)
  require every link: Link {
    if before.fabric.tree.has_link(link) {
      after.capacity_after(request, link) <= before.capacity_after(request, link)
    }
  }

  require every link: Link {
    every feed: Feed {
      before.would_use(request, link, feed, was_aside)
        <= after.would_use(request, link, feed, is_aside)
    }
  }

  claim not after.has_room_for(request, is_aside)

  prove every link: Link {
    if before.load_after(request, link, was_aside) > before.capacity_after(request, link) {
      after.load_after(request, link, is_aside) > after.capacity_after(request, link)
    }
  } by {
    totals_compare(
      before.feeds_after(request),
      feed => before.would_use(request, link, feed, was_aside),
      after.feeds_after(request),
      feed => after.would_use(request, link, feed, is_aside),
    )
    if not before.fabric.tree.has_link(link) {
      totals_compare(
        before.feeds_after(request),
        feed => before.would_use(request, link, feed, was_aside),
        SpecSet<Feed>(),
        _ => 0,
      )
    }
  }
}

spec fn Service.traffic_with(self, stream: Stream, link: Link) -> Int {
  @fabric.ledger.reserved(link) + stream.rate - @usage(link, stream.feed)
}

proof fn an_unflagged_link_loses_nothing(
  service: Service,
  stream: Stream,
  roster: Roster,
  link: Link,
) {
  spec request = Request.announce(stream)

  require service.has_flags_for(roster), service.is_firmly_needed(link, stream.feed, roster)
  require every feed: Feed { service.fabric.flags.level(link, feed) == firm }

  claim service.load_after(request, link, other => level_of(roster, other) < firm)
    == service.traffic_with(stream, link)

  feeds = service.feeds_after(request)
  totals_compare(
    feeds,
    feed => service.usage(link, feed),
    service.feeds,
    feed => service.usage(link, feed),
  )
  totals_compare(
    service.feeds,
    feed => service.usage(link, feed),
    feeds,
    feed => service.usage(link, feed),
  )
  prove feeds.keys().has(stream.feed)
  at = feeds.keys().find(stream.feed) else return
  prove every feed: Feed {
    service.would_use(request, link, feed, other => level_of(roster, other) < firm)
      == if feed == stream.feed { stream.rate } else { service.usage(link, feed) }
  }

  sum_differs_at(
    feeds.keys(),
    at,
    feed => service.would_use(request, link, feed, other => level_of(roster, other) < firm),
    feed => service.usage(link, feed),
  )
}
