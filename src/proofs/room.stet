// Why a request fits once its rivals have been set aside.
part of room

spec fn has_set_aside(
  service: Service,
  before: Service,
  is_aside: fn(Subscription) -> Bool,
) -> Bool {
  service.keeps_wiring_of(before)
    and (every feed: Feed { service.rate(feed) == before.rate(feed) })
    and every listener: Device {
      every feed: Feed {
        service.wants(listener, feed.group, feed.source)
          == (before.wants(listener, feed.group, feed.source)
            and not is_aside(Subscription { listener, group: feed.group }))
      }
    }
}

proof fn without_its_rivals_a_request_fits(
  before: Service,
  after: Service,
  request: Request,
  rivals: [Subscription],
  roster: Roster,
  level: Int,
) {
  require before.are_rivals(rivals, request, roster, level),
    before.can_make_room(request, roster, level)
  require has_set_aside(after, before, other => rivals.has(other))
  claim every link: Link {
    after.load_after(request, link, _ => false) <= after.capacity_after(request, link)
  } by {
    if before.load_after(request, link, _ => false) <= before.capacity_after(request, link) {
      totals_compare(
        after.feeds_after(request),
        feed => after.would_use(request, link, feed, _ => false),
        before.feeds_after(request),
        feed => before.would_use(request, link, feed, _ => false),
      )
    } else {
      totals_compare(
        after.feeds_after(request),
        feed => after.would_use(request, link, feed, _ => false),
        before.feeds_after(request),
        feed => before.would_use(request, link, feed, other => level_of(roster, other) < level),
      )
    }
  }
}

proof fn setting_aside_and_granting_add_up(
  before: Service,
  cleared: Service,
  after: Service,
  request: Request,
  rivals: [Subscription],
) {
  require has_set_aside(cleared, before, other => rivals.has(other)),
    after.has_granted(cleared, request, _ => false)
  claim after.has_granted(before, request, other => rivals.has(other))
}

proof fn with_no_priorities_nobody_gives_way(
  service: Service,
  request: Request,
  roster: Roster,
  level: Level,
) {
  require roster.is_empty()
  claim every link: Link {
    service.least_load(request, link, roster, level)
      == service.load_after(request, link, _ => false)
  } by {
    sum_same(
      service.feeds_after(request).keys(),
      feed => service.would_use(request, link, feed, other => level_of(roster, other) < level),
      feed => service.would_use(request, link, feed, _ => false),
    )
  }
}
