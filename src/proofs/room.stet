// Why the rivals that are found are all that a request has to set aside.
part of room

spec fn has_set_aside(
  service: Service,
  before: Service,
  is_aside: fn(Subscription) -> Bool,
) -> Bool {
  service.keeps_wiring_of(before)
    and (every feed: Feed { service.rate(feed) == before.rate(feed) })
    and every listener: Device {
      every feed: Feed {
        service.wants(listener, feed.group, feed.source)
          == (before.wants(listener, feed.group, feed.source)
            and not is_aside(Subscription { listener, group: feed.group }))
      }
    }
}

proof fn without_its_rivals_a_request_fits(
  before: Service,
  after: Service,
  request: Request,
  rivals: Set<Subscription>,
  roster: Roster,
  level: Int,
) {
  require before.are_rivals(rivals, request, roster, level),
    before.has_room_for(request, other => level_of(roster, other) < level)
  require has_set_aside(after, before, other => rivals.has(other))
  claim every link: Link {
    after.load_after(request, link, _ => false) <= after.capacity_after(request, link)
  } by {
    if before.load_after(request, link, _ => false) <= before.capacity_after(request, link) {
      totals_compare(
        after.feeds_after(request),
        feed => after.would_use(request, link, feed, _ => false),
        before.feeds_after(request),
        feed => before.would_use(request, link, feed, _ => false),
      )
    } else {
      totals_compare(
        after.feeds_after(request),
        feed => after.would_use(request, link, feed, _ => false),
        before.feeds_after(request),
        feed => before.would_use(request, link, feed, other => level_of(roster, other) < level),
      )
    }
  }
}

proof fn an_unflagged_link_loses_nothing(
  service: Service,
  stream: Stream,
  flags: Flags,
  roster: Roster,
  link: Link,
) {
  spec request = Request.announce(stream)

  require flags.cover(service, roster), service.is_firmly_needed(link, stream.feed, roster)
  require every feed: Feed { flags.level(link, feed) == firm }

  claim service.load_after(request, link, other => level_of(roster, other) < firm)
    == service.traffic_with(stream, link)

  flags_lead_all_the_way(service, roster, flags)
  feeds = service.feeds_after(request)
  totals_compare(
    feeds,
    feed => service.usage(link, feed),
    service.feeds,
    feed => service.usage(link, feed),
  )
  totals_compare(
    service.feeds,
    feed => service.usage(link, feed),
    feeds,
    feed => service.usage(link, feed),
  )
  prove feeds.keys().has(stream.feed)
  at = feeds.keys().find(stream.feed) else return
  prove every feed: Feed {
    service.would_use(request, link, feed, other => level_of(roster, other) < firm)
      == if feed == stream.feed { stream.rate } else { service.usage(link, feed) }
  }

  sum_differs_at(
    feeds.keys(),
    at,
    feed => service.would_use(request, link, feed, other => level_of(roster, other) < firm),
    feed => service.usage(link, feed),
  )
}
