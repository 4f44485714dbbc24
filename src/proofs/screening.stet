// Why a screened announcement is too much for its link, whoever is set aside.
part of screening

// The link would need this much with the stream on it, which is more than it can carry.
spec fn is_overload_of(overload: Overload, service: Service, stream: Stream) -> Bool {
  link = overload.link
  service.fabric.tree.has_link(link)
    and overload.needed == service.traffic(link) + stream.rate - service.usage(link, stream.feed)
    and overload.needed > service.fabric.ledger.capacity(link)
}

proof fn an_unflagged_link_loses_nothing(
  service: Service,
  stream: Stream,
  flags: Flags,
  roster: Roster,
  overload: Overload,
) {
  spec request = Request.announce(stream)
  spec link = overload.link

  require flags.cover(service, roster), service.is_firmly_needed(link, stream.feed, roster)
  require is_overload_of(overload, service, stream)
  require every feed: Feed { flags.level(link, feed) == firm }

  claim service.least_load(request, link, roster, firm) == overload.needed

  flags_lead_all_the_way(service, roster, flags)
  feeds = service.feeds_after(request)
  totals_compare(
    feeds,
    feed => service.usage(link, feed),
    service.feeds,
    feed => service.usage(link, feed),
  )
  totals_compare(
    service.feeds,
    feed => service.usage(link, feed),
    feeds,
    feed => service.usage(link, feed),
  )
  prove feeds.keys().has(stream.feed)
  at = feeds.keys().find(stream.feed) else return
  prove every feed: Feed {
    service.would_use(request, link, feed, other => level_of(roster, other) < firm)
      == if feed == stream.feed { stream.rate } else { service.usage(link, feed) }
  }

  sum_differs_at(
    feeds.keys(),
    at,
    feed => service.would_use(request, link, feed, other => level_of(roster, other) < firm),
    feed => service.usage(link, feed),
  )
}
