// Why a new capacity is refused just if it's less than the firm subscriptions need.
part of network

proof fn a_refused_capacity_has_the_firm_load(service: Service, roster: Roster, resize: Resize) {
  spec ahead = firm_load(service, roster, resize.link)
  spec back = firm_load(service, roster, resize.link.reversed())

  claim every full: CableFull {
    if service.fabric.is_true_refusal(
      full,
      resize,
      link => service.least_load(:resize(resize), link, roster, firm),
    ) {
      full.link == (if back > ahead { resize.link.reversed() } else { resize.link })
        and full.needed == max(ahead, back)
        and resize.capacity == full.capacity
        and full.capacity < full.needed <= full.reserved
    }
  } by {
    a_new_capacity_leaves_the_firm_load(service, roster, resize, full.link)
    a_new_capacity_leaves_the_firm_load(service, roster, resize, full.link.reversed())
  }
}

proof fn a_new_capacity_leaves_the_firm_load(
  service: Service,
  roster: Roster,
  resize: Resize,
  link: Link,
) {
  claim service.least_load(:resize(resize), link, roster, firm) == firm_load(service, roster, link)
  claim firm_load(service, roster, link) <= service.traffic(link)

  sum_same(
    service.feeds.keys(),
    feed => service.would_use(:resize(resize), link, feed, other => level_of(roster, other) < firm),
    feed => firm_use(service, roster, link, feed),
  )
}

proof fn the_firm_load_is_carried(before: Service, after: Service, roster: Roster) {
  require every feed: Feed { after.rate(feed) == before.rate(feed) }
  require identical(after.fabric.tree, before.fabric.tree)
  require every listener: Device {
    every feed: Feed {
      roster.has(Subscription { listener, group: feed.group })
        or after.wants(listener, feed.group, feed.source)
          == before.wants(listener, feed.group, feed.source)
    }
  }

  claim every link: Link { firm_load(before, roster, link) <= after.traffic(link) } by {
    totals_compare(
      before.feeds,
      feed => firm_use(before, roster, link, feed),
      after.feeds,
      feed => after.usage(link, feed),
    )
  }
}
