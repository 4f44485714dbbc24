// The lemmas behind the service's claims.
part of service

// The plan leaves a feed on just the links that it needs, once the listener has changed its mind.
spec fn Service.is_rerouted_by(
  self,
  plan: Plan,
  feed: Feed,
  listener: Device,
  is_wanted: Bool,
) -> Bool {
  every link: Link {
    is_needed = @is_on_air(feed) and @would_need(link, feed, listener, is_wanted)
    plan.leaves_open(link, feed, @fabric.forwards(link, feed)) == is_needed
      and @usage(link, feed) + plan.share(link, feed) == if is_needed { @rate(feed) } else { 0 }
  }
}

proof fn a_feed_reaches_those_who_want_it(service: Service, feed: Feed) {
  claim every listener: Device {
    service.fabric.reaches(feed, listener)
      == (service.is_on_air(feed) and service.wants(listener, feed.group, feed.source))
  } by {
    if service.is_on_air(feed) and service.fabric.may_listen(listener, feed) {
      a_route_runs_from_cable_to_cable(service.fabric, feed, listener)
    }
  }

  claim if service.is_on_air(feed) {
    service.fabric.is_routed(feed)
  } else {
    service.fabric.is_silent(feed)
  }
}

proof fn receivers_are_distinct(service: Service, links: [Link]) {
  require links.all_distinct(link => link),
    every link in links { service.fabric.tree.has_link(link) }
  decreases links.size
  claim links.filter_map(link => service.device_at_end(link)).all_distinct(device => device)

  if links.last() is some(last) {
    receivers_are_distinct(service, links[..links.size - 1])
    if service.device_at_end(last) is some(device) {
      prove not links[..links.size - 1].filter_map(link => service.device_at_end(link)).has(device)
    }
  }
}

// If a plan changes each feed's use of each link to `used`, it reserves their new total.
proof fn a_plan_books_the_difference(
  service: Service,
  plan: Plan,
  feeds: SpecSet<Feed>,
  used: fn(Link, Feed) -> Int,
) {
  require every link: Link {
    every feed: Feed {
      used(link, feed) == service.usage(link, feed) + plan.share(link, feed)
    }
  }

  require every link: Link {
    every feed: Feed { used(link, feed) == 0 or feeds.has(feed) }
  }

  claim every link: Link {
    feeds.keys().sum(feed => used(link, feed))
      == service.fabric.ledger.reserved(link) + plan.demand(link)
  } by {
    prove every feed: Feed { used(link, feed) == 0 or feeds.keys().has(feed) }
    shares_add_up(
      plan,
      link,
      service.feeds.keys(),
      feed => service.usage(link, feed),
      feeds.keys(),
      feed => used(link, feed),
    )
  }
}
