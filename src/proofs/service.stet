// The lemmas behind the service's claims.
part of service

internal proof fn a_feed_reaches_those_who_want_it(service: Service, feed: Feed) {
  claim every listener: Device {
    service.fabric.reaches(feed, listener)
      == (service.is_on_air(feed) and service.wants(listener, feed.group, feed.source))
  } by {
    if service.is_on_air(feed) and service.fabric.may_listen(listener, feed) {
      a_route_runs_from_cable_to_cable(service.fabric, feed, listener)
    }
  }

  claim if service.is_on_air(feed) {
    service.fabric.is_routed(feed)
  } else {
    service.fabric.is_silent(feed)
  }
}

proof fn receivers_are_distinct(service: Service, links: [Link]) {
  require links.all_distinct(link => link),
    every link in links { service.fabric.tree.has_link(link) }
  decreases links.size
  claim links.filter_map(link => service.device_at_end(link)).all_distinct(device => device)

  if links.last() is some(last) {
    receivers_are_distinct(service, links[..links.size - 1])
    if service.device_at_end(last) is some(device) {
      prove not links[..links.size - 1].filter_map(link => service.device_at_end(link)).has(device)
    }
  }
}

// If a plan changes each feed's use of each link to `used`, it reserves their new total.
internal proof fn a_plan_books_the_difference(
  service: Service,
  plan: Plan,
  feeds: SpecSet<Feed>,
  used: fn(Link, Feed) -> Int,
) {
  require every link: Link {
    every feed: Feed {
      used(link, feed) == service.usage(link, feed) + plan.share(link, feed)
    }
  }

  require every link: Link {
    every feed: Feed { used(link, feed) == 0 or feeds.has(feed) }
  }

  claim every link: Link {
    feeds.keys().sum(feed => used(link, feed))
      == service.fabric.ledger.reserved(link) + plan.demand(link)
  } by {
    prove every feed: Feed { used(link, feed) == 0 or feeds.keys().has(feed) }
    shares_add_up(
      plan,
      link,
      service.feeds.keys(),
      feed => service.usage(link, feed),
      feeds.keys(),
      feed => used(link, feed),
    )
  }
}

proof fn a_plan_books_what_it_routes(service: Service, plan: Plan, request: Request) {
  require plan.resize == request.resizing()
  require every feed: Feed { service.is_routed_by(plan, request, feed) }
  claim service.is_plan_for(plan, request)

  a_plan_books_the_difference(
    service,
    plan,
    service.feeds_after(request),
    (link, feed) => service.would_use(request, link, feed, _ => false),
  )
}

internal proof fn a_request_that_adds_nothing_fits(
  service: Service,
  request: Request,
  is_aside: fn(Subscription) -> Bool,
) {
  claim every link: Link {
    if request is :resize(_) or service.adds_nothing(request) {
      service.load_after(request, link, is_aside) <= service.traffic(link)
    }
  } by {
    totals_compare(
      service.feeds_after(request),
      feed => service.would_use(request, link, feed, is_aside),
      service.feeds,
      feed => service.usage(link, feed),
    )
  }
}

// A request that didn't fit still doesn't, if no feed would take up any less.
internal proof fn a_lack_of_room_carries_over(
  request: Request,
  before: Service,
  was_aside: fn(Subscription) -> Bool,
  after: Service,
  is_aside: fn(Subscription) -> Bool,
) {
  require before.knows_sender_of(request), not before.has_room_for(request, was_aside)
  require every link: Link {
    if before.fabric.tree.has_link(link) {
      after.capacity_after(request, link) <= before.capacity_after(request, link)
    }
  }

  require every link: Link {
    every feed: Feed {
      before.would_use(request, link, feed, was_aside)
        <= after.would_use(request, link, feed, is_aside)
    }
  }

  claim not after.has_room_for(request, is_aside)

  prove every link: Link {
    if before.load_after(request, link, was_aside) > before.capacity_after(request, link) {
      after.load_after(request, link, is_aside) > after.capacity_after(request, link)
    }
  } by {
    totals_compare(
      before.feeds_after(request),
      feed => before.would_use(request, link, feed, was_aside),
      after.feeds_after(request),
      feed => after.would_use(request, link, feed, is_aside),
    )
    if not before.fabric.tree.has_link(link) {
      totals_compare(
        before.feeds_after(request),
        feed => before.would_use(request, link, feed, was_aside),
        SpecSet<Feed>(),
        _ => 0,
      )
    }
  }
}
