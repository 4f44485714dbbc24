// The lemmas behind the network's claims.
part of network

// The plan leaves a feed on just the links that it needs, once the listener has changed its mind.
spec fn Network.is_rerouted_by(
  self,
  plan: Plan,
  feed: Feed,
  listener: Device,
  is_wanted: Bool,
) -> Bool {
  every link: Link {
    is_needed = @is_on_air(feed) and @would_need(link, feed, listener, is_wanted)
    plan.leaves_open(link, feed, @fabric.forwards(link, feed)) == is_needed
      and @usage(link, feed) + plan.share(link, feed) == if is_needed { @rate(feed) } else { 0 }
  }
}

proof fn a_feed_reaches_those_who_want_it(net: Network, feed: Feed) {
  claim every listener: Device {
    net.fabric.reaches(feed, listener)
      == (net.is_on_air(feed) and net.wants(listener, feed.group, feed.source))
  } by {
    if net.is_on_air(feed) and net.fabric.may_listen(listener, feed) {
      a_route_runs_from_cable_to_cable(net.fabric, feed, listener)
    }
  }

  claim if net.is_on_air(feed) { net.fabric.is_routed(feed) } else { net.fabric.is_silent(feed) }
}

proof fn receivers_are_distinct(net: Network, links: [Link]) {
  require links.all_distinct(link => link), every link in links { net.fabric.tree.has_link(link) }
  decreases links.size
  claim links.filter_map(link => net.device_at_end(link)).all_distinct(device => device)

  if links.last() is some(last) {
    receivers_are_distinct(net, links[..links.size - 1])
    if net.device_at_end(last) is some(device) {
      a_device_has_one_cable(net.fabric.tree, device.node)
      prove not links[..links.size - 1].filter_map(link => net.device_at_end(link)).has(device)
    }
  }
}

// If a plan changes each feed's use of each link to `used`, it reserves their new total.
proof fn a_plan_books_the_difference(
  net: Network,
  plan: Plan,
  feeds: SpecSet<Feed>,
  used: fn(Link, Feed) -> Int,
) {
  require every link: Link {
    every feed: Feed {
      used(link, feed) == net.usage(link, feed) + plan.share(link, feed)
    }
  }

  require every link: Link {
    every feed: Feed { used(link, feed) == 0 or feeds.has(feed) }
  }

  claim every link: Link {
    feeds.keys().sum(feed => used(link, feed))
      == net.fabric.ledger.reserved(link) + plan.demand(link)
  } by {
    prove every feed: Feed { used(link, feed) == 0 or feeds.keys().has(feed) }
    shares_add_up(
      plan,
      link,
      net.feeds.keys(),
      feed => net.usage(link, feed),
      feeds.keys(),
      feed => used(link, feed),
    )
  }
}
