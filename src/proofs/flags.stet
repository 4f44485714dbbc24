// Why the flags lead to every listener who can give way, at each stage of their lives.
part of flags

internal proof fn flags_lead_all_the_way(service: Service, roster: Roster, flags: Flags) {
  require flags.cover(service, roster)
  claim every listener: Device {
    every feed: Feed {
      every link: Link {
        if service.gets(listener, feed) and service.fabric.is_on_route(link, feed, listener) {
          flags.level(link, feed) <= level_of(roster, Subscription { listener, group: feed.group })
        }
      }
    }
  } by {
    a_route_runs_from_cable_to_cable(service.fabric, feed, listener)
  }
}

proof fn flags_on_a_route_are_rooted(
  service: Service,
  before: Flags,
  after: Flags,
  feed: Feed,
  listener: Device,
  level: Int,
) {
  spec fabric = service.fabric

  require before.are_rooted(fabric), service.gets(listener, feed)
  require after.have_fallen(before, feed, level, link => fabric.is_on_route(link, feed, listener))

  claim after.are_rooted(fabric)

  prove every link: Link {
    every above: Link {
      if fabric.is_on_route(link, feed, listener)
          and fabric.tree.is_on_path(above, feed.source.node, fabric.tree.end(link)) {
        fabric.is_on_route(above, feed, listener)
      }
    }
  } by {
    routes_share_their_beginning(fabric, feed, link)
  }
}

// Each link comes before the later ones on any route that takes those.
spec fn is_trail(links: [Link], feed: Feed, fabric: Fabric) -> Bool {
  every i, above in links {
    every j, link in links {
      if i < j { comes_before(above, link, feed, fabric) }
    }
  }
}

spec fn comes_before(above: Link, link: Link, feed: Feed, fabric: Fabric) -> Bool {
  fabric.tree.rank(above) < fabric.tree.rank(link) and every listener: Device {
    if fabric.is_on_route(link, feed, listener) { fabric.is_on_route(above, feed, listener) }
  }
}

proof fn a_trail_leads_where_its_end_does(
  trail: [Link],
  feed: Feed,
  service: Service,
  roster: Roster,
  level: Int,
) {
  require is_trail(trail, feed, service.fabric)
  claim if trail.last() is some(last) and leads_below(last, feed, service, roster, level) {
    every link in trail { leads_below(link, feed, service, roster, level) }
  }
}

proof fn a_flag_leads_on(service: Service, flags: Flags, feed: Feed, link: Link) {
  spec fabric = service.fabric
  spec end = fabric.tree.end(link)

  require flags.are_rooted(fabric), flags.level(link, feed) < firm

  claim fabric.tree.has_link(link)
  claim if fabric.tree.is_device(end) {
    service.gets(Device { node: end }, feed)
      and fabric.is_on_route(link, feed, Device { node: end })
  }

  claim every next: Link {
    if fabric.tree.start(next) == end and flags.level(next, feed) < firm {
      comes_before(link, next, feed, fabric)
    }
  } by {
    ranks_rise_along_a_path(fabric.tree, feed.source.node, link, next)
    a_path_grows_by_one_link(fabric.tree, feed.source.node, next)
    routes_share_their_beginning(fabric, feed, next)
  }

  a_feed_reaches_those_who_want_it(service, feed)
  a_feed_never_turns_back(fabric, feed)
  a_feed_leads_away_from_its_source(fabric, feed, link)
}

proof fn a_stale_flag_hides_nobody(
  service: Service,
  roster: Roster,
  before: Flags,
  after: Flags,
  feed: Feed,
  stale: Link,
  level: Level,
) {
  spec tree = service.fabric.tree

  require before.cover(service, roster), before.level(stale, feed) < level
  require after.has_changed(before, stale, feed, level)
  require if tree.is_device(tree.end(stale)) {
    listener = Device { node: tree.end(stale) }
    level_of(roster, Subscription { listener, group: feed.group }) >= level
  } else {
    every next: Link {
      if tree.has_link(next) and tree.start(next) == tree.end(stale) {
        before.level(next, feed) >= level
      }
    }
  }

  claim after.cover(service, roster)

  a_feed_reaches_those_who_want_it(service, feed)
  prove every link: Link {
    if link != stale
        and before.level(link, feed) < firm
        and tree.is_on_path(stale, feed.source.node, tree.end(link)) {
      before.level(link, feed) >= level
    }
  } by {
    end = tree.end(link)
    a_feed_leads_away_from_its_source(service.fabric, feed, link)
    a_path_visits_a_node_once(tree, feed.source.node, end, stale, link)
    a_device_is_a_dead_end(tree, stale, feed.source.node, end)
    next = tree.link_after(stale, feed.source.node, end)
    prove before.level(next, feed) <= before.level(link, feed)
  }

  prove after.are_rooted(service.fabric)
  prove every listener: Device {
    if service.gets(listener, feed) { after.lead_to(listener, feed, roster) }
  } by {
    a_route_runs_from_cable_to_cable(service.fabric, feed, listener)
  }
}

// Every feed's branches lead back to its source, so the flags that are left on them still do.
internal proof fn flags_outlast_cuts(
  before: Service,
  earlier: Flags,
  service: Service,
  flags: Flags,
  roster: Roster,
  cuts: [(Feed, Link)],
) {
  spec fabric = service.fabric

  require identical(fabric.tree, before.fabric.tree), earlier.cover(before, roster)
  require service.has_only_lost(before, cuts), flags.have_lost(earlier, fabric, cuts)

  claim flags.cover_all_but(service, roster, (listener, feed) => not before.gets(listener, feed))

  prove every feed: Feed {
    every link: Link {
      every above: Link {
        if fabric.forwards(link, feed)
            and fabric.tree.is_on_path(above, feed.source.node, fabric.tree.end(link)) {
          fabric.forwards(above, feed)
        }
      }
    }
  } by {
    routes_share_their_beginning(fabric, feed, link)
  }

  prove flags.are_rooted(fabric)
  prove every listener: Device {
    every feed: Feed {
      if service.gets(listener, feed) { fabric.forwards(listener.downlink(), feed) }
    }
  } by {
    a_feed_reaches_those_who_want_it(service, feed)
  }
}

internal proof fn flags_outlast_new_routes(
  before: Service,
  after: Service,
  roster: Roster,
  flags: Flags,
  served: [Subscription],
) {
  require flags.cover(before, roster), after.has_only_added(before, served)
  claim flags.cover_all_but(after, roster, (listener, feed) => served.has(Subscription {
    listener,
    group: feed.group,
  }))

  prove after.has_only_lost(before, [])

  flags_outlast_cuts(before, flags, after, flags, roster, [])
}

internal proof fn flags_outlast_a_new_cable(
  before: Service,
  after: Service,
  roster: Roster,
  flags: Flags,
) {
  require after.has_grown_from(before), flags.cover(before, roster)
  claim flags.cover(after, roster)

  prove flags.are_rooted(after.fabric)
}

internal spec fn may_give_way_over(
  link: Link,
  feed: Feed,
  listener: Device,
  service: Service,
  roster: Roster,
) -> Bool {
  roster.has(Subscription { listener, group: feed.group })
    and service.fabric.is_on_route(link, feed, listener)
}

// A link's order once a feed's audience has been flagged.
internal spec fn order_after_announcing(
  order: [Feed],
  link: Link,
  service: Service,
  feed: Feed,
  roster: Roster,
) -> [Feed] {
  opaque

  is_flagged = any listener: Device {
    service.gets(listener, feed) and may_give_way_over(link, feed, listener, service, roster)
  }

  if is_flagged and not order.has(feed) { order + [feed] } else { order }
}

// A link's order once each of these subscriptions has been flagged.
internal spec fn order_after_serving(
  order: [Feed],
  link: Link,
  service: Service,
  served: [Subscription],
) -> [Feed] {
  last = served.last() else return order
  order_after_granting(
    order_after_serving(order, link, service, served[..served.size - 1]),
    link,
    service,
    last,
  )
}

// The same, for one subscription.
internal spec fn order_after_granting(
  order: [Feed],
  link: Link,
  service: Service,
  own: Subscription,
) -> [Feed] {
  opaque

  order_after_planting(order, link, service.fabric, own, service.granted(own.listener, own.group))
}

// The same, for just its routes from these sources.
spec fn order_after_planting(
  order: [Feed],
  link: Link,
  fabric: Fabric,
  own: Subscription,
  sources: [Device],
) -> [Feed] {
  source = sources.last() else return order
  earlier = order_after_planting(order, link, fabric, own, sources[..sources.size - 1])
  feed = Feed { source, group: own.group }
  if fabric.is_on_route(link, feed, own.listener) and not earlier.has(feed) {
    earlier + [feed]
  } else {
    earlier
  }
}

internal spec fn order_after_cuts(
  order: [Feed],
  link: Link,
  fabric: Fabric,
  cuts: [(Feed, Link)],
) -> [Feed] {
  claim order.size > 0 or result.size == 0

  (feed, cut) = cuts.last() else return order
  earlier = order_after_cuts(order, link, fabric, cuts[..cuts.size - 1])
  if cut == link and not fabric.forwards(link, feed) {
    after_removing(earlier, feed)
  } else {
    earlier
  }
}

proof fn positions_are_distinct(levels: Map<Feed, Level>, feeds: [Feed]) {
  require feeds.all_distinct(feed => feed)
  decreases feeds.size
  claim feeds.filter_map(feed => levels.position(feed)).all_distinct(at => at)

  if feeds.last() is some(last) {
    earlier = feeds[..feeds.size - 1]
    positions_are_distinct(levels, earlier)
    if levels.position(last) is some(at) {
      prove not earlier.filter_map(feed => levels.position(feed)).has(at)
    }
  }
}
