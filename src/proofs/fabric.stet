// The lemmas behind the fabric's claims.
part of fabric

proof fn a_new_cable_is_idle(
  tables_before: [Table],
  tree_before: Tree,
  tables: [Table],
  tree: Tree,
) {
  require tree.has_grown_from(tree_before), open_ports_have_links(tables_before, tree_before)
  require tables_before.size == tree_before.node_count(),
    tables.size == tree.node_count(),
    tables_before.is_prefix_of(tables)
  require every feed: Feed {
    every port: Port { not tables[tables_before.size].is_open(feed, port) }
  }

  claim open_ports_have_links(tables, tree)
  claim every link: Link {
    every feed: Feed {
      is_open(tables, tree, link, feed) == is_open(tables_before, tree_before, link, feed)
    }
  }
}

// `link` comes later than `earlier` on a listener's route.
internal spec fn Fabric.is_downstream(
  self,
  link: Link,
  earlier: Link,
  feed: Feed,
  listener: Device,
) -> Bool {
  @is_on_route(link, feed, listener)
    and not @tree.is_on_path(link, feed.source.node, @tree.end(earlier))
}

spec fn Fabric.is_one_step_up(self, above: Link, link: Link, feed: Feed, listener: Device) -> Bool {
  @is_on_route(above, feed, listener)
    and @tree.rank(above) < @tree.rank(link)
    and not @is_downstream(link, link, feed, listener)
    and every other: Link {
      @is_downstream(other, above, feed, listener)
        == (other == link or @is_downstream(other, link, feed, listener))
    }
}

spec fn Fabric.is_beside(self, other: Link, link: Link, feed: Feed) -> Bool {
  other != link and @forwards(other, feed) and @tree.start(other) == @tree.start(link)
}

// A packet that has crossed these links goes on to this one, or else began with it.
spec fn Fabric.is_fed_by(self, link: Link, feed: Feed, arrivals: [Link]) -> Bool {
  @forwards(link, feed)
    and (link.is_uplink_of(feed.source) or arrivals.has(@tree.link_before(link, feed.source.node)))
}

// A route begins with its source's cable, and ends with one that's on nobody else's.
internal proof fn a_route_runs_from_cable_to_cable(fabric: Fabric, feed: Feed, listener: Device) {
  require fabric.tree.is_device(feed.source.node), fabric.may_listen(listener, feed)
  claim fabric.tree.end(listener.downlink()) == listener.node
    and listener.downlink() != feed.source.uplink()
  claim every other: Device {
    if fabric.may_listen(other, feed) {
      fabric.is_on_route(listener.downlink(), feed, other) == (other == listener)
    }
  } by {
    a_device_is_a_dead_end(fabric.tree, listener.downlink(), feed.source.node, other.node)
  }

  claim every link: Link {
    fabric.tree.is_on_path(link, feed.source.node, fabric.tree.end(feed.source.uplink()))
      == link.is_uplink_of(feed.source)
  }
}

internal proof fn only_its_listener_needs_a_downlink(fabric: Fabric, feed: Feed, listener: Device) {
  require fabric.tree.is_device(feed.source.node), fabric.tree.is_device(listener.node)
  claim not listener.downlink().is_uplink_of(feed.source)
  claim every other: Device {
    if fabric.tree.is_device(other.node) and fabric.is_on_route(listener.downlink(), feed, other) {
      other == listener
    }
  } by {
    a_device_is_a_dead_end(fabric.tree, listener.downlink(), feed.source.node, other.node)
  }
}

internal proof fn routes_share_their_beginning(fabric: Fabric, feed: Feed, shared: Link) {
  claim every listener: Device {
    every link: Link {
      if fabric.is_on_route(shared, feed, listener)
          and fabric.tree.is_on_path(link, feed.source.node, fabric.tree.end(shared)) {
        fabric.is_on_route(link, feed, listener)
      }
    }
  } by {
    a_path_has_its_beginning(fabric.tree, feed.source.node, shared, listener.node)
  }
}

proof fn a_step_upstream_stays_on_route(
  fabric: Fabric,
  feed: Feed,
  listener: Device,
  above: Link,
  link: Link,
) {
  require fabric.is_on_route(link, feed, listener)
  require fabric.tree.end(above) == fabric.tree.start(link),
    fabric.tree.leads_away(above, feed.source.node)
  claim fabric.is_one_step_up(above, link, feed, listener)

  a_path_has_its_beginning(fabric.tree, feed.source.node, link, listener.node)
  a_path_grows_by_one_link(fabric.tree, feed.source.node, link)
}

// The other branch leads to another listener, who needs all of the route so far.
proof fn a_fork_serves_another(fabric: Fabric, feed: Feed, listener: Device, link: Link) {
  require fabric.is_routed(feed),
    fabric.is_on_route(link, feed, listener),
    not link.is_uplink_of(feed.source)
  require any other: Link { fabric.is_beside(other, link, feed) }
  claim not fabric.is_downstream(link, link, feed, listener)
  claim every above: Link {
    if above != link and fabric.tree.is_on_path(above, feed.source.node, fabric.tree.end(link)) {
      fabric.serves_another(above, feed, listener)
    }
  }

  a_path_has_its_beginning(fabric.tree, feed.source.node, link, listener.node)
  a_path_grows_by_one_link(fabric.tree, feed.source.node, link)
  prove every other: Link {
    every above: Link {
      if fabric.is_beside(other, link, feed)
          and fabric.tree.is_on_path(above, feed.source.node, fabric.tree.start(link)) {
        fabric.serves_another(above, feed, listener)
      }
    }
  } by {
    a_feed_leads_away_from_its_source(fabric, feed, other)
    a_path_visits_a_node_once(fabric.tree, feed.source.node, listener.node, link, other)
    a_path_grows_by_one_link(fabric.tree, feed.source.node, other)
    routes_share_their_beginning(fabric, feed, other)
  }
}

proof fn a_lone_branch_serves_nobody_else(
  fabric: Fabric,
  feed: Feed,
  listener: Device,
  above: Link,
  link: Link,
) {
  require fabric.is_routed(feed),
    fabric.may_listen(listener, feed),
    fabric.is_on_route(link, feed, listener)
  require fabric.tree.end(above) == fabric.tree.start(link)
  require not fabric.serves_another(link, feed, listener),
    every other: Link { not fabric.is_beside(other, link, feed) }
  claim above.is_uplink_of(feed.source) or not fabric.serves_another(above, feed, listener)

  a_device_is_a_dead_end(fabric.tree, link, feed.source.node, listener.node)
  prove every other: Device {
    if fabric.reaches(feed, other) and fabric.is_on_route(above, feed, other) { other == listener }
  } by {
    next = fabric.tree.link_after(above, feed.source.node, other.node)
    prove fabric.forwards(next, feed) and not fabric.is_beside(next, link, feed)
  }
}

internal proof fn a_feed_leads_away_from_its_source(fabric: Fabric, feed: Feed, link: Link) {
  require fabric.is_routed(feed), fabric.forwards(link, feed)
  claim fabric.tree.leads_away(link, feed.source.node)
}

// So it takes no cable in both directions, and doesn't come back to its source.
internal proof fn a_feed_never_turns_back(fabric: Fabric, feed: Feed) {
  require fabric.is_routed(feed)
  claim every link: Link {
    if fabric.forwards(link, feed) { not fabric.forwards(link.reversed(), feed) }
  }

  claim every device: Device {
    if fabric.tree.is_device(device.node) {
      every link: Link {
        (fabric.forwards(link, feed) and fabric.tree.end(link) == device.node)
          == (fabric.reaches(feed, device) and link == device.downlink())
      }
    }
  }
}

proof fn a_node_is_fed_by_one_link(fabric: Fabric, feed: Feed, arrival: Link) {
  require fabric.is_routed(feed), fabric.forwards(arrival, feed)
  claim every link: Link {
    if fabric.forwards(link, feed) {
      (fabric.tree.start(link) == fabric.tree.end(arrival))
        == (not link.is_uplink_of(feed.source)
          and fabric.tree.link_before(link, feed.source.node) == arrival)
    }
  } by {
    a_path_visits_a_node_once(
      fabric.tree,
      feed.source.node,
      fabric.tree.end(arrival),
      arrival,
      fabric.tree.link_before(link, feed.source.node),
    )
  }

  a_device_has_one_cable(fabric.tree, feed.source.node)
  a_feed_leads_away_from_its_source(fabric, feed, arrival)
}

proof fn every_branch_is_reached(fabric: Fabric, feed: Feed, crossed: [Link], link: Link) {
  require fabric.is_routed(feed), fabric.forwards(link, feed)
  require every other: Link {
    if fabric.is_fed_by(other, feed, crossed) { crossed.has(other) }
  }

  decreases fabric.tree.rank(link)
  claim crossed.has(link)

  if link.is_uplink_of(feed.source) { return }
  above = fabric.tree.link_before(link, feed.source.node)
  a_feed_leads_away_from_its_source(fabric, feed, link)
  a_path_grows_by_one_link(fabric.tree, feed.source.node, link)
  routes_share_their_beginning(fabric, feed, link)
  ranks_rise_along_a_path(fabric.tree, feed.source.node, above, link)
  every_branch_is_reached(fabric, feed, crossed, above)
}
