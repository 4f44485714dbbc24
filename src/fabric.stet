// The tree together with what flows over it. This grows and prunes each feed's branches, and keeps
// the forwarding tables and the reservations in step.
part proofs/fabric

import ./bandwidth { Demands, Ledger, Overload, Rate, rate_text }
import ./forwarding { Feed, Table }
import ./ports { Port, PortMask }
import ./tree { Bearings, Device, Link, Node, Switch, Tree, a_port_has_one_link }

// Every node has a table. A device's has the feeds that it sends, on its only port.
internal type Fabric { pub readonly tree: Tree, pub readonly ledger: Ledger, tables: List<Table> }
  claim @tables.size == @tree.node_count() and open_ports_have_links(@tables, @tree)

// A feed that's on the air.
internal data Stream { feed: Feed, rate: Rate, bearings: Bearings }

// A change to the branches, worked out in full before any of it is made.
internal type Plan {
  grafts: List<(Feed, Link)> = [],
  cuts: List<(Feed, Link)> = [],
  demands: Demands = Map(),
}

// Says why a request was refused. `link` is the full direction of the cable, and `from` and `to`
// name its ends. It has `reserved` now, and the request would have raised that to `needed`.
pub data CableFull { link: Link, from: Text, to: Text, capacity: Rate, reserved: Int, needed: i128 }

CableFull is Shown {
  fn text(self) -> Text {
    "the cable from {@from} to {@to} is full: it carries {rate_text(@reserved)} "
      + "of {rate_text(@capacity)}, and would need {rate_text(@needed)}"
  }
}

internal fn Plan.new() -> Plan { Plan {} }

fn Plan.graft(edit self, stream: Stream, link: Link) {
  @grafts.push((stream.feed, link))
  @demands.get_or_insert(link, 0) += stream.rate
}

fn Plan.cut(edit self, stream: Stream, link: Link) {
  @cuts.push((stream.feed, link))
  @demands.get_or_insert(link, 0) -= stream.rate
}

internal fn Fabric.new(root_name: Str) -> Fabric {
  claim result.tree.link_count() == 0

  Fabric { tree: Tree(root_name), ledger: Ledger(), tables: [Table()] }
}

internal fn Fabric.add_switch(edit self, name: Str, parent: Switch, capacity: Rate) -> Switch {
  claim if fails { identical(self, old self) } else { @has_grown_from(old self) }

  switch = @tree.add_switch(name, parent)
  @ledger.add_cable(capacity)
  @tables.push(Table())
  proof a_new_cable_is_idle(old @tables, old @tree, @tables, @tree)
  switch
}

internal fn Fabric.add_device(edit self, name: Str, parent: Switch, capacity: Rate) -> Device {
  claim if fails { identical(self, old self) } else { @has_grown_from(old self) }

  device = @tree.add_device(name, parent)
  @ledger.add_cable(capacity)
  @tables.push(Table())
  proof a_new_cable_is_idle(old @tables, old @tree, @tables, @tree)
  device
}

internal fn Fabric.ports(self, node: Node, feed: Feed) -> PortMask {
  claim terminates
  claim every link: Link {
    if @tree.has_link(link) and @tree.start(link) == node {
      result.has(@tree.port(link)) == @forwards(link, feed)
    }
  }

  claim every port: Port {
    if result.has(port) {
      any link: Link { @tree.is_link_at(link, node, port) }
    }
  }

  @tables[u32(node)].ports(feed)
}

internal fn Fabric.carries(self, link: Link, feed: Feed) -> Bool {
  claim result == @forwards(link, feed)

  ends = @tree.ends(link)
  @ports(ends.from, feed).has(ends.port)
}

// Follows one packet through the tables, and returns each link that it crosses, nearest first.
internal fn Fabric.follow(self, feed: Feed) -> List<Link> {
  var crossed = List<Link>()
  if @carries(feed.source.uplink(), feed) { crossed.push(feed.source.uplink()) }

  var arrived = 0
  while arrived < crossed.size {
    node = @tree.ends(crossed[arrived]).to
    for port in @ports(node, feed) { crossed.push(@tree.links_from(node)[port]) }
    arrived += 1
  }

  crossed
}

// Plans all of a stream's branches. A source sends whether or not anyone listens, so its own cable
// always carries the stream, and every walk toward the source ends there at the latest.
internal fn Fabric.plan_start(self, edit plan: Plan, stream: Stream, listeners: [Device]) {
  var planned = Set.of([stream.feed.source.uplink()])
  for listener in listeners {
    var link = listener.downlink()
    while planned.add(link) { link = @upstream_of(link, stream) }
  }

  for link in planned { plan.graft(stream, link) }
}

internal fn Fabric.plan_stop(self, edit plan: Plan, stream: Stream) {
  for link in @follow(stream.feed) { plan.cut(stream, link) }
}

// A new listener's wish travels toward the source, until it merges with others at a switch that
// already gets the stream.
internal fn Fabric.plan_join(self, edit plan: Plan, stream: Stream, listener: Device) {
  var link = listener.downlink()
  while not @carries(link, stream.feed) {
    plan.graft(stream, link)
    link = @upstream_of(link, stream)
  }
}

// A prune travels toward the source, until a switch finds a remaining listener on another port.
internal fn Fabric.plan_leave(self, edit plan: Plan, stream: Stream, listener: Device) {
  var link = listener.downlink()
  while link != stream.feed.source.uplink() {
    plan.cut(stream, link)
    ends = @tree.ends(link)
    remaining = @ports(ends.from, stream.feed).excluding(ends.port)
    if not remaining.is_empty() { return }
    link = @upstream_of(link, stream)
  }
}

fn Fabric.upstream_of(self, link: Link, stream: Stream) -> Link {
  @tree.link_into(@tree.ends(link).from, stream.bearings)
}

// Makes all of a plan's changes or none. What its cuts free is available to its grafts.
internal fn Fabric.apply(edit self, plan: Plan) fails CableFull {
  claim if fails { identical(self, old self) }
  claim identical(@tree, old @tree)
  claim if succeeds { @has_followed(old self, plan) }

  @ledger.adjust(plan.demands) catch overload { fail @explain(overload) }
  rewire(edit @tables, @tree, plan)
}

// Cuts come first, since a change of rate cuts and grafts the same links.
fn rewire(edit tables: [Table], tree: Tree, plan: Plan) {
  proved require open_ports_have_links(tables, tree)
  claim open_ports_have_links(tables, tree)
  claim every feed: Feed {
    every link: Link {
      is_open(tables, tree, link, feed)
        == plan.leaves_open(link, feed, is_open(old tables, tree, link, feed))
    }
  }

  for done, (feed, link) in plan.cuts {
    invariant open_ports_have_links(tables, tree)
    invariant every other: Feed {
      every exit: Link {
        is_open(tables, tree, exit, other)
          == (is_open(old tables, tree, exit, other) and not plan.cuts[..done].has((other, exit)))
      }
    }

    ends = tree.ends(link)
    proof a_port_has_one_link(tree, link)
    tables[u32(ends.from)].close(feed, ends.port)
  }

  spec pruned = tables
  for done, (feed, link) in plan.grafts {
    invariant open_ports_have_links(tables, tree)
    invariant every other: Feed {
      every exit: Link {
        is_open(tables, tree, exit, other)
          == (is_open(pruned, tree, exit, other) or plan.grafts[..done].has((other, exit)))
      }
    }

    ends = tree.ends(link)
    proof a_port_has_one_link(tree, link)
    tables[u32(ends.from)].open(feed, ends.port)
  }
}

// Applies a plan that only cuts, and so can't be refused.
internal fn Fabric.release(edit self, plan: Plan) {
  claim identical(@tree, old @tree) and @has_followed(old self, plan)

  @apply(plan) catch _ { panic("freeing bandwidth can't overload a cable") }
}

fn Fabric.explain(self, overload: Overload) -> CableFull {
  ends = @tree.ends(overload.link)
  load = @ledger.load(overload.link)
  CableFull {
    link: overload.link,
    from: @tree.name(ends.from),
    to: @tree.name(ends.to),
    capacity: load.capacity,
    reserved: load.reserved,
    needed: overload.needed,
  }
}

// Whether the table at a link's start sends the feed's packets over that link.
internal spec fn Fabric.forwards(self, link: Link, feed: Feed) -> Bool {
  is_open(@tables, @tree, link, feed)
}

spec fn is_open(tables: [Table], tree: Tree, link: Link, feed: Feed) -> Bool {
  opaque

  claim if result { tree.has_link(link) }

  tree.has_link(link)
    and tables.get(u32(tree.start(link))) is some(table)
    and table.is_open(feed, tree.port(link))
}

spec fn open_ports_have_links(tables: [Table], tree: Tree) -> Bool {
  opaque

  every node: Node {
    every feed: Feed {
      every port: Port {
        if tables.get(u32(node)) is some(table) and table.is_open(feed, port) {
          any link: Link { tree.is_link_at(link, node, port) }
        }
      }
    }
  }
}

internal spec fn Plan.leaves_open(self, link: Link, feed: Feed, was_open: Bool) -> Bool {
  @grafts.has((feed, link)) or (was_open and not @cuts.has((feed, link)))
}

internal spec fn Fabric.has_followed(self, before: Fabric, plan: Plan) -> Bool {
  every feed: Feed {
    every link: Link {
      @forwards(link, feed) == plan.leaves_open(link, feed, before.forwards(link, feed))
    }
  }
}

// There's one more node, and every feed goes where it did.
internal spec fn Fabric.has_grown_from(self, before: Fabric) -> Bool {
  @tree.has_grown_from(before.tree) and every feed: Feed {
    every link: Link { @forwards(link, feed) == before.forwards(link, feed) }
  }
}
