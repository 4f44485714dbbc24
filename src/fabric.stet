// The tree together with what flows over it. This grows and prunes each feed's branches, and keeps
// the forwarding tables and the reservations in step.
import ./bandwidth { Demands, Ledger, Overload, Rate, rate_text }
import ./forwarding { Feed, Table }
import ./ports { PortMask }
import ./tree { Bearings, Device, Link, Node, Switch, Tree }

// Every node has a table. A device's has the feeds that it sends, on its only port.
internal type Fabric { pub readonly tree: Tree, pub readonly ledger: Ledger, tables: List<Table> }

// A feed that's on the air.
internal data Stream { feed: Feed, rate: Rate, bearings: Bearings }

// A change to the branches, worked out in full before any of it is made.
internal type Plan {
  grafts: List<(Feed, Link)> = [],
  cuts: List<(Feed, Link)> = [],
  demands: Demands = Map(),
}

// Says why a request was refused. `link` is the full direction of the cable, and `from` and `to`
// name its ends. It has `reserved` now, and the request would have raised that to `needed`.
pub data CableFull { link: Link, from: Text, to: Text, capacity: Rate, reserved: Int, needed: i128 }

CableFull is Shown {
  fn text(self) -> Text {
    "the cable from {@from} to {@to} is full: it carries {rate_text(@reserved)} "
      + "of {rate_text(@capacity)}, and would need {rate_text(@needed)}"
  }
}

internal fn Plan.new() -> Plan { Plan {} }

fn Plan.graft(edit self, stream: Stream, link: Link) {
  @grafts.push((stream.feed, link))
  @demands.get_or_insert(link, 0) += stream.rate
}

fn Plan.cut(edit self, stream: Stream, link: Link) {
  @cuts.push((stream.feed, link))
  @demands.get_or_insert(link, 0) -= stream.rate
}

internal fn Fabric.new(root_name: Str) -> Fabric {
  Fabric { tree: Tree(root_name), ledger: Ledger(), tables: [Table()] }
}

internal fn Fabric.add_switch(edit self, name: Str, parent: Switch, capacity: Rate) -> Switch {
  switch = @tree.add_switch(name, parent)
  @equip_new_node(capacity)
  switch
}

internal fn Fabric.add_device(edit self, name: Str, parent: Switch, capacity: Rate) -> Device {
  device = @tree.add_device(name, parent)
  @equip_new_node(capacity)
  device
}

fn Fabric.equip_new_node(edit self, capacity: Rate) {
  @ledger.add_cable(capacity)
  @tables.push(Table())
}

fn Fabric.table(self, node: Node) -> edit Table { @tables[u32(node)] }

internal fn Fabric.ports(self, node: Node, feed: Feed) -> PortMask { @table(node).ports(feed) }

internal fn Fabric.carries(self, link: Link, feed: Feed) -> Bool {
  ends = @tree.ends(link)
  @ports(ends.from, feed).has(ends.port)
}

// Follows one packet through the tables, and returns each link that it crosses, nearest first.
internal fn Fabric.follow(self, feed: Feed) -> List<Link> {
  var crossed = List<Link>()
  if @carries(feed.source.uplink(), feed) { crossed.push(feed.source.uplink()) }

  var arrived = 0
  while arrived < crossed.size {
    node = @tree.ends(crossed[arrived]).to
    for port in @ports(node, feed) { crossed.push(@tree.links_from(node)[port]) }
    arrived += 1
  }

  crossed
}

// Plans all of a stream's branches. A source sends whether or not anyone listens, so its own cable
// always carries the stream, and every walk toward the source ends there at the latest.
internal fn Fabric.plan_start(self, edit plan: Plan, stream: Stream, listeners: [Device]) {
  var planned = Set.of([stream.feed.source.uplink()])
  for listener in listeners {
    var link = listener.downlink()
    while planned.add(link) { link = @upstream_of(link, stream) }
  }

  for link in planned { plan.graft(stream, link) }
}

internal fn Fabric.plan_stop(self, edit plan: Plan, stream: Stream) {
  for link in @follow(stream.feed) { plan.cut(stream, link) }
}

// A new listener's wish travels toward the source, until it merges with others at a switch that
// already gets the stream.
internal fn Fabric.plan_join(self, edit plan: Plan, stream: Stream, listener: Device) {
  var link = listener.downlink()
  while not @carries(link, stream.feed) {
    plan.graft(stream, link)
    link = @upstream_of(link, stream)
  }
}

// A prune travels toward the source, until a switch finds a remaining listener on another port.
internal fn Fabric.plan_leave(self, edit plan: Plan, stream: Stream, listener: Device) {
  var link = listener.downlink()
  while link != stream.feed.source.uplink() {
    plan.cut(stream, link)
    ends = @tree.ends(link)
    remaining = @ports(ends.from, stream.feed).excluding(ends.port)
    if not remaining.is_empty() { return }
    link = @upstream_of(link, stream)
  }
}

fn Fabric.upstream_of(self, link: Link, stream: Stream) -> Link {
  @tree.link_into(@tree.ends(link).from, stream.bearings)
}

// Makes all of a plan's changes or none. What its cuts free is available to its grafts.
internal fn Fabric.apply(edit self, plan: Plan) fails CableFull {
  claim if fails { identical(self, old self) }

  @ledger.adjust(plan.demands) catch overload { fail @explain(overload) }

  // Cuts come first, since a change of rate cuts and grafts the same links.
  for (feed, link) in plan.cuts {
    ends = @tree.ends(link)
    @table(ends.from).close(feed, ends.port)
  }

  for (feed, link) in plan.grafts {
    ends = @tree.ends(link)
    @table(ends.from).open(feed, ends.port)
  }
}

// Applies a plan that only cuts, and so can't be refused.
internal fn Fabric.release(edit self, plan: Plan) {
  @apply(plan) catch _ { panic("freeing bandwidth can't overload a cable") }
}

fn Fabric.explain(self, overload: Overload) -> CableFull {
  ends = @tree.ends(overload.link)
  load = @ledger.load(overload.link)
  CableFull {
    link: overload.link,
    from: @tree.name(ends.from),
    to: @tree.name(ends.to),
    capacity: load.capacity,
    reserved: load.reserved,
    needed: overload.needed,
  }
}
