// The tree together with what flows over it. This grows and prunes each feed's branches, and keeps
// the forwarding tables and the reservations in step.
part preview, proofs/bookings, proofs/fabric

import ./bandwidth {
  Demands, Ledger, Overload, Rate, Resize, has_resized_links, is_fuller_direction, rate_text,
}
import ./forwarding { Feed, Table }
import ./ports { Port, PortMask }
import ./tree {
  Device, Link, Node, Switch, Tree, a_device_has_one_cable, a_device_is_a_dead_end,
  a_link_joins_two_nodes, a_path_grows_by_one_link, a_path_has_its_beginning,
  a_path_is_followed_to_its_end, a_path_visits_a_node_once, a_port_has_one_link,
  ranks_rise_along_a_path,
}

// Every node has a table. A device's has the feeds that it sends, on its only port.
internal type Fabric { pub readonly tree: Tree, pub readonly ledger: Ledger, tables: List<Table> }
  claim @tables.size == @tree.node_count() and open_ports_have_links(@tables, @tree)
  claim @ledger.link_count() == @tree.link_count() and @ledger.is_symmetric()

// A feed that's on the air.
internal data Stream { feed: Feed, rate: Rate }

// A branch is a link that a feed is sent over.
internal type Branches = List<(Feed, Link)>

// A change to the branches or to a capacity, worked out in full before any of it is made.
internal type Plan {
  grafts: Branches = [],
  cuts: Branches = [],
  demands: Demands = Map(),
  pub readonly resize: Resize? = none,
  bookings: ProofOnly<List<Booking>> = proof_only([]),
}
  claim every link: Link { @demand(link) == booked_on(@bookings, link) }
  claim has_resized_links(@demands, @resize)

// One feed's share of a demand.
spec data Booking { feed: Feed, link: Link, extra: Int }

// Says why a request was refused. `link` is the full direction of the cable, and `from` and `to`
// name its ends. It has `reserved` now, and the request would have brought that to `needed`. If the
// request was for a new capacity, then `capacity` is the one that it asked for, and `needed` is the
// least that would do.
pub data CableFull { link: Link, from: Text, to: Text, capacity: Rate, reserved: Int, needed: i128 }

CableFull is Shown {
  fn text(self) -> Text {
    // No cable carries more than its own capacity, so this one was asked for. A field that said so
    // would break programs that build or match a CableFull.
    if @reserved > @capacity {
      return "the cable from {@from} to {@to} can't be lowered to {rate_text(@capacity)}: "
        + "it needs at least {rate_text(@needed)}"
    }

    "the cable from {@from} to {@to} is full: it carries {rate_text(@reserved)} "
      + "of {rate_text(@capacity)}, and would need {rate_text(@needed)}"
  }
}

internal fn Plan.new() -> Plan {
  claim result.resize is none and every feed: Feed { result.ignores(feed) }

  Plan {}
}

// Only the links that have a demand are checked and changed, so each direction gets one of 0.
internal fn Plan.resizing(resize: Resize) -> Plan {
  claim result.resize == resize and every feed: Feed { result.ignores(feed) }
  claim every link: Link { result.demand(link) == 0 }

  Plan { demands: Map.of_pairs([(resize.link, 0), (resize.link.reversed(), 0)]), resize }
}

fn Plan.graft(edit self, stream: Stream, link: Link) {
  claim @has_grafted(old self, stream, other => other == link)

  @grafts.push((stream.feed, link))
  @demands.get_or_insert(link, 0) += stream.rate
  @bookings = proof_only(@bookings + [Booking { feed: stream.feed, link, extra: stream.rate }])
}

fn Plan.cut(edit self, stream: Stream, link: Link) {
  claim @has_cut(old self, stream, other => other == link)
  claim if (old self).links().has(link) { @links() == (old self).links() }

  @cuts.push((stream.feed, link))
  @demands.get_or_insert(link, 0) -= stream.rate
  @bookings = proof_only(@bookings + [Booking { feed: stream.feed, link, extra: -stream.rate }])
}

internal fn Plan.into_cuts(take self) -> Branches { @cuts }

internal fn Fabric.new(root_name: Str) -> Fabric {
  claim result.tree.link_count() == 0

  Fabric { tree: Tree(root_name), ledger: Ledger(), tables: [Table()] }
}

internal fn Fabric.add_switch(edit self, name: Str, parent: Switch, capacity: Rate) -> Switch {
  claim if fails { identical(self, old self) } else { @has_grown_from(old self, capacity) }

  switch = @tree.add_switch(name, parent)
  @ledger.add_cable(capacity)
  @tables.push(Table())
  proof a_new_cable_is_idle(old @tables, old @tree, @tables, @tree)
  switch
}

internal fn Fabric.add_device(edit self, name: Str, parent: Switch, capacity: Rate) -> Device {
  claim if fails { identical(self, old self) } else { @has_grown_from(old self, capacity) }

  device = @tree.add_device(name, parent)
  @ledger.add_cable(capacity)
  @tables.push(Table())
  proof a_new_cable_is_idle(old @tables, old @tree, @tables, @tree)
  device
}

internal fn Fabric.ports(self, node: Node, feed: Feed) -> PortMask {
  claim terminates
  claim every link: Link {
    if @tree.has_link(link) and @tree.start(link) == node {
      result.has(@tree.port(link)) == @forwards(link, feed)
    }
  }

  claim every port: Port {
    if result.has(port) {
      any link: Link { @tree.is_link_at(link, node, port) }
    }
  }

  @tables[u32(node)].ports(feed)
}

internal fn Fabric.carries(self, link: Link, feed: Feed) -> Bool {
  claim result == @forwards(link, feed)

  ends = @tree.ends(link)
  @ports(ends.from, feed).has(ends.port)
}

// Follows one packet through the tables, and returns each link that it crosses, nearest first.
internal fn Fabric.follow(self, feed: Feed) -> List<Link> {
  proved require @is_routed(feed) or @is_silent(feed)
  claim every link: Link { result.has(link) == @forwards(link, feed) }
  claim result.all_distinct(link => link)

  var crossed = List<Link>()
  if not @carries(feed.source.uplink(), feed) { return crossed }
  crossed.push(feed.source.uplink())

  var arrived = 0
  while arrived < crossed.size {
    decreases @tree.link_count() - arrived

    // A link is listed when the one before it has been followed, which only happens once.
    invariant crossed.all_distinct(link => link)
    invariant every link: Link {
      crossed.has(link) == @is_fed_by(link, feed, crossed[..arrived])
    }

    proof pigeonhole_in_range(crossed, link => link.index, 0, @tree.link_count())
    spec earlier = crossed
    node = @tree.ends(crossed[arrived]).to
    proof a_node_is_fed_by_one_link(self, feed, crossed[arrived])
    for port in @ports(node, feed) {
      decreases @tree.link_count() - crossed.size
      invariant earlier.is_prefix_of(crossed) and crossed.all_distinct(link => link)
      invariant every link: Link {
        if @tree.has_link(link) and @tree.start(link) == node {
          if _rest.has(@tree.port(link)) {
            @forwards(link, feed) and not crossed.has(link)
          } else {
            crossed.has(link) == @forwards(link, feed)
          }
        } else {
          crossed.has(link) == earlier.has(link)
        }
      }

      proof pigeonhole_in_range(crossed, link => link.index, 0, @tree.link_count())
      crossed.push(@tree.links_from(node)[port])
    }

    arrived += 1
  }

  prove every link: Link {
    if @forwards(link, feed) { crossed.has(link) }
  } by {
    every_branch_is_reached(self, feed, crossed, link)
  }

  crossed
}

// Plans all of a stream's branches.
internal fn Fabric.plan_start(self, edit plan: Plan, stream: Stream, listeners: [Device]) {
  spec feed = stream.feed

  proved require @has_source_of(stream)
  proved require every listener in listeners { @may_listen(listener, feed) }
  claim plan.has_grafted(old plan, stream, link => @serves_any(link, feed, listeners))

  planned = @branches(stream, listeners)
  for link in planned {
    invariant plan.has_grafted(
      old plan,
      stream,
      other => planned.has(other) and not _rest.has(other),
    )

    plan.graft(stream, link)
  }
}

// The links that a stream needs for these listeners. A source sends whether or not anyone listens,
// so its own cable is always one, and every walk toward the source ends there at the latest.
fn Fabric.branches(self, stream: Stream, listeners: [Device]) -> Set<Link> {
  spec feed = stream.feed

  proved require @has_source_of(stream)
  proved require every listener in listeners { @may_listen(listener, feed) }
  claim every link: Link { result.has(link) == @serves_any(link, feed, listeners) }

  var planned = Set.of([stream.feed.source.uplink()])
  for done, listener in listeners {
    invariant every other: Link {
      planned.has(other) == @serves_any(other, feed, listeners[..done])
    }

    var link = listener.downlink()
    proof a_route_runs_from_cable_to_cable(self, feed, listener)
    while planned.add(link) {
      decreases @tree.rank(link)
      invariant @is_on_route(link, feed, listener)
      invariant every other: Link {
        planned.has(other)
          == (@serves_any(other, feed, listeners[..done])
            or @is_downstream(other, link, feed, listener))
      }

      link = @upstream_of(link, stream.feed)
    }

    proof routes_share_their_beginning(self, feed, link)
  }

  planned
}

internal fn Fabric.plan_stop(self, edit plan: Plan, stream: Stream) {
  proved require @is_routed(stream.feed)
  claim plan.has_cut(old plan, stream, link => @forwards(link, stream.feed))

  crossed = @follow(stream.feed)
  for done, link in crossed {
    invariant plan.has_cut(old plan, stream, other => crossed[..done].has(other))

    plan.cut(stream, link)
  }
}

// A new listener's wish travels toward the source, until it merges with others at a switch that
// already gets the stream.
internal fn Fabric.plan_join(self, edit plan: Plan, stream: Stream, listener: Device) {
  spec feed = stream.feed

  proved require @has_source_of(stream) and @is_routed(feed) and @may_listen(listener, feed)
  claim plan.has_grafted(
    old plan,
    stream,
    link => @is_on_route(link, feed, listener) and not @forwards(link, feed),
  )

  var link = listener.downlink()
  proof a_route_runs_from_cable_to_cable(self, feed, listener)
  while not @carries(link, stream.feed) {
    decreases @tree.rank(link)
    invariant @is_on_route(link, feed, listener)
    invariant plan.has_grafted(
      old plan,
      stream,
      other => @is_downstream(other, link, feed, listener) and not @forwards(other, feed),
    )

    plan.graft(stream, link)
    link = @upstream_of(link, stream.feed)
  }

  proof routes_share_their_beginning(self, feed, link)
}

// A prune travels toward the source, until a switch finds a remaining listener on another port.
internal fn Fabric.plan_leave(self, edit plan: Plan, stream: Stream, listener: Device) {
  spec feed = stream.feed

  proved require @has_source_of(stream) and @is_routed(feed) and @reaches(feed, listener)
  claim plan.has_cut(
    old plan,
    stream,
    link => @is_on_route(link, feed, listener) and not @serves_another(link, feed, listener),
  )

  var link = listener.downlink()
  proof a_route_runs_from_cable_to_cable(self, feed, listener)
  while link != stream.feed.source.uplink() {
    decreases @tree.rank(link)
    invariant @is_on_route(link, feed, listener)
    invariant link.is_uplink_of(feed.source) or not @serves_another(link, feed, listener)
    invariant plan.has_cut(
      old plan,
      stream,
      other => @is_downstream(other, link, feed, listener)
        and not @serves_another(other, feed, listener),
    )

    plan.cut(stream, link)
    if @forks_beside(link, stream.feed) {
      proof a_fork_serves_another(self, feed, listener, link)
      return
    }

    spec last_cut = link
    link = @upstream_of(link, stream.feed)
    proof a_lone_branch_serves_nobody_else(self, feed, listener, link, last_cut)
  }
}

// Whether the switch at a link's start sends the feed out by some other port.
fn Fabric.forks_beside(self, link: Link, feed: Feed) -> Bool {
  claim result == any other: Link { @is_beside(other, link, feed) }

  ends = @tree.ends(link)
  proof a_port_has_one_link(@tree, link)
  not @ports(ends.from, feed).excluding(ends.port).is_empty()
}

internal fn Fabric.upstream_of(self, link: Link, feed: Feed) -> Link {
  proved require @tree.is_device(feed.source.node) and link != feed.source.uplink()
  claim @tree.end(result) == @tree.start(link)
  claim every listener: Device {
    if @is_on_route(link, feed, listener) { @is_one_step_up(result, link, feed, listener) }
  } by {
    a_step_upstream_stays_on_route(self, feed, listener, result, link)
  }

  @tree.link_into(@tree.ends(link).from, feed.source)
}

// Fails as `apply` would, without making any change.
internal fn Fabric.check(self, plan: Plan) fails CableFull {
  claim if succeeds {
    every link: Link { not @is_overloaded_by(plan, link) }
  }

  claim if fails CableFull(full) {
    @is_true_refusal(full, plan.resize, link => @load_under(plan, link))
  }

  claim if fails CableFull(full) and plan.resize is none {
    plan.links().find_where(link => @is_overloaded_by(plan, link)) is some(at)
      and plan.links()[at] == full.link
  }

  @ledger.check(plan.demands, plan.resize) catch overload { fail @explain(overload, plan.resize) }
}

// Makes all of a plan's changes or none. What its cuts free is available to its grafts.
internal fn Fabric.apply(edit self, plan: Plan) fails CableFull {
  claim if fails { identical(self, old self) }
  claim identical(@tree, old @tree)
  claim if succeeds { @has_followed(old self, plan) }

  claim if fails CableFull(full) {
    @is_true_refusal(full, plan.resize, link => @load_under(plan, link))
  }

  @ledger.adjust(plan.demands, plan.resize) catch overload { fail @explain(overload, plan.resize) }
  rewire(edit @tables, @tree, plan)
}

// Cuts come first, since a change of rate cuts and grafts the same links.
fn rewire(edit tables: [Table], tree: Tree, plan: Plan) {
  proved require open_ports_have_links(tables, tree)
  claim open_ports_have_links(tables, tree)
  claim every feed: Feed {
    every link: Link {
      is_open(tables, tree, link, feed)
        == plan.leaves_open(link, feed, is_open(old tables, tree, link, feed))
    }
  }

  for done, (feed, link) in plan.cuts {
    invariant every other: Feed {
      every exit: Link {
        is_open(tables, tree, exit, other)
          == (is_open(old tables, tree, exit, other) and not plan.cuts[..done].has((other, exit)))
      }
    }

    ends = tree.ends(link)
    tables[u32(ends.from)].close(feed, ends.port)
  }

  spec pruned = tables
  for done, (feed, link) in plan.grafts {
    invariant every other: Feed {
      every exit: Link {
        is_open(tables, tree, exit, other)
          == (is_open(pruned, tree, exit, other) or plan.grafts[..done].has((other, exit)))
      }
    }

    ends = tree.ends(link)
    proof a_port_has_one_link(tree, link)
    tables[u32(ends.from)].open(feed, ends.port)
  }
}

internal fn Fabric.explain(self, overload: Overload, resize: Resize?) -> CableFull {
  ends = @tree.ends(overload.link)
  CableFull {
    link: overload.link,
    from: @tree.name(ends.from),
    to: @tree.name(ends.to),
    capacity: @ledger.resized_capacity(overload.link, resize),
    reserved: @ledger.load(overload.link).reserved,
    needed: overload.needed,
  }
}

// Whether the table at a link's start sends the feed's packets over that link.
internal spec fn Fabric.forwards(self, link: Link, feed: Feed) -> Bool {
  is_open(@tables, @tree, link, feed)
}

spec fn is_open(tables: [Table], tree: Tree, link: Link, feed: Feed) -> Bool {
  opaque

  claim if result { tree.has_link(link) }

  tree.has_link(link)
    and tables.get(u32(tree.start(link))) is some(table)
    and table.is_open(feed, tree.port(link))
}

spec fn open_ports_have_links(tables: [Table], tree: Tree) -> Bool {
  opaque

  every node: Node {
    every feed: Feed {
      every port: Port {
        if tables.get(u32(node)) is some(table) and table.is_open(feed, port) {
          any link: Link { tree.is_link_at(link, node, port) }
        }
      }
    }
  }
}

internal spec fn Plan.leaves_open(self, link: Link, feed: Feed, was_open: Bool) -> Bool {
  @grafts.has((feed, link)) or (was_open and not @cuts.has((feed, link)))
}

internal spec fn Plan.demand(self, link: Link) -> Int { @demands.get(link) else 0 }

// The links that have a demand, in the order in which they're checked.
internal spec fn Plan.links(self) -> [Link] { @demands.keys() }

// The part of a link's demand that's for one feed.
internal spec fn Plan.share(self, link: Link, feed: Feed) -> Int {
  booked_for(@bookings, link, feed)
}

internal spec fn Plan.ignores(self, feed: Feed) -> Bool {
  every link: Link {
    not @grafts.has((feed, link)) and not @cuts.has((feed, link)) and @share(link, feed) == 0
  }
}

internal spec fn Fabric.has_followed(self, before: Fabric, plan: Plan) -> Bool {
  is_reserved = every link: Link {
    @ledger.capacity(link) == before.ledger.capacity_after(link, plan.resize)
      and @ledger.reserved(link) == before.ledger.reserved(link) + plan.demand(link)
  }

  is_reserved and every feed: Feed {
    every link: Link {
      @forwards(link, feed) == plan.leaves_open(link, feed, before.forwards(link, feed))
    }
  }
}

// The link that a refusal names can't carry its `load`, and the refusal's names and figures are
// right. If the cable is being resized, that's the direction that needs more.
internal spec fn Fabric.is_true_refusal(
  self,
  full: CableFull,
  resize: Resize?,
  load: fn(Link) -> Int,
) -> Bool {
  full.needed == load(full.link)
    and full.needed > full.capacity
    and full.capacity == @ledger.capacity_after(full.link, resize)
    and full.reserved == @ledger.reserved(full.link)
    and full.from == @tree.name_of(@tree.start(full.link))
    and full.to == @tree.name_of(@tree.end(full.link))
    and is_fuller_direction(full.link, full.needed, load(full.link.reversed()), resize)
}

// The node hangs from this switch, by a cable that has this capacity in each direction.
internal spec fn Fabric.has_cable(self, parent: Switch, node: Node, capacity: Rate) -> Bool {
  Switch { node }.downlink() is some(down)
    and @tree.start(down) == parent.node
    and @tree.end(down) == node
    and @ledger.capacity(down) == capacity
    and @ledger.capacity(down.reversed()) == capacity
}

// There's one more node, and every feed goes where it did.
internal spec fn Fabric.has_grown_from(self, before: Fabric, capacity: Rate) -> Bool {
  @tree.has_grown_from(before.tree)
    and @ledger.has_gained_a_cable(before.ledger, capacity)
    and every feed: Feed {
      every link: Link { @forwards(link, feed) == before.forwards(link, feed) }
    }
}

internal spec fn Plan.has_grafted(
  self,
  before: Plan,
  stream: Stream,
  is_chosen: fn(Link) -> Bool,
) -> Bool {
  @cuts == before.cuts and @resize == before.resize and every feed: Feed {
    every link: Link {
      is_new = feed == stream.feed and is_chosen(link)
      @grafts.has((feed, link)) == (is_new or before.grafts.has((feed, link)))
        and @share(link, feed) == before.share(link, feed) + if is_new { stream.rate } else { 0 }
    }
  }
}

internal spec fn Plan.has_cut(
  self,
  before: Plan,
  stream: Stream,
  is_chosen: fn(Link) -> Bool,
) -> Bool {
  @grafts == before.grafts and @resize == before.resize and every feed: Feed {
    every link: Link {
      is_new = feed == stream.feed and is_chosen(link)
      @cuts.has((feed, link)) == (is_new or before.cuts.has((feed, link)))
        and @share(link, feed) == before.share(link, feed) - if is_new { stream.rate } else { 0 }
    }
  }
}

spec fn Fabric.load_under(self, plan: Plan, link: Link) -> Int {
  @ledger.reserved(link) + plan.demand(link)
}

internal spec fn Fabric.is_overloaded_by(self, plan: Plan, link: Link) -> Bool {
  @load_under(plan, link) > @ledger.capacity_after(link, plan.resize)
}

internal spec fn Fabric.has_source_of(self, stream: Stream) -> Bool {
  @tree.is_device(stream.feed.source.node)
}

internal spec fn Fabric.may_listen(self, listener: Device, feed: Feed) -> Bool {
  @tree.is_device(listener.node) and listener != feed.source
}

// A listener's route is the path to it from the feed's source.
internal spec fn Fabric.is_on_route(self, link: Link, feed: Feed, listener: Device) -> Bool {
  @tree.is_on_path(link, feed.source.node, listener.node)
}

internal spec fn Fabric.reaches(self, feed: Feed, listener: Device) -> Bool {
  @may_listen(listener, feed) and @forwards(listener.downlink(), feed)
}

// The feed is on its source's cable and on the routes of the devices that it reaches, and nowhere
// else.
internal spec fn Fabric.is_routed(self, feed: Feed) -> Bool {
  @tree.is_device(feed.source.node) and every link: Link {
    @forwards(link, feed)
      == (link.is_uplink_of(feed.source) or any listener: Device {
        @reaches(feed, listener) and @is_on_route(link, feed, listener)
      })
  }
}

internal spec fn Fabric.is_silent(self, feed: Feed) -> Bool {
  every link: Link { not @forwards(link, feed) }
}

internal spec fn Fabric.serves_any(self, link: Link, feed: Feed, listeners: [Device]) -> Bool {
  link.is_uplink_of(feed.source) or any listener in listeners { @is_on_route(link, feed, listener) }
}

// The feed would need this link even without the listener.
internal spec fn Fabric.serves_another(self, link: Link, feed: Feed, listener: Device) -> Bool {
  link.is_uplink_of(feed.source) or any other: Device {
    other != listener and @reaches(feed, other) and @is_on_route(link, feed, other)
  }
}
