// The switches, devices and cables. Each new node is plugged into one that's already there, so the
// cables can't form a loop.
part proofs/paths, proofs/spreading, proofs/tree

import ./orders { a_narrower_filter_prevails, adding_commutes_with_filtering, after_adding }
import ./ports { Port, port_count }

// A switch or a device. Nodes are numbered in the order they were added, so the root is 0.
pub type Node = distinct u32

// Switches, devices and links only have a meaning in the network that they came from.
pub type Switch { internal node: Node }
pub type Device { internal node: Node }

// One direction of a cable. The cable above node n is links 2n - 2, going down, and 2n - 1.
pub type Link { internal index: u32 }

// Other packages can compare these and use them as keys, but can't read or choose their numbers.
Switch is Equal
Device is Equal
Link is Equal

// A link leaves `from` by this port.
internal data Ends { from: Node, port: Port, to: Node }

// `ports` has the link that leaves by each port in use. Below the root, port 0 goes to the parent.
// `shortcut` is an ancestor to climb to in one step. The root's is itself.
type Place { name: Text, is_device: Bool, depth: Size, shortcut: Node, ports: List<Link> }

internal type Tree { places: List<Place>, links: List<Ends> = [] }
  claim @links.size == 2 * (@places.size - 1) and @links.size <= 1 << 32
  claim not @places[0].is_device and @places[0].depth == 0
  claim every node in 1..@places.size { hangs_from_a_switch(@places, @links, node) }
  claim ports_match_links(@places, @links)
  claim shortcuts_lead_up(@places, @links)

pub data NoFreePort { switch_name: Text }

NoFreePort is Shown {
  fn text(self) -> Text { "all {port_count} ports of {@switch_name} are in use" }
}

internal const root = Switch { node: Node(0) }

fn downlink_to(node: Node) -> Link {
  require node != root.node
  claim result.index == 2 * number(node) - 2

  Link { index: 2 * (u32(node) - 1) }
}

// The same cable's other direction.
pub fn Link.reversed(self) -> Link {
  claim result.index == if @index % 2 == 0 { @index + 1 } else { @index - 1 }

  Link { index: @index ^ 1 }
}

// The link from a device's switch to the device.
pub fn Device.downlink(self) -> Link { downlink_to(@node) }

// The link from a device to its switch.
pub fn Device.uplink(self) -> Link { @downlink().reversed() }

// The link from a switch's parent to the switch, or none for the root.
pub fn Switch.downlink(self) -> Link? {
  if self == root { none } else { downlink_to(@node) }
}

// The link from a switch to its parent, or none for the root.
pub fn Switch.uplink(self) -> Link? { (try @downlink()).reversed() }

internal fn Tree.new(root_name: Str) -> Tree {
  claim result.node_count() == 1 and result.link_count() == 0

  Tree {
    places: [Place { name: root_name, is_device: false, depth: 0, shortcut: root.node, ports: [] }],
  }
}

internal fn Tree.add_switch(edit self, name: Str, parent: Switch) -> Switch {
  claim if fails { identical(self, old self) } else { @has_grown_from(old self) }

  Switch { node: @plug_in(name, parent, false) }
}

internal fn Tree.add_device(edit self, name: Str, parent: Switch) -> Device {
  claim if fails {
    identical(self, old self)
  } else {
    @has_grown_from(old self) and @is_device(result.node)
  }

  Device { node: @plug_in(name, parent, true) }
}

fn Tree.plug_in(edit self, name: Str, parent: Switch, is_device: Bool) -> Node {
  require not @is_device(parent.node)
  claim if fails {
    identical(self, old self)
  } else {
    @has_grown_from(old self) and @is_device(result) == is_device
  }

  node = Node(u32(@places.size))
  down = downlink_to(node)
  shortcut = @shortcut_from_child(parent.node)
  edit above = @places[u32(parent.node)]
  port = Port.of(above.ports.size) else fail NoFreePort { switch_name: above.name }
  above.ports.push(down)
  depth = above.depth + 1

  @places.push(Place { name, is_device, depth, shortcut, ports: [down.reversed()] })
  @links.push(Ends { from: parent.node, port, to: node })
  @links.push(Ends { from: node, port: 0, to: parent.node })
  proof growing_keeps_ancestors(old @links, @links)
  node
}

// A child's shortcut goes to its parent, unless the next two from there are of equal length, and
// then it spans those too. So shortcuts climb 1, 3, 7, 15… levels, and a few of them reach any
// ancestor, as in Myers's "An applicative random-access stack".
fn Tree.shortcut_from_child(self, parent: Node) -> Node {
  claim is_under(@links, number(parent), number(result))

  start = @place(parent)
  middle = @place(start.shortcut)
  end = @place(middle.shortcut)
  proof ancestors_form_a_chain(
    @links,
    number(parent),
    number(start.shortcut),
    number(middle.shortcut),
  )
  if start.depth - middle.depth == middle.depth - end.depth { middle.shortcut } else { parent }
}

fn Tree.place(self, node: Node) -> edit Place { @places[u32(node)] }

internal fn Tree.name(self, node: Node) -> Str { @place(node).name }

internal fn Tree.is_device(self, node: Node) -> Bool {
  @places.get(u32(node)) is some(place) and place.is_device
}

internal fn Tree.ends(self, link: Link) -> Ends { @links[link.index] }

// The links that leave a node, in the order of their ports.
internal fn Tree.links_from(self, node: Node) -> [Link] {
  claim every port, link in result {
    @has_link(link) and @start(link) == node and @port(link) == port
  }

  claim every link: Link {
    if @has_link(link) and @start(link) == node { result.get(@port(link)) == link }
  }

  @place(node).ports
}

// Climbs from a node until it's no deeper than this, in a number of steps that grows with the
// logarithm of the node's depth.
fn Tree.climb(self, from: Node, depth: Int) -> Node {
  proved require depth > 0
  claim @has_node(result) and is_under(@links, number(from), number(result))
  claim @depth(number(result)) == min(depth, @depth(number(from)))

  var node = from
  while @place(node).depth > depth {
    decreases number(node)

    // Whether it takes a shortcut or a cable, it stays among the ancestors.
    invariant is_under(@links, number(from), number(node))

    shortcut = @place(node).shortcut
    above = if @place(shortcut).depth >= depth { shortcut } else { @ends(downlink_to(node)).from }
    proof ancestors_form_a_chain(@links, number(from), number(node), number(above))
    proof ancestors_are_shallower(self, number(node), number(above))
    node = above
  }

  node
}

// The link by which a source's packets reach another node. That comes from below if the source is
// under the node, and otherwise from its parent.
internal fn Tree.link_into(self, node: Node, source: Device) -> Link {
  proved require @is_device(source.node)
  claim if node != source.node {
    @end(result) == node and @is_on_path(result, source.node, node)
  }

  below = @climb(source.node, @place(node).depth + 1)
  proof a_climb_shows_the_way(self, source.node, below, node)
  down = downlink_to(below)
  if @ends(down).from == node { down.reversed() } else { downlink_to(node) }
}

// Sorts links so that each comes before any that it follows on a path.
internal fn Tree.last_first(self, links: Set<Link>) -> List<Link> {
  claim every link: Link { result.has(link) == links.has(link) }
  claim every i, first in result {
    every j, second in result {
      if i < j { @rank(first) >= @rank(second) }
    }
  }

  links.keys()
    .sorted_by(link => if link.index % 2 == 0 { -Int(link.index) } else { Int(link.index) })
}

internal spec fn Tree.node_count(self) -> Int { @places.size }

internal spec fn Tree.link_count(self) -> Int { @links.size }

internal spec fn Tree.has_node(self, node: Node) -> Bool { u32(node) < @node_count() }

internal spec fn Tree.has_link(self, link: Link) -> Bool { link.index < @link_count() }

internal spec fn Tree.name_of(self, node: Node) -> Str? {
  if @places.get(u32(node)) is some(place) { place.name } else { none }
}

// The parts of `ends`, for any link at all.
internal spec fn Tree.start(self, link: Link) -> Node {
  @links.get(link.index)?.from else root.node
}

internal spec fn Tree.end(self, link: Link) -> Node { @links.get(link.index)?.to else root.node }

internal spec fn Tree.port(self, link: Link) -> Port { @links.get(link.index)?.port else 0 }

internal spec fn Tree.is_link_at(self, link: Link, node: Node, port: Port) -> Bool {
  @has_link(link) and @start(link) == node and @port(link) == port
}

internal spec fn Link.is_uplink_of(self, device: Device) -> Bool {
  @index == 2 * u32(device.node) - 1
}

// Each cable splits the tree in two. A link is on the path between two nodes if it leaves the first
// one's side for the second one's.
internal spec fn Tree.is_on_path(self, link: Link, from: Node, to: Node) -> Bool {
  opaque

  claim if result { @has_link(link) and from != to }

  @has_link(link) and not @is_ahead(link, from) and @is_ahead(link, to)
}

spec fn Tree.is_ahead(self, link: Link, node: Node) -> Bool {
  is_under(@links, number(node), lower_end(link)) == goes_down(link)
}

internal spec fn Tree.leads_away(self, link: Link, from: Node) -> Bool {
  @is_on_path(link, from, @end(link))
}

// There's one more node, and nothing has changed for the others.
internal spec fn Tree.has_grown_from(self, before: Tree) -> Bool {
  @node_count() == before.node_count() + 1
    and (every node: Node {
      if before.has_node(node) { @is_device(node) == before.is_device(node) }
    })
    and (every link: Link {
      if before.has_link(link) { @keeps_link_of(before, link) }
    })
    and @keeps_paths_of(before)
}

internal spec fn Tree.keeps_link_of(self, before: Tree, link: Link) -> Bool {
  @start(link) == before.start(link)
    and @port(link) == before.port(link)
    and @end(link) == before.end(link)
}

spec fn Tree.keeps_paths_of(self, before: Tree) -> Bool {
  every link: Link {
    every from: Node {
      every to: Node {
        if before.has_node(from) and before.has_node(to) {
          @is_on_path(link, from, to) == before.is_on_path(link, from, to)
        }
      }
    }
  }
}
