// The switches, devices and cables. Each new node is plugged into one that's already there, so the
// cables can't form a loop.
import ./ports { Port, port_count }

// A switch or a device. Nodes are numbered in the order they were added, so the root is 0.
pub type Node = distinct u32

// Switches, devices and links only have a meaning in the network that they came from.
pub type Switch { internal node: Node }
pub type Device { internal node: Node }

// One direction of a cable. The cable above node n is links 2n - 2, going down, and 2n - 1.
pub type Link { internal index: u32 }

// Other packages can compare these and use them as keys, but can't read or choose their numbers.
Switch is Equal
Device is Equal
Link is Equal

// A link leaves `from` by this port.
internal data Ends { from: Node, port: Port, to: Node }

// `ports` has the link that leaves by each port in use. Below the root, port 0 goes to the parent.
type Place { name: Text, is_device: Bool, depth: Size, ports: List<Link> }

internal type Tree { places: List<Place>, links: List<Ends> = [] }

pub data NoFreePort { switch_name: Text }

NoFreePort is Shown {
  fn text(self) -> Text { "all {port_count} ports of {@switch_name} are in use" }
}

internal const root = Switch { node: Node(0) }

fn downlink_to(node: Node) -> Link {
  require node != root.node

  Link { index: 2 * (u32(node) - 1) }
}

// The same cable's other direction.
pub fn Link.reversed(self) -> Link { Link { index: @index ^ 1 } }

// The link from a device's switch to the device.
pub fn Device.downlink(self) -> Link { downlink_to(@node) }

// The link from a device to its switch.
pub fn Device.uplink(self) -> Link { @downlink().reversed() }

// The link from a switch's parent to the switch, or none for the root.
pub fn Switch.downlink(self) -> Link? {
  if self == root { none } else { downlink_to(@node) }
}

// The link from a switch to its parent, or none for the root.
pub fn Switch.uplink(self) -> Link? { (try @downlink()).reversed() }

internal fn Tree.new(root_name: Str) -> Tree {
  Tree { places: [Place { name: root_name, is_device: false, depth: 0, ports: [] }] }
}

internal fn Tree.add_switch(edit self, name: Str, parent: Switch) -> Switch {
  Switch { node: @plug_in(name, parent, false) }
}

internal fn Tree.add_device(edit self, name: Str, parent: Switch) -> Device {
  Device { node: @plug_in(name, parent, true) }
}

fn Tree.plug_in(edit self, name: Str, parent: Switch, is_device: Bool) -> Node {
  require not @is_device(parent.node)

  node = Node(u32(@places.size))
  down = downlink_to(node)
  edit above = @place(parent.node)
  port = Port.of(above.ports.size) else fail NoFreePort { switch_name: above.name }
  above.ports.push(down)
  depth = above.depth + 1

  @places.push(Place { name, is_device, depth, ports: [down.reversed()] })
  @links.push(Ends { from: parent.node, port, to: node })
  @links.push(Ends { from: node, port: 0, to: parent.node })
  node
}

fn Tree.place(self, node: Node) -> edit Place { @places[u32(node)] }

internal fn Tree.name(self, node: Node) -> Str { @place(node).name }

internal fn Tree.is_device(self, node: Node) -> Bool {
  @places.get(u32(node)) is some(place) and place.is_device
}

internal fn Tree.ends(self, link: Link) -> Ends { @links[link.index] }

// The links that leave a node, in the order of their ports.
internal fn Tree.links_from(self, node: Node) -> [Link] { @place(node).ports }

// Says which way a source lies from any node, in constant time. `descent` has the links that lead
// down from the root to the source, so the one at index n leaves a switch of depth n.
internal type Bearings { descent: List<Link> }

internal fn Tree.bearings(self, source: Device) -> Bearings {
  var descent = List<Link>(), node = source.node
  while node != root.node {
    link = downlink_to(node)
    descent.push(link)
    node = @ends(link).from
  }

  descent.reverse()
  Bearings { descent }
}

// The link by which a source's packets reach another node. That comes from below if the source is
// under the node, and otherwise from its parent.
internal fn Tree.link_into(self, node: Node, source: Bearings) -> Link {
  if source.descent.get(@place(node).depth) is some(down) and @ends(down).from == node {
    down.reversed()
  } else {
    downlink_to(node)
  }
}
