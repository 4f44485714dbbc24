// Why the wiring is a tree, and why climbing it finds a source. Nodes are plain numbers here.
part of tree

spec fn number(node: Node) -> Int { u32(node) }

spec fn goes_down(link: Link) -> Bool { link.index % 2 == 0 }

spec fn lower_end(link: Link) -> Int { link.index / 2 + 1 }

spec fn parent_of(links: [Ends], node: Int) -> Int {
  if links.get(2 * node - 2) is some(ends) { number(ends.from) } else { 0 }
}

spec fn Tree.depth(self, node: Int) -> Int { @places.get(node)?.depth else 0 }

// A node's two links join it to an earlier switch.
spec fn hangs_from_a_switch(places: [Place], links: [Ends], node: Int) -> Bool {
  require 1 <= node < places.size, links.size == 2 * (places.size - 1)

  down = links[2 * node - 2]
  up = links[2 * node - 1]
  parent = number(down.from)
  number(down.to) == node
    and up.from == down.to
    and up.to == down.from
    and parent < node
    and not places[parent].is_device
    and places[node].depth == places[parent].depth + 1
}

// Each link is on the port that it leaves by, and no other port has it.
spec fn ports_match_links(places: [Place], links: [Ends]) -> Bool {
  (every index, ends in links {
    places.get(number(ends.from)) is some(place)
      and place.ports.get(ends.port) is some(link)
      and link.index == index
  })
    and every node, place in places {
      every port, link in place.ports {
        links.get(link.index) is some(ends) and number(ends.from) == node and ends.port == port
      }
    }
}

// Whether `top` is the node or one of its ancestors.
spec fn is_under(links: [Ends], node: Int, top: Int) -> Bool {
  decreases node
  claim if result { top <= node }

  parent = parent_of(links, node)
  node == top or (0 <= parent < node and is_under(links, parent, top))
}

spec fn shortcuts_lead_up(places: [Place], links: [Ends]) -> Bool {
  opaque

  every node, place in places {
    is_under(links, node, number(place.shortcut)) and (node == 0 or number(place.shortcut) < node)
  }
}

proof fn ancestors_form_a_chain(links: [Ends], node: Int, middle: Int, top: Int) {
  decreases node
  claim if is_under(links, node, middle) and top <= middle {
    is_under(links, node, top) == is_under(links, middle, top)
  }

  parent = parent_of(links, node)
  if 0 <= parent < node { ancestors_form_a_chain(links, parent, middle, top) }
}

proof fn growing_keeps_ancestors(before: [Ends], after: [Ends]) {
  require before.is_prefix_of(after)
  claim every node in 0..=before.size / 2 {
    every top: Int { is_under(after, node, top) == is_under(before, node, top) }
  }
}

// The child of `top` that a node is under.
spec fn child_toward(links: [Ends], top: Int, node: Int) -> Int {
  decreases node
  claim if node != top and is_under(links, node, top) {
    top < result and parent_of(links, result) == top and is_under(links, node, result)
  }

  parent = parent_of(links, node)
  if parent != top and 0 <= parent < node { child_toward(links, top, parent) } else { node }
}

proof fn link_joins_child_and_parent(tree: Tree, link: Link) {
  require tree.has_link(link)

  spec child = lower_end(link)
  spec parent = parent_of(tree.links, child)
  claim 0 <= parent < child < tree.places.size
  claim not tree.places[parent].is_device and tree.depth(child) == tree.depth(parent) + 1
  claim number(tree.start(link)) == if goes_down(link) { parent } else { child }
  claim number(tree.end(link)) == if goes_down(link) { child } else { parent }
}

// The test that `link_into` makes tells whether the source is under the node.
proof fn a_climb_shows_the_way(tree: Tree, source: Node, below: Node, node: Node) {
  require tree.is_device(source), tree.has_node(node), tree.has_node(below)
  require is_under(tree.links, number(source), number(below))
  require tree.depth(number(below)) == min(tree.depth(number(node)) + 1, tree.depth(number(source)))
  claim if node != source {
    is_under(tree.links, number(source), number(node))
      == (parent_of(tree.links, number(below)) == number(node))
  }

  // The source has one ancestor at each depth, so it can't be under both the node and another.
  other = parent_of(tree.links, number(below))
  ancestors_are_shallower(tree, number(source), number(node))
  ancestors_are_shallower(tree, other, number(node))
  ancestors_are_shallower(tree, number(node), other)
  ancestors_form_a_chain(tree.links, number(source), number(below), other)
}

proof fn ancestors_are_shallower(tree: Tree, node: Int, top: Int) {
  require 0 <= node < tree.places.size
  decreases node
  claim if node != top and is_under(tree.links, node, top) { tree.depth(top) < tree.depth(node) }

  if node > 0 {
    ancestors_are_shallower(tree, parent_of(tree.links, node), top)
  }
}
