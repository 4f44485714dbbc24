// What the routing's proofs need to know about paths, with no mention of parents or depths.
part of tree

internal proof fn a_link_joins_two_nodes(tree: Tree, link: Link) {
  require tree.has_link(link)
  claim tree.has_node(tree.start(link)) and tree.has_node(tree.end(link))
  claim tree.leads_away(link, tree.start(link))
}

internal proof fn a_port_has_one_link(tree: Tree, link: Link) {
  require tree.has_link(link)
  claim every other: Link {
    if tree.has_link(other)
        and tree.start(other) == tree.start(link)
        and tree.port(other) == tree.port(link) {
      other == link
    }
  }
}

internal proof fn a_device_has_one_cable(tree: Tree, device: Node) {
  require tree.is_device(device)
  claim every link: Link {
    (tree.end(link) == device) == (link.index == 2 * u32(device) - 2)
      and (tree.start(link) == device) == (link.index == 2 * u32(device) - 1)
  }
}

// A path only leaves a device if it starts there, and only enters one if it ends there.
internal proof fn a_device_is_a_dead_end(tree: Tree, link: Link, from: Node, to: Node) {
  require tree.has_link(link), tree.has_node(from), tree.has_node(to)
  claim if tree.is_device(tree.start(link)) {
    tree.is_on_path(link, from, to) == (tree.start(link) == from and from != to)
  }

  claim if tree.is_device(tree.end(link)) {
    tree.is_on_path(link, from, to) == (tree.end(link) == to and from != to)
  }

  only_switches_have_children(tree, number(from), lower_end(link))
  only_switches_have_children(tree, number(to), lower_end(link))
}

// The path to a link's end is the path to its start, and then that link.
internal proof fn a_path_grows_by_one_link(tree: Tree, from: Node, last: Link) {
  require tree.leads_away(last, from)
  claim not tree.is_on_path(last, from, tree.start(last))
  claim every link: Link {
    tree.is_on_path(link, from, tree.end(last))
      == (link == last or tree.is_on_path(link, from, tree.start(last)))
  }
}

// A path that takes a link has all of the path to that link's end.
internal proof fn a_path_has_its_beginning(tree: Tree, from: Node, middle: Link, to: Node) {
  claim if tree.is_on_path(middle, from, to) { tree.leads_away(middle, from) }
  claim every link: Link {
    if tree.is_on_path(middle, from, to) and tree.is_on_path(link, from, tree.end(middle)) {
      tree.is_on_path(link, from, to)
    }
  }

  if not tree.is_on_path(middle, from, to) { return }
  link_joins_child_and_parent(tree, middle)
  prove every link: Link {
    if tree.is_on_path(link, from, tree.end(middle)) { tree.is_on_path(link, from, to) }
  } by {
    ancestors_form_a_chain(tree.links, number(from), lower_end(link), lower_end(middle))
  }
}

// Two links of a path never share a start, or an end.
internal proof fn a_path_visits_a_node_once(tree: Tree, from: Node, to: Node, a: Link, b: Link) {
  claim if tree.is_on_path(a, from, to) and tree.is_on_path(b, from, to) and a != b {
    tree.start(a) != tree.start(b) and tree.end(a) != tree.end(b)
  }

  if not (tree.is_on_path(a, from, to) and tree.is_on_path(b, from, to)) { return }
  link_joins_child_and_parent(tree, a)
  ancestors_form_a_chain(tree.links, number(to), lower_end(a), lower_end(b))
  ancestors_form_a_chain(tree.links, number(to), lower_end(b), lower_end(a))
}

// A path climbs to ever earlier nodes, and then descends to ever later ones.
internal spec fn Tree.rank(self, link: Link) -> Int {
  claim if @has_link(link) { result > 0 }

  if goes_down(link) { @link_count() + link.index } else { @link_count() - link.index }
}

internal proof fn ranks_rise_along_a_path(tree: Tree, from: Node, first: Link, second: Link) {
  require tree.leads_away(first, from),
    tree.leads_away(second, from),
    tree.end(first) == tree.start(second)
  claim tree.rank(first) < tree.rank(second)
}

// The first link on the path between two nodes.
spec fn Tree.first_link(self, from: Node, to: Node) -> Link {
  opaque

  require @has_node(from), @has_node(to), from != to
  claim @start(result) == from and @is_on_path(result, from, to)

  proof everything_is_under_the_root(self, number(to))

  link = if is_under(@links, number(to), number(from)) {
    Link { index: u32(2 * child_toward(@links, number(from), number(to)) - 2) }
  } else {
    Link { index: u32(2 * number(from) - 1) }
  }

  proof link_joins_child_and_parent(self, link)
  link
}

// The link that comes before this one, on every path from a source that takes it.
internal spec fn Tree.link_before(self, link: Link, from: Node) -> Link {
  opaque

  claim if @has_node(from) and @has_link(link) and @start(link) != from {
    @end(result) == @start(link) and @leads_away(result, from)
  }

  if not (@has_node(from) and @has_link(link) and @start(link) != from) { return link }
  proof link_joins_child_and_parent(self, link)
  back = @first_link(@start(link), from)
  proof {
    link_joins_child_and_parent(self, back)
    link_joins_child_and_parent(self, back.reversed())
    prove lower_end(back.reversed()) == lower_end(back)
  }

  back.reversed()
}

// The link that comes after this one on a path.
internal spec fn Tree.link_after(self, link: Link, from: Node, to: Node) -> Link {
  opaque

  require @has_node(to), @is_on_path(link, from, to), @end(link) != to
  claim @start(result) == @end(link) and @is_on_path(result, from, to)

  proof link_joins_child_and_parent(self, link)

  next = @first_link(@end(link), to)
  proof {
    link_joins_child_and_parent(self, next)
    unfold @is_on_path(link, from, to)
    unfold @is_on_path(next, @end(link), to)
    unfold @is_on_path(next, from, to)
    ancestors_form_a_chain(@links, number(from), lower_end(link), lower_end(next))
    ancestors_form_a_chain(@links, number(from), lower_end(next), lower_end(link))
  }

  next
}

proof fn everything_is_under_the_root(tree: Tree, node: Int) {
  require 0 <= node < tree.places.size
  decreases node
  claim is_under(tree.links, node, 0)

  if node > 0 {
    everything_is_under_the_root(tree, parent_of(tree.links, node))
  }
}

proof fn only_switches_have_children(tree: Tree, node: Int, top: Int) {
  require 0 <= node < tree.places.size, 0 <= top < tree.places.size
  claim if node != top and is_under(tree.links, node, top) { not tree.places[top].is_device }
}

// Links that go on along a path wherever they meet it get to its end.
internal proof fn a_path_is_followed_to_its_end(
  tree: Tree,
  crossed: Set<Link>,
  from: Node,
  to: Node,
  link: Link,
) {
  require tree.has_node(to), tree.is_on_path(link, from, to), crossed.has(link)
  require every earlier in crossed {
    every next: Link {
      if tree.is_on_path(next, from, to) and tree.start(next) == tree.end(earlier) {
        crossed.has(next)
      }
    }
  }

  decreases 2 * tree.link_count() - tree.rank(link)
  claim any last in crossed { tree.end(last) == to }

  if tree.end(link) == to { return }
  next = tree.link_after(link, from, to)
  a_path_is_followed_to_its_end(tree, crossed, from, to, next)
}
