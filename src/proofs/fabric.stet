// The lemmas behind the fabric's claims.
part of fabric

proof fn a_new_cable_is_idle(
  tables_before: [Table],
  tree_before: Tree,
  tables: [Table],
  tree: Tree,
) {
  require tree.has_grown_from(tree_before), open_ports_have_links(tables_before, tree_before)
  require tables_before.size == tree_before.node_count(),
    tables.size == tree.node_count(),
    tables_before.is_prefix_of(tables)
  require every feed: Feed {
    every port: Port { not tables[tables_before.size].is_open(feed, port) }
  }

  claim open_ports_have_links(tables, tree)
  claim every link: Link {
    every feed: Feed {
      is_open(tables, tree, link, feed) == is_open(tables_before, tree_before, link, feed)
    }
  } by {
    if tree.has_link(link) { a_port_has_one_link(tree, link) }
  }
}
