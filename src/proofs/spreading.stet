// Why a spread crosses the links that matter in the same order, however many others it takes.
part of tree

// What a spread from `starts` has crossed, nearest first, once it has gone on from this many links.
internal spec fn Tree.spread_for(
  self,
  starts: [Link],
  steps: Int,
  is_taken: fn(Link) -> Bool,
) -> [Link] {
  claim every link: Link {
    if result.has(link) { starts.has(link) or is_taken(link) }
  }

  if steps <= 0 { return starts }
  crossed = @spread_for(starts, steps - 1, is_taken)
  if steps > crossed.size { return crossed }
  after_adding(crossed, @exits(crossed[steps - 1]).filter(is_taken))
}

internal spec fn Tree.exits(self, link: Link) -> [Link] {
  claim every next in result { @has_link(next) and @start(next) == @end(link) }

  if @places.get(u32(@end(link))) is some(place) { place.ports } else { [] }
}

// Each link that matters is taken, and is only ever reached from another that matters.
internal spec fn Tree.takes_all_that_matter(
  self,
  starts: [Link],
  is_taken: fn(Link) -> Bool,
  matters: fn(Link) -> Bool,
) -> Bool {
  every next: Link {
    if matters(next) {
      is_taken(next) and every link: Link {
        if (starts.has(link) or is_taken(link)) and @start(next) == @end(link) { matters(link) }
      }
    }
  }
}

internal proof fn detours_keep_the_order(
  tree: Tree,
  starts: [Link],
  crossed: [Link],
  is_taken: fn(Link) -> Bool,
  matters: fn(Link) -> Bool,
) {
  require tree.takes_all_that_matter(starts, is_taken, matters)
  require crossed == tree.spread_for(starts, crossed.size, is_taken),
    crossed.size <= tree.link_count()
  claim crossed.filter(matters)
    == tree.spread_for(starts.filter(matters), tree.link_count(), matters)

  detours_keep_the_order_so_far(tree, starts, crossed.size, is_taken, matters)
  a_finished_spread_stays(
    tree,
    starts.filter(matters),
    crossed.filter(matters).size,
    tree.link_count(),
    matters,
  )
}

proof fn detours_keep_the_order_so_far(
  tree: Tree,
  starts: [Link],
  steps: Int,
  is_taken: fn(Link) -> Bool,
  matters: fn(Link) -> Bool,
) {
  spec crossed = tree.spread_for(starts, steps, is_taken)

  require tree.takes_all_that_matter(starts, is_taken, matters), 0 <= steps <= crossed.size
  decreases steps

  claim crossed.filter(matters)
    == tree.spread_for(starts.filter(matters), crossed[..steps].filter(matters).size, matters)

  if steps == 0 { return }
  earlier = tree.spread_for(starts, steps - 1, is_taken)
  detours_keep_the_order_so_far(tree, starts, steps - 1, is_taken, matters)
  link = earlier[steps - 1]
  exits = tree.exits(link)
  prove crossed[..steps] == earlier[..steps - 1] + [link]
  adding_commutes_with_filtering(earlier, exits.filter(is_taken), matters)
  a_narrower_filter_prevails(exits, is_taken, matters)
  if matters(link) {
    filter_join(earlier[..steps - 1] + [link], earlier[steps..], matters)
  } else {
    filter_none(exits, matters)
  }
}

internal proof fn a_finished_spread_stays(
  tree: Tree,
  starts: [Link],
  steps: Int,
  more: Int,
  is_taken: fn(Link) -> Bool,
) {
  require tree.spread_for(starts, steps, is_taken).size <= steps <= more
  decreases more - steps
  claim tree.spread_for(starts, more, is_taken) == tree.spread_for(starts, steps, is_taken)

  if more > steps {
    a_finished_spread_stays(tree, starts, steps, more - 1, is_taken)
  }
}
