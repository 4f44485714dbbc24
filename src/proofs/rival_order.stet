// The order in which rivals are found, described without the flags' levels. Stale flags only add
// feeds and branches that lead to nobody, and those don't reorder the rest.
part of rivals

// The rivals of each feed in turn.
internal spec fn Search.rivals_in_order(self, feeds: [Feed]) -> [Subscription] {
  last = feeds.last() else return []
  after_adding(@rivals_in_order(feeds[..feeds.size - 1]), @listeners_in_order(last))
}

// The feeds that have rivals, in the order of their flags. One that's being announced may have
// none.
internal spec fn Search.feeds_in_order(self, flags: Flags) -> [Feed] {
  flagged = @flagged_in_order(flags, @full)
  if @request is :announce(stream) and @has_rivals(stream.feed) and not flagged.has(stream.feed) {
    flagged + [stream.feed]
  } else {
    flagged
  }
}

spec fn Search.flagged_in_order(self, flags: Flags, links: [Link]) -> [Feed] {
  last = links.last() else return []
  @after_flags(@flagged_in_order(flags, links[..links.size - 1]), last, flags.order(last))
}

// Adds those of a link's flagged feeds that it would carry, and that have rivals.
spec fn Search.after_flags(self, feeds: [Feed], link: Link, flagged: [Feed]) -> [Feed] {
  last = flagged.last() else return feeds
  earlier = @after_flags(feeds, link, flagged[..flagged.size - 1])
  is_new = @has_rivals(last) and @will_forward(link, last) and not earlier.has(last)
  if is_new { earlier + [last] } else { earlier }
}

spec fn Search.has_rivals(self, feed: Feed) -> Bool {
  opaque

  any link in @full { @leads_to_rival(link, feed) }
}

// A feed's rivals, as a spread that only took the branches that lead to one would find them.
spec fn Search.listeners_in_order(self, feed: Feed) -> [Subscription] {
  opaque

  tree = @service.fabric.tree
  starts = @full.filter(link => @leads_to_rival(link, feed))
  @listeners_at(
    tree.spread_for(starts, tree.link_count(), link => @leads_to_rival(link, feed)),
    feed,
  )
}

// The subscriptions of the devices that these links end at.
spec fn Search.listeners_at(self, links: [Link], feed: Feed) -> [Subscription] {
  last = links.last() else return []
  earlier = @listeners_at(links[..links.size - 1], feed)
  end = @service.fabric.tree.end(last)
  if not @service.fabric.tree.is_device(end) { return earlier }
  earlier + [Subscription { listener: Device { node: end }, group: feed.group }]
}

internal proof fn the_feeds_go_by_the_order_of_the_flags(
  search: Search,
  flags: Flags,
  other: Flags,
) {
  about search.feeds_in_order(flags), search.feeds_in_order(other)

  require flags.have_order_of(other)

  claim search.feeds_in_order(flags) == search.feeds_in_order(other)
}

proof fn feeds_with_rivals_are_suspects(search: Search, flags: Flags, suspects: Suspects) {
  require flags.cover(search.service, search.roster), search.has_suspects(flags, suspects)
  claim every feed: Feed {
    if search.has_rivals(feed) { suspects.has(feed) }
  }

  claim every feed: Feed {
    if links_of(suspects, feed).size > 0 {
      any link in search.full { search.may_lead_to_rival(flags, link, feed) }
    }
  }

  flags_lead_to_every_rival(search, flags)
}

proof fn only_suspects_are_listed(
  search: Search,
  feeds: [Feed],
  link: Link,
  flagged: [Feed],
  suspects: Set<Feed>,
) {
  require every feed: Feed {
    if search.has_rivals(feed) { suspects.has(feed) }
  }

  decreases flagged.size
  claim search.after_flags(feeds, link, flagged.filter(feed => suspects.has(feed)))
    == search.after_flags(feeds, link, flagged)

  if flagged.size > 0 {
    only_suspects_are_listed(search, feeds, link, flagged[..flagged.size - 1], suspects)
  }
}

proof fn one_more_feed_adds_its_rivals(search: Search, feeds: [Feed], feed: Feed) {
  spec earlier = search.rivals_in_order(feeds.filter(other => search.has_rivals(other)))

  claim search.rivals_in_order((feeds + [feed]).filter(other => search.has_rivals(other)))
    == after_adding(earlier, search.listeners_in_order(feed))

  if not search.has_rivals(feed) {
    tree = search.service.fabric.tree
    a_finished_spread_stays(
      tree,
      [],
      0,
      tree.link_count(),
      link => search.leads_to_rival(link, feed),
    )
  }
}

proof fn stale_flags_add_no_rival(
  search: Search,
  flags: Flags,
  feed: Feed,
  crossed: [Link],
  spare: Set<Link>,
) {
  spec tree = search.service.fabric.tree
  spec starts = search.full.filter(link => search.may_lead_to_rival(flags, link, feed))

  require flags.cover(search.service, search.roster), crossed.size <= tree.link_count()
  require crossed
    == tree.spread_for(starts, crossed.size, link => search.may_lead_to_rival(flags, link, feed))
  require every link in crossed {
    search.will_forward(link, feed) and spare.has(link) == not search.would_keep(link, feed)
  }

  claim search.listeners_at(crossed.filter(link => spare.has(link)), feed)
    == search.listeners_in_order(feed)

  flags_lead_to_every_rival(search, flags)
  a_branch_leads_where_the_next_does(search, feed)
  detours_keep_the_order(
    tree,
    starts,
    crossed,
    link => search.may_lead_to_rival(flags, link, feed),
    link => search.leads_to_rival(link, feed),
  )
  a_narrower_filter_prevails(
    search.full,
    link => search.may_lead_to_rival(flags, link, feed),
    link => search.leads_to_rival(link, feed),
  )
  spare_cables_are_rivals(search, feed, crossed, spare)
}

proof fn a_branch_leads_where_the_next_does(search: Search, feed: Feed) {
  spec fabric = search.service.fabric

  claim every link: Link {
    every next: Link {
      if search.will_forward(link, feed)
          and fabric.tree.start(next) == fabric.tree.end(link)
          and search.leads_to_rival(next, feed) {
        search.leads_to_rival(link, feed)
      }
    }
  } by {
    planned_branches_lead_away(search, feed)
    prove search.will_forward(next, feed)
    a_path_grows_by_one_link(fabric.tree, feed.source.node, next)
    routes_share_their_beginning(fabric, feed, next)
  }
}

proof fn spare_cables_are_rivals(search: Search, feed: Feed, crossed: [Link], spare: Set<Link>) {
  spec tree = search.service.fabric.tree

  require every link in crossed {
    search.will_forward(link, feed) and spare.has(link) == not search.would_keep(link, feed)
  }

  decreases crossed.size

  claim search.listeners_at(crossed.filter(link => spare.has(link)), feed)
    == search.listeners_at(crossed.filter(link => search.leads_to_rival(link, feed)), feed)

  last = crossed.last() else return
  spare_cables_are_rivals(search, feed, crossed[..crossed.size - 1], spare)
  if tree.is_device(tree.end(last)) { a_device_needs_its_own_cable(search, feed, last) }
}
