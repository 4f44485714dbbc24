// Why the rivals that are found are all that a request has to set aside.
part of rivals

proof fn flags_lead_to_every_rival(search: Search, flags: Flags) {
  require flags.cover(search.service, search.roster)
  claim every link: Link {
    every feed: Feed {
      if search.leads_to_rival(link, feed) { search.may_lead_to_rival(flags, link, feed) }
    }
  }

  flags_lead_all_the_way(search.service, search.roster, flags)
}

proof fn planned_branches_lead_away(search: Search, feed: Feed) {
  spec tree = search.service.fabric.tree

  claim every link: Link {
    if search.will_forward(link, feed) {
      tree.is_device(feed.source.node)
        and tree.has_link(link)
        and tree.leads_away(link, feed.source.node)
    }
  } by {
    prove search.service.would_rate(search.request, feed) > 0
    prove tree.is_device(feed.source.node)
    if link.is_uplink_of(feed.source) {} else {
      prove every listener: Device {
        if tree.is_on_path(link, feed.source.node, listener.node) {
          tree.leads_away(link, feed.source.node)
        }
      } by {
        a_path_has_its_beginning(tree, feed.source.node, link, listener.node)
      }
    }
  }
}

proof fn a_device_needs_its_own_cable(search: Search, feed: Feed, link: Link) {
  spec tree = search.service.fabric.tree
  spec listener = Device { node: tree.end(link) }

  require search.will_forward(link, feed), tree.is_device(tree.end(link))

  claim search.service.would_want(search.request, listener, feed)
  claim search.service.fabric.is_on_route(link, feed, listener)
  claim search.would_keep(link, feed) == not search.gives_way(listener, feed)
  claim search.leads_to_rival(link, feed) == search.gives_way(listener, feed)

  planned_branches_lead_away(search, feed)
  a_device_has_one_cable(tree, tree.end(link))
  only_its_listener_needs_a_downlink(search.service.fabric, feed, listener)
}

proof fn a_switch_needs_what_it_passes_on(search: Search, feed: Feed, link: Link) {
  spec fabric = search.service.fabric

  require search.will_forward(link, feed), not fabric.tree.is_device(fabric.tree.end(link))

  claim every next: Link {
    if fabric.tree.start(next) == fabric.tree.end(link) and search.will_forward(next, feed) {
      fabric.tree.rank(next) > fabric.tree.rank(link)
        and (search.would_keep(link, feed) or not search.would_keep(next, feed))
    }
  } by {
    planned_branches_lead_away(search, feed)
    ranks_rise_along_a_path(fabric.tree, feed.source.node, link, next)
    a_path_grows_by_one_link(fabric.tree, feed.source.node, next)
    routes_share_their_beginning(fabric, feed, next)
  }

  claim if search.would_keep(link, feed) and not link.is_uplink_of(feed.source) {
    any next: Link {
      fabric.tree.has_link(next)
        and fabric.tree.start(next) == fabric.tree.end(link)
        and search.will_forward(next, feed)
        and search.would_keep(next, feed)
    }
  }

  prove every listener: Device {
    if search.service.would_want(search.request, listener, feed)
        and fabric.is_on_route(link, feed, listener) {
      any next: Link {
        fabric.tree.start(next) == fabric.tree.end(link)
          and fabric.is_on_route(next, feed, listener)
      }
    }
  } by {
    prove fabric.is_on_route(
      fabric.tree.link_after(link, feed.source.node, listener.node),
      feed,
      listener,
    )
  }
}

proof fn a_spread_reaches_every_rival(
  search: Search,
  flags: Flags,
  feed: Feed,
  crossed: Set<Link>,
) {
  spec tree = search.service.fabric.tree

  require flags.cover(search.service, search.roster)
  require every link in crossed {
    search.will_forward(link, feed) and every next: Link {
      if tree.start(next) == tree.end(link) and search.may_lead_to_rival(flags, next, feed) {
        crossed.has(next)
      }
    }
  }

  claim every link in crossed {
    tree.has_link(link) and every next: Link {
      if tree.start(next) == tree.end(link) and search.leads_to_rival(next, feed) {
        crossed.has(next)
      }
    }
  }

  claim every listener: Device {
    every link in crossed {
      if search.would_yield(link, feed, listener) {
        any last in crossed {
          tree.end(last) == listener.node and not search.would_keep(last, feed)
        }
      }
    }
  } by {
    a_path_is_followed_to_its_end(tree, crossed, feed.source.node, listener.node, link)
    prove every last in crossed {
      if tree.end(last) == listener.node { not search.would_keep(last, feed) }
    } by {
      a_device_needs_its_own_cable(search, feed, last)
    }
  }

  planned_branches_lead_away(search, feed)
  flags_lead_to_every_rival(search, flags)
}

// A feed that isn't a suspect on a full link has no listener there that gives way.
proof fn only_suspects_have_rivals(search: Search, flags: Flags) {
  require flags.cover(search.service, search.roster)
  claim every link: Link {
    every feed: Feed {
      every listener: Device {
        if search.is_full(link) and search.would_yield(link, feed, listener) {
          search.is_suspect(flags, link, feed)
        }
      }
    }
  }

  claim every link: Link {
    every feed: Feed {
      if search.is_full(link) and not search.is_suspect(flags, link, feed) {
        search.least_use(link, feed)
          == search.service.would_use(search.request, link, feed, _ => false)
      }
    }
  }

  flags_lead_to_every_rival(search, flags)
}

// On a full link it books what would be left, and on any other there's room either way.
proof fn an_eased_plan_books_what_stays(search: Search, eased: Plan) {
  spec service = search.service
  spec request = search.request

  require search.is_eased(eased)

  claim every link: Link {
    booked = service.fabric.ledger.reserved(link) + eased.demand(link)
    left = search.least_load(link)
    booked == left or left <= booked <= service.capacity_after(request, link)
  } by {
    feeds = service.feeds_after(request)
    a_plan_books_the_difference(
      service,
      eased,
      feeds,
      (used, feed) => service.usage(used, feed) + eased.share(used, feed),
    )
    sum_le(
      feeds.keys(),
      feed => service.would_use(
        request,
        link,
        feed,
        other => level_of(search.roster, other) < search.level,
      ),
      feed => service.would_use(request, link, feed, _ => false),
    )
  }
}

proof fn a_new_capacity_only_overloads_its_cable(search: Search, resize: Resize) {
  require search.request == :resize(resize)
  claim every link: Link {
    search.least_load(link) <= search.service.fabric.ledger.capacity(link)
  }

  a_request_that_adds_nothing_fits(
    search.service,
    search.request,
    other => level_of(search.roster, other) < search.level,
  )
}
