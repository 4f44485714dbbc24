// A search's second step, for one feed: which of its branches only lead to rivals, and who those
// are.
part of rivals

// Adds a feed's rivals behind these full links, and cuts it from those that only they need.
fn Search.ease(
  self,
  edit eased: Plan,
  edit rivals: Set<Subscription>,
  flags: Flags,
  feed: Feed,
  full: Set<Link>,
) {
  proved require flags.cover(@service, @roster)
  proved require every link in full { @will_forward(link, feed) and eased.links().has(link) }
  proved require full.keys() == @full.filter(link => @may_lead_to_rival(flags, link, feed))
  claim rivals.keys() == after_adding((old rivals).keys(), @listeners_in_order(feed))
  claim eased.resize == (old eased).resize and eased.links() == (old eased).links()
  claim every other: Feed {
    every link: Link {
      is_eased = other == feed and full.has(link)
      freed = @service.would_use(@request, link, feed, _ => false) - @least_use(link, feed)
      eased.share(link, other) == (old eased).share(link, other) - if is_eased { freed } else { 0 }
    }
  }

  claim every rival in old rivals { rivals.has(rival) }
  claim every rival in rivals {
    (old rivals).has(rival) or @service.may_set_aside(rival, @request, @roster, @level)
  }

  claim every link in full {
    every listener: Device {
      if @would_yield(link, feed, listener) {
        rivals.has(Subscription { listener, group: feed.group })
      }
    }
  }

  crossed = @spread(flags, feed, full)
  proof a_spread_reaches_every_rival(self, flags, feed, crossed)
  spare = @spare_among(feed, crossed)
  eased.prune(@stream(feed), full, spare)
  nearest_first = crossed.keys().filter(link => spare.has(link))
  proof stale_flags_add_no_rival(self, flags, feed, crossed.keys(), spare)
  prove @listeners_at(nearest_first, feed) == @listeners_in_order(feed)
  prove every link: Link { nearest_first.has(link) == spare.has(link) }
  @add_listeners(edit rivals, feed, nearest_first)
}

// Sets out along these links, and follows a feed's flags. Returns all that it crosses, nearest
// first. A branch that isn't followed must lead to somebody who stays.
fn Search.spread(self, flags: Flags, feed: Feed, starts: Set<Link>) -> Set<Link> {
  spec tree = @service.fabric.tree

  proved require every link in starts { @will_forward(link, feed) }
  claim terminates
  claim every link in starts { result.has(link) }
  claim every link in result { @will_forward(link, feed) }
  claim every link in result {
    every next: Link {
      if tree.start(next) == tree.end(link) and @may_lead_to_rival(flags, next, feed) {
        result.has(next)
      }
    }
  }

  claim result.size <= tree.link_count()
  claim result.keys()
    == tree.spread_for(starts.keys(), result.size, link => @may_lead_to_rival(flags, link, feed))

  proof planned_branches_lead_away(self, feed)
  var crossed = copy starts, arrived = 0
  while arrived < crossed.size {
    decreases tree.link_count() - arrived
    invariant every link in starts { crossed.has(link) }
    invariant every link in crossed { @will_forward(link, feed) }
    invariant arrived <= crossed.size
      and crossed.keys()
        == tree.spread_for(starts.keys(), arrived, link => @may_lead_to_rival(flags, link, feed))
    invariant every at in 0..arrived {
      every next: Link {
        if tree.start(next) == tree.end(crossed.key_at(at))
            and @may_lead_to_rival(flags, next, feed) {
          crossed.has(next)
        }
      }
    }

    proof pigeonhole_in_range(crossed.keys(), link => link.index, 0, tree.link_count())
    end = @service.fabric.tree.ends(crossed.key_at(arrived)).to
    @add_followed(edit crossed, flags, feed, @service.fabric.tree.links_from(end))
    arrived += 1
  }

  proof pigeonhole_in_range(crossed.keys(), link => link.index, 0, tree.link_count())
  crossed
}

fn Search.add_followed(self, edit crossed: Set<Link>, flags: Flags, feed: Feed, exits: [Link]) {
  claim crossed.keys() == after_adding(
    (old crossed).keys(),
    exits.filter(link => @may_lead_to_rival(flags, link, feed)),
  )

  for done, next in exits {
    invariant crossed.keys() == after_adding(
      (old crossed).keys(),
      exits[..done].filter(link => @may_lead_to_rival(flags, link, feed)),
    )

    proof adding_one_more(
      (old crossed).keys(),
      exits[..done].filter(link => @may_lead_to_rival(flags, link, feed)),
      next,
    )
    if @follows(flags, next, feed) { crossed.add(next) }
  }
}

// A branch is spare if its listener gives way, or if all of the branches that it feeds are spare.
fn Search.spare_among(self, feed: Feed, crossed: Set<Link>) -> Set<Link> {
  spec tree = @service.fabric.tree

  proved require every link in crossed {
    tree.has_link(link) and @will_forward(link, feed) and every next: Link {
      if tree.start(next) == tree.end(link) and @leads_to_rival(next, feed) { crossed.has(next) }
    }
  }

  claim every link: Link {
    result.has(link) == (crossed.has(link) and not @would_keep(link, feed))
  }

  ordered = @service.fabric.tree.last_first(crossed)
  var spare = Set<Link>()
  for done, link in ordered {
    invariant every other: Link {
      spare.has(other) == (ordered[..done].has(other) and not @would_keep(other, feed))
    }

    prove ordered.has(link) and crossed.has(link)
    prove every next: Link {
      if crossed.has(next) and tree.rank(next) > tree.rank(link) { ordered[..done].has(next) }
    }

    end = @service.fabric.tree.ends(link).to
    is_spare = if @service.fabric.tree.is_device(end) {
      proof a_device_needs_its_own_cable(self, feed, link)
      @is_rival(Subscription { listener: Device { node: end }, group: feed.group })
    } else {
      proof a_switch_needs_what_it_passes_on(self, feed, link)
      prove every next: Link {
        if tree.has_link(next) and tree.start(next) == end and @will_forward(next, feed) {
          spare.has(next) == not @would_keep(next, feed)
        }
      } by {
        prove crossed.has(next) or not @leads_to_rival(next, feed)
      }

      link != feed.source.uplink()
        and @service.fabric.tree.links_from(end)
          .all(next => spare.has(next) or not @will_carry(next, feed))
    }

    prove is_spare == not @would_keep(link, feed)
    if is_spare { spare.add(link) }
  }

  spare
}

// Adds the subscription of each device that's at the end of a spare branch.
fn Search.add_listeners(self, edit rivals: Set<Subscription>, feed: Feed, spare: [Link]) {
  spec tree = @service.fabric.tree

  proved require every link in spare { @will_forward(link, feed) and not @would_keep(link, feed) }
  claim rivals.keys() == after_adding((old rivals).keys(), @listeners_at(spare, feed))
  claim every rival in old rivals { rivals.has(rival) }
  claim every rival in rivals {
    (old rivals).has(rival) or @service.may_set_aside(rival, @request, @roster, @level)
  }

  claim every last in spare {
    if tree.is_device(tree.end(last)) {
      rivals.has(Subscription { listener: Device { node: tree.end(last) }, group: feed.group })
    }
  }

  for done, link in spare {
    invariant rivals.keys() == after_adding((old rivals).keys(), @listeners_at(spare[..done], feed))
    invariant every rival in old rivals { rivals.has(rival) }
    invariant every rival in rivals {
      (old rivals).has(rival) or @service.may_set_aside(rival, @request, @roster, @level)
    }

    invariant every last in spare {
      if tree.is_device(tree.end(last)) and spare[..done].has(last) {
        rivals.has(Subscription { listener: Device { node: tree.end(last) }, group: feed.group })
      }
    }

    listener = @service.device_at_end(link) else continue
    proof a_device_needs_its_own_cable(self, feed, link)
    proof adding_one_more((old rivals).keys(), @listeners_at(spare[..done], feed), Subscription {
      listener,
      group: feed.group,
    })

    rivals.add(Subscription { listener, group: feed.group })
  }
}

// A feed that's being announced may have no flags yet, so any of its branches may lead to a rival.
fn Search.follows(self, flags: Flags, link: Link, feed: Feed) -> Bool {
  claim result == @may_lead_to_rival(flags, link, feed)

  ((@request is :announce(stream) and stream.feed == feed) or flags.level(link, feed) < @level)
    and @will_carry(link, feed)
}

fn Search.is_rival(self, subscription: Subscription) -> Bool {
  is_below(@roster, subscription, @level) and not @request.is_for(subscription)
}

// A feed, at the rate that it would have.
fn Search.stream(self, feed: Feed) -> Stream {
  claim result.feed == feed
  claim @request == :withdraw(feed) or result.rate == @service.would_rate(@request, feed)

  if @request is :announce(stream) and stream.feed == feed { return stream }
  @service.stream(feed) else panic("only a feed that's on the air has branches")
}
