// Looks at where feeds would go under a plan that doesn't fit, and so can't be applied.
part of fabric

// A plan, with its grafts and cuts in a form that's quick to test. Its rivals are below `level`.
// The `announced` feed may have no flags yet, so any of its branches may lead to one.
internal type Preview {
  pub readonly plan: Plan,
  pub readonly level: Level,
  pub readonly announced: Feed?,
  grafts: Set<(Feed, Link)>,
  cuts: Set<(Feed, Link)>,
}
  claim every feed: Feed {
    every link: Link {
      @grafts.has((feed, link)) == @plan.grafts.has((feed, link))
        and @cuts.has((feed, link)) == @plan.cuts.has((feed, link))
    }
  }

internal fn Preview.new(take plan: Plan, level: Level, announced: Feed?) -> Preview {
  claim identical(result.plan, plan) and result.level == level and result.announced == announced

  Preview { grafts: Set.of(plan.grafts), cuts: Set.of(plan.cuts), plan, level, announced }
}

// The feeds that may lead to rivals over overloaded links, each with those links.
internal fn Fabric.suspects(self, preview: Preview) -> Map<Feed, Set<Link>> {
  claim every feed: Feed {
    every link: Link {
      (result.get(feed) is some(links) and links.has(link)) == @is_suspect(preview, link, feed)
    }
  }

  touched = preview.plan.demands.keys()
  var branches = List<(Feed, Link)>()
  for done, link in touched {
    invariant every feed: Feed {
      every other: Link {
        branches.has((feed, other))
          == (touched[..done].has(other)
            and @is_overloaded_by(preview.plan, other)
            and (@flags.level(other, feed) < preview.level or preview.announced == feed))
      }
    }

    if @is_overloaded(preview.plan, link) {
      branches.extend(@flags.feeds_below(link, preview.level).map(feed => (feed, link)))
      if preview.announced is some(feed) { branches.push((feed, link)) }
    }
  }

  feeds = @in_flag_order(preview, Set.of(branches.map(((feed, _)) => feed)))
  var suspects = Map.of(feeds, feed => (feed, Set<Link>()))
  for done, (feed, link) in branches {
    invariant every other: Feed {
      every exit: Link {
        (suspects.get(other) is some(links) and links.has(exit))
          == (branches[..done].has((other, exit)) and @is_suspect(preview, exit, other))
      }
    }

    if @will_carry(preview, link, feed) { suspects.get_or_insert(feed, Set()).add(link) }
  }

  suspects
}

// Those of the feeds that are flagged on an overloaded link, in the order of their flags. Rivals
// are set aside in this order, which decides which of several full cables a later refusal names. So
// it mustn't depend on the flags' levels, which a refusal may raise.
fn Fabric.in_flag_order(self, preview: Preview, feeds: Set<Feed>) -> List<Feed> {
  full = preview.plan.demands.keys().filter(link => @is_overloaded(preview.plan, link))
  full.flat_map(
    link => @flags.in_order(link, feeds).filter(feed => @will_carry(preview, link, feed))
  )
}

// The branches from these links on that a feed would only need for listeners who give way, nearest
// first. One that can't lead to a rival isn't followed, since it must lead to somebody who stays.
internal fn Fabric.spare_branches(
  self,
  preview: Preview,
  feed: Feed,
  links: Set<Link>,
  gives_way: pure fn(Device) -> Bool,
) -> Set<Link> {
  spec plan = preview.plan

  proved require @will_be_routed(plan, feed)
  proved require every link in links { @tree.has_link(link) and @will_forward(plan, link, feed) }
  proved require every listener: Device {
    every link: Link {
      if @will_serve(plan, link, feed, listener) and gives_way(listener) {
        @may_lead_to_rival(preview, link, feed)
      }
    }
  }

  claim terminates
  claim every link in result {
    @will_forward(plan, link, feed) and not @will_need(plan, link, feed, gives_way)
  }

  claim every link in links { result.has(link) or @will_need(plan, link, feed, gives_way) }
  claim every listener: Device {
    every link in links {
      if @will_serve(plan, link, feed, listener) and gives_way(listener) {
        any last in result { @tree.end(last) == listener.node }
      }
    }
  }

  var crossed = @tree.spread(
    links,
    link => (preview.announced == feed or @flags.level(link, feed) < preview.level)
      and @will_carry(preview, link, feed),
  )
  prove every listener: Device {
    every link in links {
      if @will_serve(plan, link, feed, listener) and gives_way(listener) {
        any last in crossed { @tree.end(last) == listener.node }
      }
    }
  } by {
    a_path_is_followed_to_its_end(@tree, crossed, feed.source.node, listener.node, link)
  }

  prove every link in crossed { @will_forward(plan, link, feed) }
  prove every link: Link {
    if @will_forward(plan, link, feed) and not @may_lead_to_rival(preview, link, feed) {
      @will_need(plan, link, feed, gives_way)
    }
  }

  ordered = @tree.last_first(crossed)
  var spare = Set<Link>()
  for done, link in ordered {
    invariant every other: Link {
      spare.has(other)
        == (ordered[..done].has(other) and not @will_need(plan, other, feed, gives_way))
    }

    prove ordered.has(link) and crossed.has(link)
    prove every next: Link {
      if crossed.has(next) and @tree.rank(next) > @tree.rank(link) { ordered[..done].has(next) }
    } by {
      prove ordered.has(next)
    }

    end = @tree.ends(link).to
    is_spare = if @tree.is_device(end) {
      proof a_device_needs_its_own_cable(self, plan, feed, link, gives_way)
      gives_way(Device { node: end })
    } else {
      proof a_switch_needs_what_it_passes_on(self, plan, feed, link, gives_way)
      prove every next: Link {
        if @tree.has_link(next) and @tree.start(next) == end and @will_forward(plan, next, feed) {
          spare.has(next) == not @will_need(plan, next, feed, gives_way)
        }
      } by {
        prove crossed.has(next) or not @may_lead_to_rival(preview, next, feed)
      }

      link != feed.source.uplink()
        and @tree.links_from(end)
          .all(next => spare.has(next) or not @will_carry(preview, next, feed))
    }

    prove is_spare == not @will_need(plan, link, feed, gives_way)
    if is_spare { spare.add(link) }
  }

  prove every last in crossed {
    if @tree.is_device(@tree.end(last)) and gives_way(Device { node: @tree.end(last) }) {
      spare.has(last)
    }
  } by {
    a_device_needs_its_own_cable(self, plan, feed, last, gives_way)
  }

  crossed.retain(link => spare.has(link))
  crossed
}

// Cuts a stream from those of the links that are spare.
internal fn Plan.prune(edit self, stream: Stream, links: Set<Link>, spare: Set<Link>) {
  claim @has_cut(old self, stream, link => links.has(link) and spare.has(link))

  for link in links {
    invariant @has_cut(
      old self,
      stream,
      other => links.has(other) and not _rest.has(other) and spare.has(other),
    )

    if spare.has(link) { @cut(stream, link) }
  }
}

fn Fabric.is_overloaded(self, plan: Plan, link: Link) -> Bool {
  claim result == @is_overloaded_by(plan, link)

  plan.demands.get(link) is some(extra) and not @ledger.has_room(link, extra, plan.resize)
}

fn Fabric.will_carry(self, preview: Preview, link: Link, feed: Feed) -> Bool {
  claim result == @will_forward(preview.plan, link, feed)

  preview.grafts.has((feed, link)) or (@carries(link, feed) and not preview.cuts.has((feed, link)))
}

internal spec fn Fabric.will_forward(self, plan: Plan, link: Link, feed: Feed) -> Bool {
  plan.leaves_open(link, feed, @forwards(link, feed))
}

// The feed would get all the way to the listener, by way of this link.
internal spec fn Fabric.will_serve(
  self,
  plan: Plan,
  link: Link,
  feed: Feed,
  listener: Device,
) -> Bool {
  @will_reach(plan, feed, listener) and @is_on_route(link, feed, listener)
}

internal spec fn Fabric.will_reach(self, plan: Plan, feed: Feed, listener: Device) -> Bool {
  @may_listen(listener, feed) and @will_forward(plan, listener.downlink(), feed)
}

// What `is_routed` would say.
internal spec fn Fabric.will_be_routed(self, plan: Plan, feed: Feed) -> Bool {
  @tree.is_device(feed.source.node) and every link: Link {
    @will_forward(plan, link, feed) == @will_need(plan, link, feed, _ => false)
  }
}

internal spec fn Fabric.will_need(
  self,
  plan: Plan,
  link: Link,
  feed: Feed,
  gives_way: fn(Device) -> Bool,
) -> Bool {
  link.is_uplink_of(feed.source) or any listener: Device {
    @will_serve(plan, link, feed, listener) and not gives_way(listener)
  }
}

internal spec fn Fabric.may_lead_to_rival(self, preview: Preview, link: Link, feed: Feed) -> Bool {
  @will_forward(preview.plan, link, feed)
    and (@flags.level(link, feed) < preview.level or preview.announced == feed)
}

internal spec fn Fabric.is_suspect(self, preview: Preview, link: Link, feed: Feed) -> Bool {
  @is_overloaded_by(preview.plan, link) and @may_lead_to_rival(preview, link, feed)
}
