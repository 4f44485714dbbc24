// Looks at where feeds would go under a plan that doesn't fit, and so can't be applied.
part of fabric

// A plan, with its grafts and cuts in a form that's quick to test.
internal type Preview {
  pub readonly plan: Plan,
  grafts: Set<(Feed, Link)>,
  cuts: Set<(Feed, Link)>,
}
  claim every feed: Feed {
    every link: Link {
      @grafts.has((feed, link)) == @plan.grafts.has((feed, link))
        and @cuts.has((feed, link)) == @plan.cuts.has((feed, link))
    }
  }

internal fn Preview.new(take plan: Plan) -> Preview {
  claim identical(result.plan, plan)

  Preview { grafts: Set.of(plan.grafts), cuts: Set.of(plan.cuts), plan }
}

// The flagged or grafted feeds that would be on overloaded links, each with those links.
internal fn Fabric.suspects(self, preview: Preview) -> Map<Feed, Set<Link>> {
  claim every feed: Feed {
    every link: Link {
      (result.get(feed) is some(links) and links.has(link)) == @is_suspect(preview.plan, link, feed)
    }
  }

  touched = preview.plan.demands.keys()
  var flagged = List<(Feed, Link)>()
  for done, link in touched {
    invariant every feed: Feed {
      every other: Link {
        flagged.has((feed, other))
          == (touched[..done].has(other)
            and @is_overloaded_by(preview.plan, other)
            and @flags.has(other, feed))
      }
    }

    if @is_overloaded(preview.plan, link) {
      flagged.extend(@flags.feeds_on(link).map(feed => (feed, link)))
    }
  }

  branches = flagged + preview.plan.grafts
  var suspects = Map<Feed, Set<Link>>()
  for done, (feed, link) in branches {
    invariant every other: Feed {
      every exit: Link {
        (suspects.get(other) is some(links) and links.has(exit))
          == (branches[..done].has((other, exit)) and @is_suspect(preview.plan, exit, other))
      }
    }

    if @is_overloaded(preview.plan, link) and @would_carry(preview, link, feed) {
      suspects.get_or_insert(feed, Set()).add(link)
    }
  }

  suspects
}

// The listeners that a feed would reach by way of any of these links.
internal fn Fabric.listeners_past(
  self,
  preview: Preview,
  feed: Feed,
  links: Set<Link>,
) -> List<Device> {
  proved require every link in links {
    @tree.has_link(link) and @will_forward(preview.plan, link, feed)
  }

  claim every listener in result {
    @tree.is_device(listener.node) and @will_forward(preview.plan, listener.downlink(), feed)
  } by {
    a_device_has_one_cable(@tree, listener.node)
  }

  claim every listener: Device {
    every link in links {
      if @will_reach(preview.plan, feed, listener) and @is_on_route(link, feed, listener) {
        result.has(listener)
      }
    }
  }

  crossed = @tree.spread(links, link => @would_carry(preview, link, feed))
  prove every listener: Device {
    every link in links {
      if @will_reach(preview.plan, feed, listener) and @is_on_route(link, feed, listener) {
        any last in crossed { @tree.end(last) == listener.node }
      }
    }
  } by {
    a_path_is_followed_to_its_end(@tree, crossed, feed.source.node, listener.node, link)
  }

  ends = crossed.keys().map(link => Device { node: @tree.ends(link).to })
  prove every link in crossed { ends.has(Device { node: @tree.end(link) }) }
  ends.filter(end => @tree.is_device(end.node))
}

// Plans to cut a stream from those of the links that these listeners don't need.
internal fn Fabric.plan_prune(
  self,
  edit plan: Plan,
  stream: Stream,
  links: Set<Link>,
  listeners: [Device],
) {
  proved require @has_source_of(stream)
  proved require every listener in listeners { @may_listen(listener, stream.feed) }
  claim plan.has_cut(
    old plan,
    stream,
    link => links.has(link) and not @serves_any(link, stream.feed, listeners),
  )

  kept = @branches(stream, listeners)
  for link in links {
    invariant plan.has_cut(
      old plan,
      stream,
      other => links.has(other) and not _rest.has(other) and not kept.has(other),
    )

    if not kept.has(link) { plan.cut(stream, link) }
  }
}

fn Fabric.is_overloaded(self, plan: Plan, link: Link) -> Bool {
  claim result == @is_overloaded_by(plan, link)

  plan.demands.get(link) is some(extra) and not @ledger.has_room(link, extra, plan.resize)
}

fn Fabric.would_carry(self, preview: Preview, link: Link, feed: Feed) -> Bool {
  claim result == @will_forward(preview.plan, link, feed)

  preview.grafts.has((feed, link)) or (@carries(link, feed) and not preview.cuts.has((feed, link)))
}

internal spec fn Fabric.will_forward(self, plan: Plan, link: Link, feed: Feed) -> Bool {
  plan.leaves_open(link, feed, @forwards(link, feed))
}

internal spec fn Fabric.will_reach(self, plan: Plan, feed: Feed, listener: Device) -> Bool {
  @tree.is_device(listener.node) and every link: Link {
    if @is_on_route(link, feed, listener) { @will_forward(plan, link, feed) }
  }
}

internal spec fn Fabric.is_suspect(self, plan: Plan, link: Link, feed: Feed) -> Bool {
  @is_overloaded_by(plan, link)
    and @will_forward(plan, link, feed)
    and (@flags.has(link, feed) or plan.grafts.has((feed, link)))
}
