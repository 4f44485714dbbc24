// What the flags have to say, and how each stage of their life may change them.
part of flags

// A search that follows the flags finds every subscription that's served.
internal spec fn Flags.cover(self, service: Service, roster: Roster) -> Bool {
  @cover_all_but(service, roster, (_, _) => false)
}

internal spec fn Flags.cover_all_but(
  self,
  service: Service,
  roster: Roster,
  is_left_out: fn(Device, Feed) -> Bool,
) -> Bool {
  @are_rooted(service.fabric) and every listener: Device {
    every feed: Feed {
      if service.gets(listener, feed) and not is_left_out(listener, feed) {
        @lead_to(listener, feed, roster)
      }
    }
  }
}

// The listener's own cable is flagged low enough. If the flags are rooted, so is its whole route.
internal spec fn Flags.lead_to(self, listener: Device, feed: Feed, roster: Roster) -> Bool {
  listener.node == root.node
    or @level(listener.downlink(), feed)
      <= level_of(roster, Subscription { listener, group: feed.group })
}

// A flag below `firm` is on a branch, which is flagged at least as low all the way to its source.
internal spec fn Flags.are_rooted(self, fabric: Fabric) -> Bool {
  opaque

  every feed: Feed {
    every link: Link {
      if @level(link, feed) < firm {
        fabric.forwards(link, feed) and every above: Link {
          if fabric.tree.is_on_path(above, feed.source.node, fabric.tree.end(link)) {
            @level(above, feed) <= @level(link, feed)
          }
        }
      }
    }
  }
}

internal spec fn Flags.are_no_higher_than(self, before: Flags) -> Bool {
  every link: Link {
    every feed: Feed { @level(link, feed) <= before.level(link, feed) }
  }
}

// The feeds that have a flag on a link, at any level, in the order of their flags.
internal spec fn Flags.order(self, link: Link) -> [Feed] {
  opaque

  claim every feed: Feed { result.has(feed) or @level(link, feed) == firm }

  if @links.get(link) is some(flags) { flags.levels.keys() } else { [] }
}

// They have the same flags in the same order, though their levels may differ.
internal spec fn Flags.have_order_of(self, other: Flags) -> Bool {
  every link: Link { @order(link) == other.order(link) }
}

// Some levels may have risen, but no flag has come, gone or moved, and none hides anybody.
internal spec fn Flags.are_refreshed_from(
  self,
  before: Flags,
  service: Service,
  roster: Roster,
) -> Bool {
  @cover(service, roster) and @have_order_of(before) and before.are_no_higher_than(self)
}

// A search at this level either won't follow the flag, or will find somebody.
internal spec fn Flags.is_fresh(
  self,
  link: Link,
  feed: Feed,
  service: Service,
  roster: Roster,
  level: Int,
) -> Bool {
  @level(link, feed) >= level or leads_below(link, feed, service, roster, level)
}

internal spec fn leads_below(
  link: Link,
  feed: Feed,
  service: Service,
  roster: Roster,
  level: Int,
) -> Bool {
  any listener: Device {
    service.gets(listener, feed)
      and service.fabric.is_on_route(link, feed, listener)
      and level_of(roster, Subscription { listener, group: feed.group }) < level
  }
}

internal spec fn serves_a_priority(link: Link, service: Service, roster: Roster) -> Bool {
  opaque

  any feed: Feed { leads_below(link, feed, service, roster, firm) }
}

// The chosen links each have a flag for the feed, which comes last if it's new.
internal spec fn Flags.have_gained(
  self,
  before: Flags,
  feed: Feed,
  is_chosen: fn(Link) -> Bool,
) -> Bool {
  every link: Link {
    earlier = before.order(link)
    @order(link)
      == if is_chosen(link) and not earlier.has(feed) { earlier + [feed] } else { earlier }
  }
}

internal spec fn Flags.have_lost(
  self,
  before: Flags,
  fabric: Fabric,
  cuts: [(Feed, Link)],
) -> Bool {
  every link: Link {
    every feed: Feed {
      is_cut = cuts.has((feed, link)) and not fabric.forwards(link, feed)
      @level(link, feed) == if is_cut { firm } else { before.level(link, feed) }
    }
  }
}

spec fn Flags.have_fallen(
  self,
  before: Flags,
  feed: Feed,
  level: Int,
  is_chosen: fn(Link) -> Bool,
) -> Bool {
  every link: Link {
    every other: Feed {
      earlier = before.level(link, other)
      @level(link, other)
        == if other == feed and is_chosen(link) { min(earlier, level) } else { earlier }
    }
  }
}

spec fn is_filed(filed: Map<Level, Set<Feed>>, level: Level, feed: Feed) -> Bool {
  filed.get(level) is some(feeds) and feeds.has(feed)
}

spec fn Flags.has_changed(self, before: Flags, link: Link, feed: Feed, level: Level) -> Bool {
  every exit: Link {
    every other: Feed {
      @level(exit, other)
        == if exit == link and other == feed { level } else { before.level(exit, other) }
    }
  }
}
