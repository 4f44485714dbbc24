// The branches that may lead to a listener who can give way, filed by link. They say where to look
// when a cable is full, since a switch's table can't list one port's feeds without going through
// all of its others. Firm listeners need no flags, so they don't pay for any.
//
// A flag's level is no higher than that of any listener past it. It may be lower, since a listener
// who leaves doesn't go back over a route that others still use.
import ./forwarding { Feed }
import ./priorities { Level, firm }
import ./tree { Link }

// A link is only in the map while it has a flag.
internal type Flags { links: Map<Link, LinkFlags> = Map() }

// A flag keeps its position in `levels` when its level changes.
type LinkFlags { levels: Map<Feed, Level> = Map(), filed: Map<Level, Set<Feed>> = Map() }
  claim every feed: Feed {
    every level: Level {
      is_filed(@filed, level, feed) == (@levels.get(feed) == level)
    }
  }

internal fn Flags.new() -> Flags {
  claim every link: Link {
    every feed: Feed { result.level(link, feed) == firm }
  }

  Flags {}
}

internal fn Flags.is_empty(self) -> Bool { @links.is_empty() }

// A branch with no flag is firm.
internal fn Flags.level(self, link: Link, feed: Feed) -> Level {
  @links.get(link)?.levels.get(feed) else firm
}

internal fn Flags.feeds_below(self, link: Link, level: Level) -> List<Feed> {
  claim every feed: Feed { result.has(feed) == (@level(link, feed) < level) }

  var lower = List<Feed>()
  flags = @links.get(link) else return lower
  for filed, feeds in flags.filed {
    invariant every feed: Feed {
      lower.has(feed)
        == (flags.levels.get(feed) is some(done) and done < level and not _rest.has(done))
    }

    if filed < level { lower.append(feeds.keys()) }
  }

  lower
}

// Those of the feeds that have a flag on this link, in the order of their flags. It goes through
// whichever there are fewer of.
internal fn Flags.in_order(self, link: Link, feeds: Set<Feed>) -> List<Feed> {
  levels = (@links.get(link) else return []).levels
  if levels.size <= feeds.size { return levels.keys().filter(feed => feeds.has(feed)) }
  feeds.filter_map(feed => levels.position(feed)).sorted().map(at => levels.key_at(at))
}

internal fn Flags.set(edit self, link: Link, feed: Feed, level: Level) {
  claim @has_changed(old self, link, feed, level)

  @links.get_or_insert(link, LinkFlags {}).set(feed, level)
}

internal fn Flags.remove(edit self, link: Link, feed: Feed) {
  claim @has_changed(old self, link, feed, firm)

  edit flags = @links.get(link) else return
  flags.remove(feed)
  if flags.levels.is_empty() { @links.swap_remove(link) }
}

fn LinkFlags.set(edit self, feed: Feed, level: Level) {
  if @levels.put(feed, level) is some(replaced) { unfile(edit @filed, replaced, feed) }
  @filed.get_or_insert(level, Set()).add(feed)
}

fn LinkFlags.remove(edit self, feed: Feed) {
  if @levels.swap_remove(feed) is some(removed) { unfile(edit @filed, removed, feed) }
}

fn unfile(edit filed: Map<Level, Set<Feed>>, level: Level, feed: Feed) {
  edit feeds = filed[level]
  feeds.swap_remove(feed)
  if feeds.is_empty() { filed.swap_remove(level) }
}

spec fn is_filed(filed: Map<Level, Set<Feed>>, level: Level, feed: Feed) -> Bool {
  filed.get(level) is some(feeds) and feeds.has(feed)
}

spec fn Flags.has_changed(self, before: Flags, link: Link, feed: Feed, level: Level) -> Bool {
  every exit: Link {
    every other: Feed {
      @level(exit, other)
        == if exit == link and other == feed { level } else { before.level(exit, other) }
    }
  }
}
