// The branches that may lead to a listener who can give way, filed by link and then by priority.
// They say where to look when a cable is full, since a switch's table can't list one port's feeds
// without going through all of its others. Firm listeners need no flags, so they don't pay for any.
//
// A branch's level is no higher than that of any listener past it. It may be lower, since a
// listener who leaves doesn't go back over a route that others still use.
import ./forwarding { Feed }
import ./priorities { Level, Priority, firm }
import ./tree { Link }

// A link, or one of its priorities, is only in the map while it has a flag.
internal type Flags { feeds: Map<Link, Map<Priority, Set<Feed>>> = Map() }
  claim every link: Link {
    every feed: Feed {
      every first: Priority {
        every second: Priority {
          if @has(link, feed, first) and @has(link, feed, second) { first == second }
        }
      }
    }
  }

internal fn Flags.new() -> Flags {
  claim every link: Link {
    every feed: Feed { result.level(link, feed) == firm }
  }

  Flags {}
}

internal fn Flags.is_empty(self) -> Bool { @feeds.is_empty() }

// A branch with no flag is firm.
internal fn Flags.find(self, link: Link, feed: Feed) -> Level {
  claim result == @level(link, feed)

  by_priority = @feeds.get(link) else return firm
  for priority, feeds in by_priority {
    if feeds.has(feed) { return priority }
  }

  firm
}

internal fn Flags.feeds_below(self, link: Link, level: Level) -> List<Feed> {
  claim every feed: Feed { result.has(feed) == (@level(link, feed) < level) }

  var lower = List<Feed>()
  by_priority = @feeds.get(link) else return lower
  for priority, feeds in by_priority {
    invariant every feed: Feed {
      lower.has(feed) == any done: Priority {
        done < level and not _rest.has(done) and @has(link, feed, done)
      }
    }

    if priority < level { lower.append(feeds.keys()) }
  }

  lower
}

internal fn Flags.set(edit self, link: Link, feed: Feed, level: Level) {
  claim every exit: Link {
    every other: Feed {
      @level(exit, other)
        == if exit == link and other == feed { level } else { (old self).level(exit, other) }
    }
  } by {
    prove if Priority.of(@level(exit, other)) is some(now) { @has(exit, other, now) }
    prove if Priority.of((old self).level(exit, other)) is some(earlier) {
      (old self).has(exit, other, earlier)
    }
  }

  if Priority.of(@find(link, feed)) is some(present) { @remove(link, feed, present) }
  if Priority.of(level) is some(priority) { @add(link, feed, priority) }
}

fn Flags.add(edit self, link: Link, feed: Feed, priority: Priority) {
  proved require every filed: Priority { not @has(link, feed, filed) }
  claim every exit: Link {
    every other: Feed {
      every filed: Priority {
        @has(exit, other, filed)
          == ((old self).has(exit, other, filed)
            or (exit == link and other == feed and filed == priority))
      }
    }
  }

  @feeds.get_or_insert(link, Map()).get_or_insert(priority, Set()).add(feed)
}

fn Flags.remove(edit self, link: Link, feed: Feed, priority: Priority) {
  claim every exit: Link {
    every other: Feed {
      every filed: Priority {
        @has(exit, other, filed)
          == ((old self).has(exit, other, filed)
            and (exit != link or other != feed or filed != priority))
      }
    }
  }

  edit by_priority = @feeds[link]
  edit feeds = by_priority[priority]
  feeds.swap_remove(feed)
  if feeds.is_empty() { by_priority.swap_remove(priority) }
  if by_priority.is_empty() { @feeds.swap_remove(link) }
}

internal spec fn Flags.level(self, link: Link, feed: Feed) -> Int {
  opaque

  claim 1 <= result <= firm
  claim every priority: Priority { @has(link, feed, priority) == (result == priority) }

  priorities: [Priority] = [1, 2, 3, 4, 5, 6, 7]
  if priorities.first_where(priority => @has(link, feed, priority)) is some(found) {
    found
  } else {
    firm
  }
}

spec fn Flags.has(self, link: Link, feed: Feed, priority: Priority) -> Bool {
  @feeds.get(link)?.get(priority) is some(feeds) and feeds.has(feed)
}
