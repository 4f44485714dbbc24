// The branches that may lead to a listener who can give way, filed by link. They say where to look
// when a cable is full, since a switch's table can't list one port's feeds without going through
// all of its others. Firm listeners need no flags, so they don't pay for any.
import ./forwarding { Feed }
import ./tree { Link }

// A link is only in the map while it has a flag.
internal type Flags { feeds: Map<Link, Set<Feed>> = Map() }

internal fn Flags.new() -> Flags {
  claim every link: Link {
    every feed: Feed { not result.has(link, feed) }
  }

  Flags {}
}

internal fn Flags.is_empty(self) -> Bool { @feeds.is_empty() }

internal fn Flags.has(self, link: Link, feed: Feed) -> Bool {
  @feeds.get(link) is some(feeds) and feeds.has(feed)
}

internal fn Flags.feeds_on(self, link: Link) -> List<Feed> {
  claim every feed: Feed { result.has(feed) == @has(link, feed) }

  feeds = @feeds.get(link) else return []
  feeds.keys()
}

internal fn Flags.add(edit self, link: Link, feed: Feed) {
  claim every exit: Link {
    every other: Feed {
      @has(exit, other) == ((old self).has(exit, other) or (exit == link and other == feed))
    }
  }

  @feeds.get_or_insert(link, Set()).add(feed)
}

internal fn Flags.remove(edit self, link: Link, feed: Feed) {
  claim every exit: Link {
    every other: Feed {
      @has(exit, other) == ((old self).has(exit, other) and (exit != link or other != feed))
    }
  }

  edit feeds = @feeds.get(link) else return
  feeds.swap_remove(feed)
  if feeds.is_empty() { @feeds.swap_remove(link) }
}
