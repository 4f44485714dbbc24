// The branches that may lead to a listener who can give way, filed by link. They say where to look
// when a cable is full, since a switch's table can't list one port's feeds without going through
// all of its others. Firm listeners need no flags, so they don't pay for any.
import ./forwarding { Feed }
import ./tree { Link }

// A link is only in the map while it has a flag.
internal type Flags { feeds: Map<Link, Set<Feed>> = Map() }

internal fn Flags.new() -> Flags { Flags {} }

internal fn Flags.is_empty(self) -> Bool { @feeds.is_empty() }

internal fn Flags.has(self, link: Link, feed: Feed) -> Bool {
  @feeds.get(link) is some(feeds) and feeds.has(feed)
}

internal fn Flags.feeds_on(self, link: Link) -> List<Feed> {
  feeds = @feeds.get(link) else return []
  feeds.keys()
}

internal fn Flags.add(edit self, link: Link, feed: Feed) {
  @feeds.get_or_insert(link, Set()).add(feed)
}

internal fn Flags.remove(edit self, link: Link, feed: Feed) {
  edit feeds = @feeds.get(link) else return
  feeds.swap_remove(feed)
  if feeds.is_empty() { @feeds.swap_remove(link) }
}
