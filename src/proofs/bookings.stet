// Why a plan's demands match the change in what its feeds take up.
part of fabric

spec fn booked_on(bookings: [Booking], link: Link) -> Int {
  bookings.sum(booking => if booking.link == link { booking.extra } else { 0 })
}

spec fn booked_for(bookings: [Booking], link: Link, feed: Feed) -> Int {
  opaque

  bookings.sum(booking => if booking.link == link and booking.feed == feed {
    booking.extra
  } else {
    0
  })
}

// If each feed's use of a link changes by its share, their total changes by the plan's demand.
internal proof fn shares_add_up(
  plan: Plan,
  link: Link,
  before: [Feed],
  used_before: fn(Feed) -> Int,
  after: [Feed],
  used_after: fn(Feed) -> Int,
) {
  require lists_each_user(before, used_before), lists_each_user(after, used_after)
  require every feed: Feed {
    used_after(feed) == used_before(feed) + plan.share(link, feed)
  }

  claim after.sum(used_after) == before.sum(used_before) + plan.demand(link)

  feeds = SpecSet.of(before + after + plan.bookings.map(booking => booking.feed)).keys()
  idle_feeds_add_nothing(before, feeds, used_before)
  idle_feeds_add_nothing(after, feeds, used_after)
  bookings_add_up_by_feed(plan.bookings, link, feeds)
}

// A total can't fall if no feed's part in it does, whichever feeds it's taken over.
internal proof fn totals_compare(
  fewer: SpecSet<Feed>,
  less: fn(Feed) -> Int,
  more: SpecSet<Feed>,
  greater: fn(Feed) -> Int,
) {
  require every feed: Feed { less(feed) <= greater(feed) }
  require every feed: Feed { less(feed) == 0 or fewer.has(feed) }
  require every feed: Feed { greater(feed) == 0 or more.has(feed) }
  claim fewer.keys().sum(less) <= more.keys().sum(greater)

  feeds = SpecSet.of(fewer.keys() + more.keys()).keys()
  idle_feeds_add_nothing(fewer.keys(), feeds, less)
  idle_feeds_add_nothing(more.keys(), feeds, greater)
}

spec fn lists_each_user(feeds: [Feed], used: fn(Feed) -> Int) -> Bool {
  feeds.all_distinct(feed => feed) and every feed: Feed { used(feed) == 0 or feeds.has(feed) }
}

proof fn idle_feeds_add_nothing(some_feeds: [Feed], feeds: [Feed], used: fn(Feed) -> Int) {
  require some_feeds.all_distinct(feed => feed), feeds.all_distinct(feed => feed)
  require every feed in some_feeds { feeds.has(feed) }
  require every feed in feeds { used(feed) == 0 or some_feeds.has(feed) }
  decreases some_feeds.size
  claim some_feeds.sum(used) == feeds.sum(used)

  if some_feeds.last() is some(last) and feeds.find(last) is some(at) {
    idle_feeds_add_nothing(some_feeds[..some_feeds.size - 1], feeds.without(at), used)
  }
}

proof fn bookings_add_up_by_feed(bookings: [Booking], link: Link, feeds: [Feed]) {
  require feeds.all_distinct(feed => feed), every booking in bookings { feeds.has(booking.feed) }
  decreases bookings.size
  claim booked_on(bookings, link) == feeds.sum(feed => booked_for(bookings, link, feed))

  if bookings.last() is some(last) and feeds.find(last.feed) is some(at) {
    earlier = bookings[..bookings.size - 1]
    bookings_add_up_by_feed(earlier, link, feeds)
    sum_differs_at(
      feeds,
      at,
      feed => booked_for(bookings, link, feed),
      feed => booked_for(earlier, link, feed),
    )
  }
}
