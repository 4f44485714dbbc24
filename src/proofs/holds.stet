// Why those on hold don't fit, and why they wouldn't beside just those that rank above them.
part of holds

// How much of a link a feed would take up if every rival were put back.
spec fn use_with(
  service: Service,
  roster: Roster,
  rivals: [Subscription],
  link: Link,
  feed: Feed,
) -> Int {
  is_needed = link.is_uplink_of(feed.source) or any listener: Device {
    service.fabric.is_on_route(link, feed, listener)
      and (service.wants(listener, feed.group, feed.source)
        or (rivals.has(Subscription { listener, group: feed.group })
          and is_asked(roster, listener, feed)))
  }

  if is_needed { service.rate(feed) } else { 0 }
}

// Each link either has room for all of the rivals, or is only used by those that outrank them all.
internal spec fn leaves_only_their_betters(
  service: Service,
  roster: Roster,
  rivals: [Subscription],
) -> Bool {
  opaque

  claim if rivals.is_empty() { result }

  every link: Link {
    service.feeds.keys().sum(feed => use_with(service, roster, rivals, link, feed))
        <= service.fabric.ledger.capacity(link)
      or every rival in rivals {
        every listener: Device {
          every feed: Feed {
            if service.gets(listener, feed) and service.fabric.is_on_route(link, feed, listener) {
              outranks(roster, Subscription { listener, group: feed.group }, rival)
            }
          }
        }
      }
  }
}

internal proof fn rivals_leave_only_their_betters(
  before: Service,
  after: Service,
  roster: Roster,
  request: Request,
  rivals: [Subscription],
  earlier: Roster,
  level: Int,
) {
  require rivals.is_empty() or before.are_rivals(rivals, request, earlier, level)
  require after.has_granted(before, request, other => rivals.has(other))
  require every listener: Device {
    every feed: Feed {
      if rivals.has(Subscription { listener, group: feed.group })
          and is_asked(roster, listener, feed) {
        before.would_want(request, listener, feed)
      }
    }
  }

  require every rival in rivals {
    every listener: Device {
      every feed: Feed {
        other = Subscription { listener, group: feed.group }
        if after.gets(listener, feed)
            and (request.is_for(other) or level_of(earlier, other) >= level) {
          outranks(roster, other, rival)
        }
      }
    }
  }

  claim leaves_only_their_betters(after, roster, rivals)

  prove every link: Link {
    after.feeds.keys().sum(feed => use_with(after, roster, rivals, link, feed))
      <= before.load_after(request, link, _ => false)
  } by {
    totals_compare(
      after.feeds,
      feed => use_with(after, roster, rivals, link, feed),
      before.feeds_after(request),
      feed => before.would_use(request, link, feed, _ => false),
    )
  }
}

// `before` is from when the rivals were all set aside. `is_later` has those that were tried after
// this one, so any other that has been put back since outranks it.
proof fn a_rival_is_held_by_its_betters(
  before: Service,
  after: Service,
  roster: Roster,
  rivals: [Subscription],
  rival: Subscription,
  is_later: fn(Subscription) -> Bool,
) {
  require leaves_only_their_betters(before, roster, rivals),
    rivals.has(rival),
    is_blocked(after, roster, rival, is_later)
  require keeps_all_but_holds(after, before, roster)
  require every listener: Device {
    every feed: Feed {
      other = Subscription { listener, group: feed.group }
      if after.wants(listener, feed.group, feed.source) and not is_later(other) {
        before.wants(listener, feed.group, feed.source)
          or (rivals.has(other)
            and is_asked(roster, listener, feed)
            and outranks(roster, other, rival))
      }
    }
  }

  claim is_outranked(after, roster, rival)

  request = Request.subscribe(rival, roster[rival].sources)
  prove every link: Link {
    if after.load_after(request, link, is_later) > after.fabric.ledger.capacity(link) {
      after.load_after(request, link, other => not outranks(roster, other, rival))
        > after.fabric.ledger.capacity(link)
    }
  } by {
    totals_compare(
      after.feeds,
      feed => after.would_use(request, link, feed, is_later),
      before.feeds,
      feed => use_with(before, roster, rivals, link, feed),
    )
    totals_compare(
      after.feeds,
      feed => after.would_use(request, link, feed, is_later),
      after.feeds,
      feed => after.would_use(request, link, feed, other => not outranks(roster, other, rival)),
    )
  }
}

// One that was blocked still is, if all who were in its way still are.
proof fn a_hold_carries_over(
  roster: Roster,
  held: Subscription,
  before: Service,
  was_aside: fn(Subscription) -> Bool,
  after: Service,
  is_aside: fn(Subscription) -> Bool,
) {
  require is_blocked(before, roster, held, was_aside),
    before.fabric.tree.is_device(held.listener.node)
  require after.keeps_wiring_of(before), every feed: Feed { after.rate(feed) == before.rate(feed) }
  require every listener: Device {
    every feed: Feed {
      other = Subscription { listener, group: feed.group }
      if before.wants(listener, feed.group, feed.source) and not was_aside(other) {
        after.wants(listener, feed.group, feed.source) and not is_aside(other)
      }
    }
  }

  claim is_blocked(after, roster, held, is_aside)

  a_lack_of_room_carries_over(
    :subscribe(held, roster[held].sources),
    before,
    was_aside,
    after,
    is_aside,
  )
}

internal proof fn holds_stay(
  before: Service,
  earlier: Roster,
  after: Service,
  roster: Roster,
  held: Set<Subscription>,
) {
  require held.is_empty() or after.has_no_more_room_than(before)
  require every other in held {
    before.fabric.tree.is_device(other.listener.node)
      and is_blocked(before, earlier, other, _ => false)
      and identical(roster.get(other), earlier.get(other))
  }

  claim every other in held { is_blocked(after, roster, other, _ => false) } by {
    a_lack_of_room_carries_over(
      :subscribe(other, roster[other].sources),
      before,
      _ => false,
      after,
      _ => false,
    )
  }
}

internal proof fn a_new_cable_frees_nobody(
  before: Service,
  after: Service,
  roster: Roster,
  held: Set<Subscription>,
) {
  require after.has_grown_from(before), is_in_step(before, roster, other => held.has(other))
  require every other in held { is_blocked(before, roster, other, _ => false) }
  claim is_in_step(after, roster, other => held.has(other))
  claim every other in held { is_blocked(after, roster, other, _ => false) } by {
    a_lack_of_room_carries_over(
      :subscribe(other, roster[other].sources),
      before,
      _ => false,
      after,
      _ => false,
    )
  }
}

internal proof fn a_hold_asks_for_something(service: Service, roster: Roster, held: Subscription) {
  require is_blocked(service, roster, held, _ => false)
  claim any source: Device {
    is_asked(roster, held.listener, Feed { source, group: held.group })
  }

  a_request_that_adds_nothing_fits(service, :subscribe(held, roster[held].sources), _ => false)
}

spec fn is_in_line_from(line: [Subscription], start: Int, subscription: Subscription) -> Bool {
  any at, other in line { at >= start and other == subscription }
}
