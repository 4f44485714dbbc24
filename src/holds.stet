// Decides which of the subscriptions that have given way can be served again, and which stay on
// hold.
part proofs/holds

import ./fabric { CableFull, totals_compare }
import ./forwarding { Feed, Subscription }
import ./priorities {
  Changes, Roster, has_no_ties, in_rank_order, is_in_rank_order, level_of, outranks,
}
import ./service { Request, Service, a_lack_of_room_carries_over, a_request_that_adds_nothing_fits }
import ./sources { asks_for }
import ./tree { Device, Link }

// `served` has those that were put back or restored, in turn.
internal data Settlement { changes: Changes, served: List<Subscription> }

// Ends every change. It puts back each rival that fits, and then restores each that was already on
// hold and fits. The rest are left on hold. None of those fitted before the change, so they aren't
// tried unless it has freed some room.
internal fn settle(
  edit service: Service,
  edit held: Set<Subscription>,
  roster: Roster,
  rivals: [Subscription],
  may_restore: Bool,
) -> Settlement {
  proved require may_restore
    or not rivals.is_empty()
    or every other in held { is_blocked(service, roster, other, _ => false) }
  proved require rivals.all_distinct(rival => rival)
  proved require has_no_ties(roster) and every rival in rivals { not held.has(rival) }
  proved require is_in_step(service, roster, other => held.has(other) or rivals.has(other))
  proved require leaves_only_their_betters(service, roster, rivals)
  claim terminates
  claim is_in_step(service, roster, other => held.has(other))
  claim keeps_all_but_holds(service, old service, roster)
  claim every other in held { is_blocked(service, roster, other, _ => false) }
  claim every other in held { (old held).has(other) or rivals.has(other) }
  claim every other: Subscription {
    result.changes.put_on_hold.has(other) == (held.has(other) and rivals.has(other))
      and result.changes.restored.has(other) == ((old held).has(other) and not held.has(other))
  }

  claim is_in_rank_order(roster, result.changes.put_on_hold)
    and is_in_rank_order(roster, result.changes.restored)
  claim every rival in result.changes.put_on_hold { is_outranked(service, roster, rival) }
  claim every other in result.served { roster.has(other) }
  claim service.has_only_added(old service, result.served)
  claim if rivals.is_empty() { result.changes.put_on_hold.is_empty() }

  if rivals.is_empty() and not may_restore {
    return Settlement { changes: Changes { put_on_hold: [], restored: [] }, served: [] }
  }

  set_aside = in_rank_order(roster, rivals)
  waiting = in_rank_order(roster, held.keys())
  line = set_aside + waiting
  held.extend(rivals)
  prove every other: Subscription { line.has(other) == held.has(other) }
  served = serve_in_turn(edit service, edit held, roster, line)
  prove every at, other in line {
    if held.has(other) { is_blocked(service, roster, other, _ => false) }
  } by {
    a_hold_carries_over(
      roster,
      other,
      service,
      later => is_in_line_from(line, at, later),
      service,
      _ => false,
    )
  }

  prove every at, rival in set_aside {
    if held.has(rival) { is_outranked(service, roster, rival) }
  } by {
    prove line[at] == rival
    prove every other: Subscription {
      if line.has(other) and not is_in_line_from(line, at, other) {
        rivals.has(other) and outranks(roster, other, rival)
      }
    }

    a_rival_is_held_by_its_betters(
      old service,
      service,
      roster,
      rivals,
      rival,
      later => is_in_line_from(line, at, later),
    )
  }

  changes = Changes {
    put_on_hold: set_aside.filter(rival => held.has(rival)),
    restored: waiting.filter(other => not held.has(other)),
  }

  Settlement { changes, served }
}

internal fn why_blocked(service: Service, roster: Roster, held: Subscription) -> CableFull {
  proved require service.fabric.tree.is_device(held.listener.node)
    and is_blocked(service, roster, held, _ => false)
  claim terminates

  service.check(:subscribe(held, roster[held].sources)) catch full { return full }

  prove false  // So a hold always has a reason.
  panic("a subscription that fits is never left on hold")
}

// Serves each subscription in the line that fits beside those before it, and takes it off hold.
// Returns those.
fn serve_in_turn(
  edit service: Service,
  edit held: Set<Subscription>,
  roster: Roster,
  line: [Subscription],
) -> List<Subscription> {
  proved require line.all_distinct(other => other) and every other in line { held.has(other) }
  proved require is_in_step(service, roster, other => held.has(other))
  claim is_in_step(service, roster, other => held.has(other))
  claim keeps_all_but_holds(service, old service, roster)
  claim every other in held { (old held).has(other) }
  claim every other: Subscription {
    result.has(other) == ((old held).has(other) and not held.has(other))
  }

  claim every at, other in line {
    if held.has(other) {
      is_blocked(service, roster, other, later => is_in_line_from(line, at, later))
    }
  }

  var served = List<Subscription>()
  for done, next in line {
    invariant every other: Subscription {
      served.has(other) == ((old held).has(other) and not held.has(other))
    }

    invariant is_in_step(service, roster, other => held.has(other))
    invariant keeps_all_but_holds(service, old service, roster)
    invariant every other in held { (old held).has(other) }
    invariant every at in done..line.size { held.has(line[at]) }
    invariant every at in 0..done {
      if held.has(line[at]) {
        is_blocked(service, roster, line[at], later => is_in_line_from(line, at, later))
      }
    }

    spec before = service
    if serve(edit service, roster, next) {
      held.swap_remove(next)
      served.push(next)
      prove every at in 0..done {
        if held.has(line[at]) {
          is_blocked(service, roster, line[at], later => is_in_line_from(line, at, later))
        }
      } by {
        a_hold_carries_over(
          roster,
          line[at],
          before,
          later => is_in_line_from(line, at, later),
          service,
          later => is_in_line_from(line, at, later),
        )
      }
    } else {
      proof a_hold_carries_over(
        roster,
        next,
        service,
        _ => false,
        service,
        later => is_in_line_from(line, done, later),
      )
    }
  }

  served
}

// Serves a subscription if it fits, and returns whether it did.
fn serve(edit service: Service, roster: Roster, subscription: Subscription) -> Bool {
  proved require roster.has(subscription)
    and service.fabric.tree.is_device(subscription.listener.node)
  claim if result {
    service.has_granted(
      old service,
      :subscribe(subscription, roster[subscription].sources),
      _ => false,
    )
  } else {
    identical(service, old service) and is_blocked(service, roster, subscription, _ => false)
  }

  _ = service.grant(:subscribe(subscription, roster[subscription].sources)) catch _ { return false }
  true
}

// The roster says that this listener wants this feed, whether it's served or not.
internal spec fn is_asked(roster: Roster, listener: Device, feed: Feed) -> Bool {
  roster.get(Subscription { listener, group: feed.group }) is some(terms)
    and feed.source != listener
    and asks_for(terms.sources, feed.source)
}

// A subscription with a priority is served nothing while it's off, and otherwise all that it asked.
internal spec fn is_in_step(
  service: Service,
  roster: Roster,
  is_off: fn(Subscription) -> Bool,
) -> Bool {
  (every other: Subscription {
    if is_off(other) { roster.has(other) }
  })
    and (every other, _ in roster { service.fabric.tree.is_device(other.listener.node) })
    and every listener: Device {
      every feed: Feed {
        subscription = Subscription { listener, group: feed.group }
        if roster.has(subscription) {
          service.wants(listener, feed.group, feed.source)
            == (not is_off(subscription) and is_asked(roster, listener, feed))
        }
      }
    }
}

// The wiring, the feeds and the firm subscriptions are as they were.
internal spec fn keeps_all_but_holds(service: Service, before: Service, roster: Roster) -> Bool {
  service.keeps_wiring_of(before)
    and (every feed: Feed { service.rate(feed) == before.rate(feed) })
    and every listener: Device {
      every feed: Feed {
        roster.has(Subscription { listener, group: feed.group })
          or service.wants(listener, feed.group, feed.source)
            == before.wants(listener, feed.group, feed.source)
      }
    }
}

// Serving it would overload a link, even with these set aside.
internal spec fn is_blocked(
  service: Service,
  roster: Roster,
  subscription: Subscription,
  is_aside: fn(Subscription) -> Bool,
) -> Bool {
  roster.get(subscription) is some(terms)
    and not service.has_room_for(:subscribe(subscription, terms.sources), is_aside)
}

// It can't fit beside just the served ones that rank above it.
internal spec fn is_outranked(
  service: Service,
  roster: Roster,
  subscription: Subscription,
) -> Bool {
  is_blocked(service, roster, subscription, other => not outranks(roster, other, subscription))
}
