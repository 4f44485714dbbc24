// How important a subscription is, and where it stands.
import ./forwarding { Subscription }
import ./sources { Sources }

// 7 is the highest. A subscription that has none is firm, which counts as higher still.
pub type Priority = Int where 1 <= it <= 7

internal const firm = 8

// A priority, or `firm`. A request has one too, and every subscription below it gives way.
internal type Level = Int where 1 <= it <= firm

pub type Standing = absent | served(Priority?) | on_hold(Priority)

// What a call did to other subscriptions than its own. Each list is in rank order.
pub data Changes { put_on_hold: List<Subscription>, restored: List<Subscription> }

// What a subscription with a priority asked for. A later one has a higher `turn`.
internal data Terms { sources: Sources, priority: Priority, turn: Int }

// A firm subscription has no terms, since it never has to be ranked or asked for again.
internal type Roster = Map<Subscription, Terms>

// Whether a subscription gives way to a request of this level.
internal fn is_below(roster: Roster, subscription: Subscription, level: Level) -> Bool {
  claim result == (level_of(roster, subscription) < level)

  roster.get(subscription) is some(terms) and terms.priority < level
}

// The highest priority comes first, and then the oldest.
internal fn in_rank_order(roster: Roster, subscriptions: [Subscription]) -> List<Subscription> {
  proved require every subscription in subscriptions { roster.has(subscription) }
  proved require has_no_ties(roster) and subscriptions.all_distinct(subscription => subscription)
  claim every subscription: Subscription {
    result.has(subscription) == subscriptions.has(subscription)
  }

  claim is_in_rank_order(roster, result)

  subscriptions.sorted_by(subscription => {
    terms = roster[subscription]
    (-terms.priority, terms.turn)
  })
}

internal spec fn level_of(roster: Roster, subscription: Subscription) -> Int {
  if roster.get(subscription) is some(terms) { terms.priority } else { firm }
}

internal spec fn outranks(roster: Roster, first: Subscription, second: Subscription) -> Bool {
  level_of(roster, first) > level_of(roster, second)
    or (roster.get(first) is some(older)
      and roster.get(second) is some(newer)
      and older.priority == newer.priority
      and older.turn < newer.turn)
}

internal spec fn is_in_rank_order(roster: Roster, subscriptions: [Subscription]) -> Bool {
  every i, first in subscriptions {
    every j, second in subscriptions {
      if i < j { outranks(roster, first, second) }
    }
  }
}

internal spec fn has_no_ties(roster: Roster) -> Bool {
  every first, a in roster {
    every second, b in roster { first == second or a.turn != b.turn }
  }
}
