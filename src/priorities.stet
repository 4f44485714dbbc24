// How important a subscription is, and where it stands.
import ./forwarding { Subscription }
import ./sources { Sources }

// 7 is the highest. A subscription that has none is firm, which counts as higher still.
pub type Priority = Int where 1 <= it <= 7

pub type Standing = absent | served(Priority?) | on_hold(Priority)

// What a call did to other subscriptions than its own. Each list is in rank order.
pub data Changes { put_on_hold: List<Subscription>, restored: List<Subscription> }

// What a subscription with a priority asked for. A later one has a higher `turn`.
internal data Terms { sources: Sources, priority: Priority, turn: Int }

// A firm subscription has no terms, since it never has to be ranked or asked for again.
internal type Roster = Map<Subscription, Terms>

// Whether a subscription gives way to a request of this priority, which is none if that's firm.
internal fn is_below(roster: Roster, subscription: Subscription, priority: Priority?) -> Bool {
  terms = roster.get(subscription) else return false
  terms.priority < (priority else return true)
}

// The highest priority comes first, and then the oldest.
internal fn in_rank_order(roster: Roster, subscriptions: Set<Subscription>) -> List<Subscription> {
  subscriptions.keys().sorted_by(subscription => {
    terms = roster[subscription]
    (-terms.priority, terms.turn)
  })
}
