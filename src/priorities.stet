// How important a subscription is, and where it stands.
import ./sources { Sources }

// 7 is the highest. A subscription that has none is firm, which counts as higher still.
pub type Priority = Int where 1 <= it <= 7

pub type Standing = absent | served(Priority?)

// What a subscription with a priority asked for.
internal data Terms { sources: Sources, priority: Priority }
