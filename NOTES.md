# Notes

## Open questions
- Should a network recognize every part of another network? Today a device from elsewhere passes for
  the one with its number here, so unsubscribing it cuts off that listener. Telling them apart needs
  an id for each network, which the caller would pass in or the package would draw at random.
- Should a switch hold a source to its announced rate? Today packets have no size or time, so a
  cable's capacity is only kept for sources that are honest. Policing would need both in `forward`.
- May group numbers come from someone hostile? Today they're trusted, and ones that are chosen to
  collide make `forward` hundreds of times slower. A secret seed for the hash would stop that.

## Rules that must always hold
1. Each listener gets exactly the sources that it was granted.
2. A packet crosses a cable at most once.
3. One listener leaving, or changing its mind, never interrupts another.
4. No cable is ever pushed beyond its capacity. What's reserved on it is what's forwarded over it.
5. A request for bandwidth is only refused if a cable can't carry it. The refusal names that cable,
   and changes nothing.
6. Past its source's own cable, a feed only takes up cables that lead to one of its listeners.
7. A program that imports the package can tell which of its own devices, switches, cables and feeds
   an answer is about.
8. Such a program can't make up a device, a switch or a link.

## Other rules that a user would notice
- A feed that doesn't fit on the way to a subscriber is refused. So one listener on a thin cable can
  keep a new source off the air until its subscription is narrowed.
- No subscription is granted in part. It gets every source that it asks for, or it's refused and the
  device keeps the subscription that it had.
- Every change has settled when its call returns.
- A feed takes up its source's own cable from when it's announced, even with no listeners.
- A feed that hasn't been announced goes nowhere. Nothing checks that a source keeps to its rate.
- A device never gets its own packets back.
- A new subscription may use the bandwidth that's freed by the one that it replaces.
- The order of a list of grants doesn't depend on the order in which the sources were named.
- Subscribing to `:only([])` is the same as unsubscribing.
- Withdrawing a feed that's off the air, or leaving a group that wasn't joined, does nothing.
- If several cables would be overloaded, the refusal names one. An announcement that overloads its
  source's own cable names that one. Otherwise it's the first that's found on the way from a
  listener toward a source.
- Rates and capacities must be above 0. Names are only labels, and needn't be unique.
- Switches and devices can be added at any time, but not unplugged.
- A switch or a device from another network is taken for the one that was added in the same turn
  here. If there's none, or it's of the other kind, then plugging into it, announcing from it,
  subscribing it or naming it in a subscription causes a panic.
