# Notes

## Open questions
- If a device has subscribed to only itself, is `:only([])` at the same priority a repeat, or does it
  unsubscribe? Today it's a repeat, since naming the device itself makes no difference, so `standing`
  still says that it's served. It gets nothing either way.
- Is rule 15's average meant to cover a lower priority that comes and goes between every two refusals?
  Today each of those refusals retraces the route that the subscription has just marked, past the full
  cable: 0.3 ms for 200 switches, and 10 ms for 20,000. Unmarking it on leaving would only move that
  cost, and would add it to calls that take a microsecond when nothing is refused.

## Rules that must always hold
1. Each listener gets exactly the sources that it was granted.
2. A packet crosses a cable at most once.
3. Subscribing never interrupts another subscription of equal or higher priority, and nothing
   interrupts a firm one. Leaving, withdrawing, lowering a rate, asking for less than is granted, and
   raising a capacity or giving the same one again put nobody on hold.
4. No cable is ever pushed beyond its capacity. What's reserved on it is what's forwarded over it.
5. A request for bandwidth, or a new capacity, is only refused if a cable would be overloaded even with
   every lower priority set aside. The refusal names that cable, and changes nothing.
6. Past its source's own cable, a feed only takes up cables that lead to one of its listeners.
7. A program that imports the package can tell which of its own devices, switches, cables and feeds
   an answer is about.
8. Such a program can't make up a device, a switch or a link.
9. A subscription goes on hold only if it can't fit beside the served ones that rank above it, and
   none stays on hold that would fit.
10. A subscription on hold is granted nothing, receives nothing, reserves nothing and blocks no request.
11. A call's work may grow with the subscriptions that share a full cable with it, and with those on
    hold if it frees room, but not with the rest of the network. Forwarding is one lookup.
12. A cable's capacity changes only when the caller asks to change that cable, and no call moves a cable.
13. Repeating a served subscription changes no answer, then or later. Any repeat keeps its age.
14. Asking at once for the capacity that a refused change of capacity gave as needed succeeds, and
    anything less is refused.
15. Where no served subscription of lower priority uses a cable that a request overloads, the time to
    refuse it doesn't grow with that cable's subscriptions, past or present, or with their routes.
    That's on average over many calls, and growth by a logarithm is fine.

## Other rules that a user would notice
- A feed that doesn't fit on the way to a firm subscriber is refused. So one firm listener on a thin
  cable can keep a new source off the air until its subscription is narrowed or given a priority.
- No subscription is granted in part. It gets every source that it asks for, or it's refused and the
  device keeps the subscription that it had, with its priority and age, whether served or on hold.
- Those set aside by a request are put back before any that were already on hold are tried, whatever
  their ranks.
- A subscription on hold that subscribes again to fewer sources makes an ordinary request, which may
  put lower priorities on hold.
- Subscribing again without a priority makes the subscription firm.
- Every change has settled when its call returns.
- A feed takes up its source's own cable from when it's announced, even with no listeners.
- A feed that hasn't been announced goes nowhere.
- A device never gets its own packets back.
- A new subscription may use the bandwidth that's freed by the one that it replaces.
- The order of a list of grants doesn't depend on the order in which the sources were named.
- Subscribing to `:only([])` is the same as unsubscribing, whatever the priority, unless it's a repeat.
- Withdrawing a feed that's off the air, or leaving a group that wasn't joined, does nothing.
- If several cables would be overloaded, the refusal names one. An announcement that overloads its
  source's own cable names that one. Otherwise it's the first that's found on the way from a
  listener toward a source, among the listeners that weren't set aside. The reason for a hold is
  chosen in the same way, with nobody set aside.
- Rates and capacities must be above 0. Names are only labels, and needn't be unique.
- Switches and devices can be added at any time, but not unplugged.
- A switch or a device from another network is taken for the one that was added in the same turn
  here. If there's none, or it's of the other kind, then plugging into it, announcing from it,
  subscribing it or naming it in a subscription causes a panic. So does changing the capacity of a
  link whose number isn't in use here.
