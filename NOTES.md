# Notes

## Rules that must always hold
1. Each listener gets exactly the sources that it was granted. A subscription on hold is granted
   nothing, reserves nothing and blocks no request.
2. A packet crosses a cable at most once. Past its source's own cable, a feed only takes up cables
   that lead to one of its listeners.
3. No cable is ever pushed beyond its capacity. What's reserved on it is what's forwarded over it.
4. A cable's capacity changes only when the caller asks to change that cable, and no call moves a cable.
5. Subscribing never interrupts another subscription of equal or higher priority, and nothing
   interrupts a firm one. Leaving, withdrawing, lowering a rate, asking for less than is granted, and
   raising a capacity or giving the same one again put nobody on hold.
6. A subscription goes on hold only if it can't fit beside the served ones that rank above it, and
   none stays on hold that would fit.
7. A request for bandwidth, or a new capacity, is only refused if a cable would be overloaded even with
   every lower priority set aside, and the refusal names that cable. If it was for a capacity, then
   asking at once for what it gave as needed succeeds, and anything less is refused.
8. Neither a refusal nor a repeat of a served subscription changes any answer, then or later. Any
   repeat keeps its age.
9. A program that imports the package can tell which of its own devices, switches, cables and feeds
   an answer is about, and can't make up a device, a switch or a link.
10. Forwarding is one lookup. Any other call's work may grow with the subscriptions that share a full
    cable with it, and with those on hold if it frees room, but not with the rest of the network.
    Where no served subscription of lower priority uses the full cable, the time to refuse doesn't even
    grow with that cable's subscriptions, past or present, or with their routes. That's on average over
    many calls, and growth by a logarithm is fine. A lower priority that comes and goes between
    refusals may cost its route each time.

## Other rules that a user would notice
- A new subscription may use the bandwidth that's freed by the one that it replaces.
- A subscription on hold that subscribes again to fewer sources makes an ordinary request, which may
  put lower priorities on hold.
- Subscribing to `:only([])` is the same as unsubscribing, whatever the priority, unless it's a repeat.
  It repeats a subscription to only the device itself at the same priority, which stays served.
- Withdrawing a feed that's off the air, or leaving a group that wasn't joined, does nothing.
- The order of a list of grants doesn't depend on the order in which the sources were named.
- When a refusal names the first full cable on the way from a listener toward a source, only the
  listeners that weren't set aside count. The reason for a hold is chosen in the same way, with nobody
  set aside.
- Switches and devices can be added at any time, but not unplugged.
