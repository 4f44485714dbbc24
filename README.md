# stagecast

Multicast for lighting, sound and picture feeds, over a simulated tree of switches. Devices
subscribe to groups, and may name the sources that they want or don't want. A feed only goes down
the branches that lead to its listeners, and has bandwidth reserved along them. A request that would
overload a cable puts less important subscriptions on hold, and they come back when there's room. If
that isn't enough, it's refused, and the refusal names the cable.

## Using it
Add it to your project with `stet add PATH/TO/THIS/FOLDER stage/stagecast`.

```stet
import stage/stagecast { Feed, Group, Network }

fn main() {
  var net = Network("stage")
  booth = net.add_switch("booth", net.root(), 1_000_000_000)  // Rates are in bits per second.
  camera = net.add_device("camera", net.root(), 1_000_000_000)
  monitor = net.add_device("monitor", booth, 1_000_000_000)
  desk = net.add_device("lighting desk", booth, 100_000_000)

  picture = Group(1)
  feed = Feed { source: camera, group: picture }
  net.announce(feed, 600_000_000)
  net.subscribe(monitor, picture, :only([camera]))
  net.subscribe(desk, picture) catch full { Console.print("{full}") }

  for port in net.forward(booth, feed) { Console.print("the booth forwards on port {port}") }
}
```
```text
the cable from booth to lighting desk is full: it carries 0 bit/s of 100 Mbit/s, and would need 600 Mbit/s
the booth forwards on port 1
```

demo/main.stet is a longer rehearsal. Build and run it with
`stet build demo/main.stet -o tmp/demo && tmp/demo`.

| A Network's method | What it does |
|-|-|
| `add_switch(name, parent, capacity)`, `add_device(…)` | Plugs into the parent's next port, by a cable with that capacity in each direction. Fails with `NoFreePort` if all 64 are in use. Below the root, port 0 is the uplink. |
| `announce(feed, rate)` | Puts a feed on the air, or changes its rate. Fails with `CableFull` unless it fits on its source's cable and on the way to every firm subscription that wants it. |
| `withdraw(feed)` | Takes a feed off the air. Its listeners stay subscribed. |
| `subscribe(device, group, sources, priority)` | Replaces the device's subscription to the group, or fails with `CableFull` and keeps the old one. `sources` is `:all` (the default), `:only([…])` or `:all_but([…])`, and covers feeds that are announced later too. With no `priority`, it's firm. |
| `unsubscribe(device, group)` | Ends a subscription, whether it's served or on hold, and prunes the branches that nobody else needs. |
| `set_capacity(link, capacity)` | Gives the link's cable a new capacity, in both directions. Fails with `CableFull`, and changes nothing, if that's too small for the firm subscriptions or for a source's own feeds. |
| `announce_and_report`, `withdraw_and_report`, `subscribe_and_report`, `unsubscribe_and_report`, `set_capacity_and_report` | Do the same, and return `Changes`: the other subscriptions that the call `put_on_hold` and those that it `restored`, each in rank order. |
| `standing(device, group)` | Returns `:absent`, `:served(priority)` or `:on_hold(priority)`. A firm subscription's priority is `none`. |
| `on_hold()` | Lists the subscriptions that are on hold, in rank order. Each has a `listener` and a `group`. |
| `why_on_hold(device, group)` | Returns the `CableFull` that restoring it now would meet, or none if it isn't on hold. |
| `granted(device, group)` | Lists the sources that the device gets. |
| `forward(switch, feed)` | Returns a `PortMask` by one hash lookup. Loop over it, or read its `bits`. |
| `send(feed)` | Follows one packet through the switches, and lists its `receivers` and the links that it `crossed`. |
| `load(link)` | Returns a link's `capacity`, and how much of it is `reserved`. |
| `link_at(switch, port)`, `switch_at_end(link)`, `device_at_end(link)`, `name(device)` | Describe the wiring, so that you can move packets yourself. |

A `Link` is one direction of a cable. Get one from a device's or a switch's `uplink()` or
`downlink()`, or from a refusal. Use a switch, device or link only with the network that it came
from: in another, it means something else or causes a panic. Every change has settled by the time
its call returns.

Two switches or devices of a network are equal (`==`) exactly when they're the same one, whatever
their names. Two links are equal when they're the same direction of the same cable, and two feeds
when they have the same source and group. All four can be keys of a `Map` or members of a `Set`, and
the reports that `send` returns can be compared too.

## Priorities
A subscription may have a priority, from 1 (lowest) to 7. One that has none is *firm*: it counts as
higher than 7, and never gives way. Subscriptions *rank* by priority, and then oldest first.
Subscribing again replaces the priority, and makes the subscription the newest, unless it's a repeat.

A *repeat* has the same priority as the device's present subscription to that group, and asks for the
same sources, counting any that may be announced or plugged in later. Order, duplicates and naming the
device itself make no difference, and `:all_but([])` is `:all`. A repeat keeps the subscription's age.
If it's served, nothing changes. If it's on hold, it claims room from lower priorities, or is refused.

Continuing the example, with the monitor's 600 Mbit/s on the booth's cable:

```stet
  net.subscribe(monitor, picture, priority: 2)
  wall = net.add_device("wall", booth, 1_000_000_000)
  stalls = Feed { source: net.add_device("stalls", net.root(), 1_000_000_000), group: Group(2) }
  net.announce(stalls, 500_000_000)

  for held in net.subscribe_and_report(wall, stalls.group, priority: 5).put_on_hold {
    if net.why_on_hold(held.listener, held.group) is some(full) {
      Console.print("{net.name(held.listener)} waits, as {full}")
    }
  }

  for back in net.unsubscribe_and_report(wall, stalls.group).restored {
    Console.print("{net.name(back.listener)} is back")
  }
```
```text
monitor waits, as the cable from stage to booth is full: it carries 500 Mbit/s of 1 Gbit/s, and would need 1.1 Gbit/s
monitor is back
```

A subscription that gives way goes *on hold*, whole. It's remembered, but it's granted nothing,
reserves nothing and blocks no request. When a request doesn't fit, the outcome is as if this were
done:
1. Every served subscription of strictly lower priority is set aside. An announcement, or a rise in
   rate, sets aside all but the firm ones.
2. If the request still doesn't fit, it's refused, and nothing changes. The refusal gives what the
   cable carries now, and what it would need with those set aside.
3. Otherwise it's granted, and those set aside are put back in rank order, each if it fits. The rest
   go on hold.

At the end of every change that frees room, those already on hold are tried in rank order, and each
that fits is restored, and keeps its age. Coming back displaces nobody. To claim room from lower
priorities, subscribe again. If that's refused, the subscription stays on hold.

## Changing a capacity
Name a switch's or a device's cable by either of its directions. Continuing the example:

```stet
  trunk = booth.downlink() else panic("only the root has no parent")
  net.set_capacity(trunk, 500_000_000)
  if net.why_on_hold(monitor, picture) is some(full) { Console.print("{full}") }

  for back in net.set_capacity_and_report(trunk, 10_000_000_000).restored {
    Console.print("{net.name(back.listener)} is back")
  }
```
```text
the cable from stage to booth is full: it carries 0 bit/s of 500 Mbit/s, and would need 600 Mbit/s
monitor is back
```

If what the cable carries no longer fits, the three steps above are followed, setting aside all but
the firm subscriptions. Either way, any that are on hold and now fit are restored.

A firm subscription never gives way, and a feed always takes up its source's own cable. So a capacity
that's too small for those is refused, and nothing changes. The refusal names the direction that needs
more, or yours if they need the same. Its `capacity` is the one that you asked for, and `needed` is the
least that would be granted:

```text
the cable from booth to stage can't be lowered to 500 Mbit/s: it needs at least 700 Mbit/s
```

## Limits
- Raising a capacity displaces nobody, so a high priority may be left waiting for a low one. It can
  claim the room by repeating its subscription.
- One stray feed in a group can put a whole subscription on hold. Name the sources that matter with
  `:only`, or make the subscription firm. `announce_and_report` says who went on hold.
- A source that withdraws may be refused when it returns, if a firm listener on a thin cable has joined
  meanwhile. Keep the feed announced through a short break, or give that listener a priority or a
  narrower subscription.
- A switch, device or link of another network may pass for a local one, since only its number is
  checked. So `set_capacity` with such a link may change a cable here. Keep each network's parts apart.
- Calls that free room try every hold, which is slow with thousands of them, even in a shallow tree.
  End the holds that are no longer wanted first, which is quick.
- Sources are trusted to keep to their rates. Packets have no size or time, so nothing checks that.
- Group numbers are trusted. The hash is fixed, so they can be chosen to collide, and with 4,000 of
  those at one switch, `forward` took 3 µs.

## Speed
bench/main.stet has 256 switches, 10,240 devices, 16,000 feeds and 200,000 subscriptions. On one
core, `forward` took about 6 ns at a single switch, and 40 ns at random switches, whose tables don't
all fit in the cache. Subscribing to a group of four sources took about 2.5 µs, or 8 µs with a
priority, and leaving 2 µs. Putting a device's 20 subscriptions on hold and restoring them took 50 µs,
whether by a subscription or by changing its cable's capacity. With cables that fill, 20,000
subscriptions at one priority, most of them refused, took 0.15 s (test/busy.stet).

A request's time goes by the sources that it names and the links that it changes, and only by the
logarithm of the tree's depth. `announce` also asks each of its group's `:all_but` listeners. A new
capacity that its cable's load fits doesn't go through the feeds or listeners on that cable. A
switch's table shrinks as its feeds leave, but a group keeps room for the most sources and listeners
that it has had, until they've all gone.

Priorities add to that, but only in a network that uses them:
- A subscription that has one marks its routes, as far back as they're marked already.
- A request that doesn't fit goes through the lower priorities behind the cables that it overloads,
  and no other subscriptions. An announcement may also go through its own feed's listeners.
- A lower priority that has gone leaves its marks on any route that others still use. The next refusal
  there follows and clears them, which takes a few times as long as making them did. So if one comes
  and goes between every two refusals, each round costs the length of its route past the full cable.
- A call that frees room tries each subscription on hold, and a try can walk the whole of that
  subscription's routes. Those calls are withdrawing, lowering a rate, giving up a feed that's being
  delivered, raising a capacity, and any that sets others aside. No other change goes through the holds.
- The network keeps room for the most such subscriptions that it has had.

## What's proved
These hold for a network of any shape and size, after any series of calls. The claims are in
src/network.stet, src/service.stet and proved.stet, and their lemmas in src/proofs/. They rest on
proofs of the tree, the routing, the index of listeners, the search behind a full cable and the hash
table, so none of them relies on anything that's only tested.

**Wiring**
- A switch or a device that's added is a new one, and hangs from its parent by a cable of the capacity
  that was given. No call moves a cable.
- A `set_capacity` that succeeds gives both directions of its cable the new capacity. Nothing else
  changes any cable's capacity.
- `switch_at_end` returns the switch that a link leads to, or none if that's a device.
- A switch's table has fewer than 16 slots for each feed that it forwards now, plus 16.

**Delivery**
- A packet that's followed by `send` reaches exactly the devices that were granted its feed, each
  once.
- It crosses its source's cable and the paths to those devices, and nothing else. It crosses no cable
  twice, even in opposite directions. A feed that's off the air goes nowhere.
- `forward` returns exactly the ports of a switch that those paths leave by, and never allocates.
- Subscribing, leaving or changing a capacity doesn't change the packets that any other subscription
  gets, unless the call reports that one as put on hold or restored.

**Bandwidth**
- A link's `reserved` is the sum of the rates of the feeds that the tables forward over it.
- That sum never exceeds the link's capacity.

**Requests**
- After a subscription succeeds, `granted` lists exactly the sources that it asked for and that are
  on the air, apart from the device itself. After `unsubscribe` it lists none.
- After `announce` succeeds, the feed is on the air at that rate, and after `withdraw` it's off.
- A call changes no feed or subscription but the one that it names, apart from putting subscriptions on
  hold or restoring them. Adding a switch or a device changes none at all.
- A subscription, an announcement or a new capacity is only refused if it would overload the link that
  the refusal names, even with every lower priority set aside. An announcement or a new capacity
  counts as firm here.
- A refusal's `capacity`, `reserved` and `needed` are right. If a new capacity is refused, the refusal
  names the direction of that cable that needs more, or the caller's if they need the same.
- Asking at once for the capacity that such a refusal gave as `needed` succeeds, and anything less is
  refused.
- Raising a capacity, giving the same one again, or lowering it to one that the cable's load still
  fits is never refused, and puts nobody on hold.
- Leaving, withdrawing, lowering a rate and asking only for sources that are already granted are never
  refused. A new switch or device is refused exactly when its parent's last port is taken.
- A refused call changes no cable, table, feed, subscription, rank or hold. All that it may do is clear
  the marks that lower priorities have left behind.
- `announce`, `withdraw`, `subscribe`, `unsubscribe`, `set_capacity`, `forward` and `send` never loop
  forever.

**Priorities**
- A subscription only goes on hold if it can't fit beside the served ones that rank above it.
- It only stays on hold while it can't fit beside all of the served ones. Those may rank below it, so
  a high priority can be left waiting for a low one.
- `why_on_hold` gives a link that restoring it would overload, with the right figures.
- One that's on hold is granted nothing. One that's restored gets all that it asked for, and keeps its
  priority and age.
- A firm subscription never goes on hold, and subscribing only puts strictly lower priorities on hold.
  Leaving, withdrawing, lowering a rate and asking only for sources that are already granted put nobody
  on hold.
- After `subscribe` succeeds, that subscription isn't on hold. Provided that it asks for some source
  other than its own device, it has the priority that was given, and is the newest of that priority
  unless it's a repeat.
- A repeat keeps its age. Repeating a served subscription succeeds, and leaves the network exactly as
  it was.
- `Changes` lists exactly the other subscriptions that went on or off hold, and `on_hold` those that
  are on hold, each in rank order.
- Each plain call, such as `announce`, has the same effect as its `_and_report` form.

**Where the proofs stop**
- They say nothing about what a call does if it panics. That calls with a network's own switches,
  devices and links don't panic is only tested.
- They go by the rates that were announced.
- They don't say how long a call takes, or how many slots a lookup tries.

## What's checked at run time
`announce` and `subscribe` panic unless each device that they're given is a device of the network, and
`add_switch` and `add_device` unless the parent is a switch of it. A priority outside 1 to 7 doesn't
build if it's a constant, and otherwise panics. `Priority.of(n)` returns none for one. A capacity of 0
or less is stopped in the same way, and `set_capacity` panics if the network has no such link.

## What's only tested
- Of several full cables, a refusal names the announcing source's own, or else the first on the way
  from a listener toward a source.
- Those already on hold are tried in rank order, after those set aside have been put back.
- A subscription or an announcement that needs more bandwidth, and fits, puts nobody on hold.
- `standing` tells a served subscription from an absent one, and gives the right priority.
- `device_at_end` returns the device that a link leads to. You rely on that if you move packets
  yourself, but `send` doesn't.
- `send` lists the nearest links and receivers first.
- `name` and the refusals give the right names, and a `CableFull` is worded as it's shown above.
- A new cable takes its parent's next port, a switch's `uplink()` leads to its parent, and a loop over
  a `PortMask` starts at the lowest port.
- A call's work and memory don't double when the network or the group around it is 16 times as large
  (test/api/growth.tests). Nor does the work of making room.
- Nor does the work of a call that frees no room with 16 times as many on hold, or that of a refusal
  with 16 times as many who won't give way (test/api/refusals.tests).
- Clearing marks doesn't change which of several full cables a later refusal names.
- A lookup tries few slots, even if sources and groups are numbered in a pattern.

test/api/rehearsal.tests also tries the proved rules against a plain model that shares no code with the
package. It makes random requests of many small trees, and of a few whose switches use all 64 ports
and forward over 128 feeds each. It compares refusals, deliveries, port masks, grants and loads.
On the small trees it also gives priorities, repeats subscriptions and changes capacities, and compares
holds, reports and reasons with a model that really does set aside every lower priority.

test/importer.sh adds the package to a separate project, and runs test/api/ again from there. It
tests that such a project can tell its switches, devices, links and feeds apart, and that it can't
make up a switch, a device or a link.

test/large.stet tries a chain of 100,000 switches, a group of 100,000 sources, a request that
overloads 100,000 cables, one that puts 100,000 subscriptions on hold, and a lower capacity for a
trunk with 100,000 subscriptions behind it. test/busy.stet gives two seconds to each of six runs of
calls in large networks that are full or have thousands on hold.
