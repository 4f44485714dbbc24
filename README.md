# stagecast

stagecast decides where the lighting, sound and picture feeds of a theater's network should go, so
that one picture sent everywhere can't swamp the lighting desk. It's a Stet package, and the network
is a simulated tree of switches.

You describe the switches and devices, say what each device sends, and subscribe devices to what they
want. Each feed then goes only toward its listeners, and has bandwidth reserved on the way. If a request
would overload a cable, less important subscriptions are put on hold until there's room again. If that
isn't enough, the request is refused, and the refusal names the cable.

## Getting started
Add the package to your project with `stet add PATH/TO/THIS/FOLDER stage/stagecast`.

A *group* is a numbered channel, such as the conductor's picture. A *feed* is what one device, its
*source*, sends to one group. This program sends a camera's feed to a monitor. The lighting desk asks
for it too, but its cable is too thin.

```stet
import stage/stagecast { Feed, Group, Network }

fn main() {
  var net = Network("stage")
  booth = net.add_switch("booth", net.root(), 1_000_000_000)  // Rates are in bits per second.
  camera = net.add_device("camera", net.root(), 1_000_000_000)
  monitor = net.add_device("monitor", booth, 1_000_000_000)
  desk = net.add_device("lighting desk", booth, 100_000_000)

  picture = Group(1)
  feed = Feed { source: camera, group: picture }
  net.announce(feed, 600_000_000)
  net.subscribe(monitor, picture, :only([camera]))
  net.subscribe(desk, picture) catch full { Console.print("{full}") }

  for port in net.forward(booth, feed) { Console.print("the booth forwards on port {port}") }
}
```
```text
the cable from booth to lighting desk is full: it carries 0 bit/s of 100 Mbit/s, and would need 600 Mbit/s
the booth forwards on port 1
```

demo/main.stet is a longer rehearsal. You can run it with `stet run demo/main.stet`.

## The calls
| A Network's method | What it does |
|-|-|
| `add_switch(name, parent, capacity)`, `add_device(…)` | Plugs into the parent's next port, by a cable with that capacity in each direction. Fails with `NoFreePort` if all 64 are in use. Below the root, port 0 is the uplink. |
| `announce(feed, rate)` | Puts a feed on the air, or changes its rate. From then on it takes up its source's cable, even with no listeners. Fails with `CableFull` unless it fits on its source's cable and on the way to every firm subscription that wants it. |
| `withdraw(feed)` | Takes a feed off the air. Its listeners stay subscribed. |
| `subscribe(device, group, sources, priority)` | Replaces the device's subscription to the group, or fails with `CableFull` and keeps the old one as it was. It's never granted in part. `sources` is `:all` (the default), `:only([…])` or `:all_but([…])`, and covers feeds that are announced later too. With no `priority`, it's firm. |
| `unsubscribe(device, group)` | Ends a subscription, whether it's served or on hold, and prunes the branches that nobody else needs. |
| `set_capacity(link, capacity)` | Gives the link's cable a new capacity, in both directions. Fails with `CableFull`, and changes nothing, if that's too small for the firm subscriptions or for a source's own feeds. |
| `announce_and_report`, `withdraw_and_report`, `subscribe_and_report`, `unsubscribe_and_report`, `set_capacity_and_report` | Do the same, and return `Changes`: the other subscriptions that the call `put_on_hold` and those that it `restored`, each in rank order. |
| `standing(device, group)` | Returns `:absent`, `:served(priority)` or `:on_hold(priority)`. A firm subscription's priority is `none`. |
| `on_hold()` | Lists the subscriptions that are on hold, in rank order. Each has a `listener` and a `group`. |
| `why_on_hold(device, group)` | Returns the `CableFull` that restoring it now would meet, or none if it isn't on hold. |
| `granted(device, group)` | Lists the sources that the device gets. |
| `forward(switch, feed)` | Returns a `PortMask` by one hash lookup. Loop over it, or read its `bits`. |
| `send(feed)` | Follows one packet through the switches, and lists its `receivers` and the links that it `crossed`. |
| `load(link)` | Returns a link's `capacity`, and how much of it is `reserved`. |
| `link_at(switch, port)`, `switch_at_end(link)`, `device_at_end(link)`, `name(device)` | Describe the wiring, so that you can move packets yourself. |

Every change has settled by the time its call returns. A feed that hasn't been announced goes nowhere,
and a device never gets its own packets back. Names are only labels, and needn't be unique.

A `Link` is one direction of a cable. You get one from a device's or a switch's `uplink()` or
`downlink()`, or from a refusal. If several links are too full, the refusal names the announcing
source's own, or else the first on the way from a listener toward a source.

Two switches or devices of a network are equal (`==`) exactly when they're the same one, whatever
their names. Two links are equal when they're the same direction of the same cable, and two feeds
when they have the same source and group. All four can be keys of a `Map` or members of a `Set`, and
the reports that `send` returns can be compared too.

## Priorities
A subscription may have a priority, from 1 (lowest) to 7. One that has none is *firm*: it counts as
higher than 7, and never gives way. Subscriptions *rank* by priority, and then oldest first.
Subscribing again replaces the priority, and makes the subscription the newest, unless it's a repeat.

A *repeat* has the same priority as the device's present subscription to that group, and asks for the
same sources, counting any that may be announced or plugged in later. Order, duplicates and naming the
device itself make no difference, and `:all_but([])` is `:all`. A repeat keeps the subscription's age.
If it's served, nothing changes. If it's on hold, it claims room from lower priorities, or is refused.

Continuing the example, with the monitor's 600 Mbit/s on the booth's cable:

```stet
  net.subscribe(monitor, picture, priority: 2)
  wall = net.add_device("wall", booth, 1_000_000_000)
  stalls = Feed { source: net.add_device("stalls", net.root(), 1_000_000_000), group: Group(2) }
  net.announce(stalls, 500_000_000)

  for held in net.subscribe_and_report(wall, stalls.group, priority: 5).put_on_hold {
    if net.why_on_hold(held.listener, held.group) is some(full) {
      Console.print("{net.name(held.listener)} waits, as {full}")
    }
  }

  for back in net.unsubscribe_and_report(wall, stalls.group).restored {
    Console.print("{net.name(back.listener)} is back")
  }
```
```text
monitor waits, as the cable from stage to booth is full: it carries 500 Mbit/s of 1 Gbit/s, and would need 1.1 Gbit/s
monitor is back
```

A subscription that gives way goes *on hold*, whole. It's remembered, but it's granted nothing,
reserves nothing and blocks no request. When a request doesn't fit, the outcome is as if this were
done:
1. Every served subscription of strictly lower priority is set aside. An announcement, or a rise in
   rate, sets aside all but the firm ones.
2. If the request still doesn't fit, it's refused, and nothing changes. The refusal gives what the
   cable carries now, and what it would need with those set aside.
3. Otherwise it's granted, and those set aside are put back in rank order, each if it fits. The rest
   go on hold.

After that, and at the end of every other change that frees room, those already on hold are tried in
rank order. Each that fits is restored, and keeps its age. Coming back displaces nobody. To claim room
from lower priorities, subscribe again. If that's refused, the subscription stays on hold.

## Changing a capacity
Name a switch's or a device's cable by either of its directions. Continuing the example:

```stet
  trunk = booth.downlink() else panic("only the root has no parent")
  net.set_capacity(trunk, 500_000_000)
  if net.why_on_hold(monitor, picture) is some(full) { Console.print("{full}") }

  for back in net.set_capacity_and_report(trunk, 10_000_000_000).restored {
    Console.print("{net.name(back.listener)} is back")
  }
```
```text
the cable from stage to booth is full: it carries 0 bit/s of 500 Mbit/s, and would need 600 Mbit/s
monitor is back
```

If what the cable carries no longer fits, the three steps above are followed, setting aside all but
the firm subscriptions. Either way, any that are on hold and now fit are restored.

A firm subscription never gives way, and a feed always takes up its source's own cable. So a capacity
that's too small for those is refused, and nothing changes. The refusal names the direction that needs
more, or yours if they need the same. Its `capacity` is the one that you asked for, and `needed` is the
least that would be granted:

```text
the cable from booth to stage can't be lowered to 500 Mbit/s: it needs at least 700 Mbit/s
```

## Limits
- Raising a capacity displaces nobody, so a high priority may be left waiting for a low one. It can
  claim the room by repeating its subscription.
- One stray feed in a group can put a whole subscription on hold. Name the sources that matter with
  `:only`, or make the subscription firm. `announce_and_report` says who went on hold.
- A source that withdraws may be refused when it returns, if a firm listener on a thin cable has joined
  meanwhile. Keep the feed announced through a short break, or give that listener a priority or a
  narrower subscription.
- A switch, device or link of another network passes for the one that was added in the same turn here,
  if that's of the same kind. So `set_capacity` with such a link may change a cable here. Keep each
  network's parts apart.
- Calls that free room try every hold, which is slow with thousands of them, even in a shallow tree.
  End the holds that are no longer wanted first, which is quick.
- Sources are trusted to keep to their rates. Packets have no size or time, so nothing checks that.
- Group numbers are trusted. The hash is fixed, so they can be chosen to collide, and with 4,000 of
  those at one switch, `forward` took 3 µs.

## Speed
These times are from one core, on the network of bench/main.stet. It has 256 switches, 10,240 devices,
16,000 feeds and 200,000 subscriptions, which is far more than an opera house.

| Call | Time |
|-|-|
| Forwarding a packet | 6 ns at one busy switch, or 40 ns at random switches |
| Subscribing to a group of four sources | 2.5 µs, or 8 µs with a priority |
| Leaving that group | 2 µs |
| Putting a device's 20 subscriptions on hold, and restoring them | 50 µs |

A call's time depends on what it touches, and hardly at all on the size of the rest of the network.
It grows with the sources that the call names and the cables whose load it changes. An announcement
also has to ask each of its group's `:all_but` listeners. Priorities add three costs, but only in a
network that uses them:
- A request that doesn't fit takes time for each lower priority behind the cables that it overloads.
  An announcement may also take time for each of its own listeners.
- After a lower priority has left, the next refusal on a cable that it shared takes time for the length
  of its old route. So if one comes and goes between every two refusals, each refusal pays that again.
- A call that frees room tries every subscription on hold. Withdrawing, lowering a rate, giving up a
  feed that's being delivered, raising a capacity and setting others aside all free room.

A switch gives back memory as its feeds leave. A group keeps room for the most sources and listeners
that it has had, until they've all gone, and a network for the most subscriptions with priorities.

## What's proved
The compiler proves these for a network of any shape and size, after any series of calls. The claims
are in src/network.stet, src/service.stet, proved.stet and src/proofs/later_answers.stet.

**Packets reach the right devices.** A packet that `send` follows reaches exactly the devices that were
granted its feed, once each. It crosses its source's cable and the paths to those devices, and no cable
twice. `forward` gives exactly the ports that those paths leave by.

**No cable is overloaded.** What `load` says is reserved on a link is the sum of the feeds that are
forwarded over it, and that never exceeds its capacity. No call moves a cable, and only `set_capacity`
changes a capacity, of just the cable that it's given.

**A call does what it was asked, and no more.** A new switch or device hangs from its parent by a cable
of the given capacity. An announced feed is on the air at its rate, until it's withdrawn. A served
subscription is granted exactly the other devices that it asked for and that are on the air.
Subscribing, leaving or changing a capacity doesn't change what any other subscription gets, unless
it's put on hold or restored. `Changes` lists exactly those, in rank order.

**A refusal is deserved.** A request is only refused if it would overload the link that's named, even
with every lower priority set aside, and the refusal's names and figures are right. A refused capacity
gives the least that would be granted. A new switch or device is refused just when its parent has no
free port.

**A refusal changes nothing that you can see.** Every later call gives the answer that it would have
given anyway, down to the cable that's named and the order of each list. The same goes for repeating a
served subscription.

**Asking for less is safe.** Leaving, withdrawing, lowering a rate, asking only for sources that are
already granted, and giving a cable a capacity that its load fits are never refused, and put nobody on
hold.

**Priorities are respected.** A firm subscription never goes on hold, and subscribing only puts lower
priorities on hold. A subscription only goes on hold if it can't fit beside the served ones that rank
above it. It only stays there while it can't fit beside all of the served ones, and `why_on_hold` names
a link that it would overload. It's granted nothing meanwhile, and keeps its priority and age. A new
subscription that asks for any other device is the newest of its priority, but a repeat keeps its age.

The proofs go by the rates that were announced, and say nothing about a call that panics. They show
that changes, `forward` and `send` never loop forever, but not how long they take.

## What's checked at run time
`announce` and `subscribe` panic unless each device that they're given is a device of the network.
`add_switch` and `add_device` panic unless the parent is one of its switches, and `set_capacity` unless
the link is one of its links. A priority has to be from 1 to 7, and a rate or a capacity above 0. Any
other number doesn't build if it's a constant, and otherwise panics. `Priority.of(n)` returns none instead.

## What's only tested
- Calls with a network's own switches, devices and links don't panic.
- A subscription or an announcement that needs more bandwidth, and fits, puts nobody on hold.
- Those on hold are tried in rank order, after those that were set aside have been put back.
- Of several full cables, a refusal names the one that's described above, and it's worded as shown.
- `standing` tells a served subscription from an absent one, and gives the right priority.
- `name` and `device_at_end` give the right answers. You rely on the second if you move packets yourself.
- `send` lists the nearest links and receivers first.
- A new cable takes its parent's next port, a switch's `uplink()` leads to its parent, and a loop over
  a `PortMask` starts at the lowest port.
- Another project can tell a network's parts apart, and can't make up a switch, a device or a link.
- A call's work and memory don't double when the network around it is 16 times as large. Nor does the
  work of a refusal with 16 times as many listeners who won't give way, or of a call that frees no room
  with 16 times as many on hold.
- Forwarding stays quick even if sources and groups are numbered in a pattern.

The tests also compare random calls with a slow, plain model that shares no code with the package, and
try networks with 100,000 switches, sources or holds. `stet test --scripts` runs them all.
