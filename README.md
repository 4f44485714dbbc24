# stagecast

Multicast for lighting, sound and picture feeds, over a simulated tree of switches. Devices
subscribe to groups, and may name the sources that they want or don't want. A feed only goes down
the branches that lead to its listeners, and has bandwidth reserved along them. A request that would
overload a cable is refused, and the refusal names the cable.

## Using it
Add it to your project with `stet add PATH/TO/THIS/FOLDER stage/stagecast`.

```stet
import stage/stagecast { Feed, Group, Network }

fn main() {
  var net = Network("stage")
  booth = net.add_switch("booth", net.root(), 1_000_000_000)  // Rates are in bits per second.
  camera = net.add_device("camera", net.root(), 1_000_000_000)
  monitor = net.add_device("monitor", booth, 1_000_000_000)
  desk = net.add_device("lighting desk", booth, 100_000_000)

  picture = Group(1)
  feed = Feed { source: camera, group: picture }
  net.announce(feed, 600_000_000)
  net.subscribe(monitor, picture, :only([camera]))
  net.subscribe(desk, picture) catch full { Console.print("{full}") }

  for port in net.forward(booth, feed) { Console.print("the booth forwards on port {port}") }
}
```
```text
the cable from booth to lighting desk is full: it carries 0 bit/s of 100 Mbit/s, and would need 600 Mbit/s
the booth forwards on port 1
```

demo/main.stet is a longer rehearsal. Build and run it with
`stet build demo/main.stet -o tmp/demo && tmp/demo`.

| A Network's method | What it does |
|-|-|
| `add_switch(name, parent, capacity)`, `add_device(…)` | Plugs into the parent's next port, by a cable with that capacity in each direction. Fails with `NoFreePort` if all 64 are in use. Below the root, port 0 is the uplink. |
| `announce(feed, rate)` | Puts a feed on the air, or changes its rate. Fails with `CableFull` unless it fits on its source's cable and on the way to everyone who wants it. |
| `withdraw(feed)` | Takes a feed off the air. Its listeners stay subscribed. |
| `subscribe(device, group, sources)` | Replaces the device's subscription to the group, or fails with `CableFull` and keeps the old one. `sources` is `:all` (the default), `:only([…])` or `:all_but([…])`, and covers feeds that are announced later too. |
| `unsubscribe(device, group)` | Ends a subscription, and prunes the branches that nobody else needs. |
| `granted(device, group)` | Lists the sources that the device gets. |
| `forward(switch, feed)` | Returns a `PortMask` by one hash lookup. Loop over it, or read its `bits`. |
| `send(feed)` | Follows one packet through the switches, and lists its `receivers` and the links that it `crossed`. |
| `load(link)` | Returns a link's `capacity`, and how much of it is `reserved`. |
| `link_at(switch, port)`, `switch_at_end(link)`, `device_at_end(link)`, `name(device)` | Describe the wiring, so that you can move packets yourself. |

A `Link` is one direction of a cable. Get one from a device's or a switch's `uplink()` or
`downlink()`, or from a refusal. Use a switch, device or link only with the network that it came
from: in another, it means something else or causes a panic. Every change has settled by the time
its call returns.

Two switches or devices of a network are equal (`==`) exactly when they're the same one, whatever
their names. Two links are equal when they're the same direction of the same cable, and two feeds
when they have the same source and group. All four can be keys of a `Map` or members of a `Set`, and
the reports that `send` returns can be compared too.

## Speed
bench/main.stet has 256 switches, 10,240 devices, 16,000 feeds and 200,000 subscriptions. On one
core, `forward` took about 6 ns at a single switch, and 30 ns at random switches, whose tables don't
all fit in the cache. Subscribing to a group of four sources took about 2.7 µs, and leaving 2.3 µs.

A request's time goes by the sources that it names and the links that it changes, and only by the
logarithm of the tree's depth. `announce` also asks each of its group's `:all_but` listeners. A
switch's table shrinks as its feeds leave, but a group keeps room for the most sources and listeners
that it has had, until they've all gone.

The hash is fixed, so groups can be chosen to collide. With 4,000 of those at one switch, `forward`
took 3 µs.

## What's proved
These hold for a network of any shape and size, after any series of calls. The claims are in
src/network.stet and proved.stet, and their lemmas in src/proofs/. They rest on proofs of the tree,
the routing, the index of listeners and the hash table, so nothing that's only tested lies between a
request and a port mask.

**Wiring**
- A switch or a device that's added is a new one, and hangs from its parent by a cable of the capacity
  that was given. No call moves a cable.
- `switch_at_end` returns the switch that a link leads to, or none if that's a device.
- A switch's table has fewer than 16 slots for each feed that it forwards now, plus 16.

**Delivery**
- A packet that's followed by `send` reaches exactly the devices that were granted its feed, each
  once.
- It crosses its source's cable and the paths to those devices, and nothing else. It crosses no cable
  twice, even in opposite directions. A feed that's off the air goes nowhere.
- `forward` returns exactly the ports of a switch that those paths leave by, and never allocates.
- When a device subscribes to a group or leaves it, every other device goes on getting the packets
  that it got, and so does that device in its other groups.

**Bandwidth**
- A link's `reserved` is the sum of the rates of the feeds that the tables forward over it.
- That sum never exceeds the link's capacity, which stays what it was when the cable was added.

**Requests**
- After a subscription succeeds, `granted` lists exactly the sources that it asked for and that are
  on the air, apart from the device itself. After `unsubscribe` it lists none.
- After `announce` succeeds, the feed is on the air at that rate, and after `withdraw` it's off.
  Neither changes another feed or any subscription, and nor does adding a switch or a device.
- A subscription or an announcement is only refused if the link that the refusal names couldn't carry
  all of the feeds that would then need it. The refusal's three figures are right.
- Leaving, withdrawing, lowering a rate and asking only for sources that are already granted are never
  refused. A new switch or device is refused exactly when its parent's last port is taken.
- A refused call changes nothing.
- `announce`, `withdraw`, `subscribe`, `unsubscribe`, `forward` and `send` never loop forever.

**Where the proofs stop**
- They say nothing about what a call does if it panics. That calls with a network's own switches,
  devices and links don't panic is only tested.
- They go by the rates that were announced. Nothing checks that a source keeps to its rate.
- They don't say how long a call takes, or how many slots a lookup tries.

## What's checked at run time
`announce` and `subscribe` panic unless each device that they're given is a device of the network, and
`add_switch` and `add_device` unless the parent is a switch of it. Only its number is checked, so a
part of another network may pass for one of the same kind.

## What's only tested
- Of several full cables, a refusal names the announcing source's own, or else the first on the way
  from a listener toward a source.
- `send` lists the nearest links and receivers first.
- `name` and the refusals give the right names, and a `CableFull` is worded as it's shown above.
- A new cable takes its parent's next port, a switch's `uplink()` leads to its parent, and a loop over
  a `PortMask` starts at the lowest port.
- A call's work and memory don't double when the network or the group around it is 16 times as large
  (tests/growth.tests).
- A lookup tries few slots, even if sources and groups are numbered in a pattern.

tests/rehearsal.tests also tries the proved rules against a plain model that shares no code with the
package. It makes random requests of many small trees, and of a few whose switches use all 64 ports
and forward over 128 feeds each. It compares refusals, deliveries, port masks, grants and loads.

test/importer.sh adds the package to a separate project, and runs all of tests/ again from there. It
tests that such a project can tell its switches, devices, links and feeds apart, and that it can't
make up a switch, a device or a link.

test/large.stet tries a chain of 100,000 switches, and a group of 100,000 sources.
