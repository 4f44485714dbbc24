// Gets hold of a random network's parts by every call that returns one, and compares them in pairs.
// The test has its own number for each switch and device, and the root is 0.
import random { Rng }
import stagecast { Device, Feed, Group, Link, Network, Switch }
import ../helpers/model { Hop }

// Each list pairs what a call returned with the numbers of what that should be.
type Sightings {
  switches: List<(Switch, Int)> = [],
  devices: List<(Device, Int)> = [],
  links: List<(Link, Hop)> = [],
  feeds: List<(Feed, (Int, Int))> = [],
}

test "two parts of a network are equal exactly when they're the same one" (seed: u32) {
  var rng = random.new(seed), seen = Sightings {}
  var net = seen.wire_up(edit rng)
  seen.make_requests(edit net, edit rng)

  expect_told_apart(seen.switches)
  expect_told_apart(seen.devices)
  expect_told_apart(seen.links)
  expect_told_apart(seen.feeds)
}

// With only two names, one capacity and few parents, many parts look alike.
fn Sightings.wire_up(edit self, edit rng: Rng) -> Network {
  var net = Network("0"), next_ports = Map.of_pairs([(0, 0)])
  @switches.push((net.root(), 0))

  for node in 1..=1 + rng.below(12) {
    (above, parent) = @switches[rng.below(@switches.size)]
    name = "{rng.below(2)}"
    down = Hop { from: parent, to: node }
    up = Hop { from: node, to: parent }
    if rng.below(2) == 0 {
      device = net.add_device(name, above, 1)
      @devices.extend([(device, node), (present(net.device_at_end(device.downlink())), node)])
      @links.extend([(device.downlink(), down), (device.uplink(), up)])
    } else {
      switch = net.add_switch(name, above, 1)
      @switches.push((switch, node))
      @links.extend([(present(switch.downlink()), down), (present(switch.uplink()), up)])
      next_ports[node] = 1
    }

    at_port = present(net.link_at(above, next_ports[parent]))
    next_ports[parent] += 1
    @links.extend([(at_port, down), (at_port.reversed(), up)])
    @switches.push((present(net.switch_at_end(at_port.reversed())), parent))
  }

  net
}

// Each device takes a turn at sending to another.
fn Sightings.make_requests(edit self, edit net: Network, edit rng: Rng) {
  devices = copy @devices
  for (source, from) in devices {
    (listener, to) = devices[rng.below(devices.size)]
    if to == from { continue }

    group = rng.below(2)
    feed = Feed { source, group: Group(u32(group)) }
    net.announce(feed, 1)
    net.subscribe(listener, feed.group)
    granted = net.granted(listener, feed.group)[0]
    @devices.extend([(granted, from), (net.send(feed).receivers[0], to)])
    @feeds.extend([(feed, (from, group)), (Feed { ..feed, source: granted }, (from, group))])
    net.unsubscribe(listener, feed.group)
    net.withdraw(feed)
  }
}

// `==`, a Map and a Set all have to agree with the test's own numbers.
fn expect_told_apart<T: Key + Copy, Id: Key + Copy>(sightings: [(T, Id)]) {
  ids = Map.of_pairs(sightings)
  for (thing, id) in sightings {
    expect ids[thing] == id
    for (other, other_id) in sightings { expect (thing == other) == (id == other_id) }
  }

  expect Set.of(sightings.map(pair => pair.0)).size == Set.of(sightings.map(pair => pair.1)).size
}

fn present<T: Copy>(answer: T?) -> T { answer else panic("expected an answer") }
