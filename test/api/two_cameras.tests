// A program tells which of its own things an answer is about, though two of them share a name.
//
//     stage ─1 Gbit/s─ booth ─  1 Gbit/s─ monitor
//                            ─100 Mbit/s─ desk
//           ─1 Gbit/s─ camera (a), camera (b)
import stagecast { CableFull, Device, Feed, Group, Link, Network, Switch }

const megabit = 1_000_000
const gigabit = 1000 * megabit
const picture = Group(1)

type Stage { net: Network, booth: Switch, a: Device, b: Device, monitor: Device, desk: Device }

fn picture_from(source: Device) -> Feed { Feed { source, group: picture } }

// Both cameras are on the air, and the monitor watches a.
fn Stage.new() -> Stage {
  var net = Network("stage")
  booth = net.add_switch("booth", net.root(), gigabit)
  a = net.add_device("camera", net.root(), gigabit)
  b = net.add_device("camera", net.root(), gigabit)
  monitor = net.add_device("monitor", booth, gigabit)
  desk = net.add_device("desk", booth, 100 * megabit)
  for camera in [a, b] { net.announce(picture_from(camera), 600 * megabit) }
  net.subscribe(monitor, picture, :only([a]))
  Stage { net, booth, a, b, monitor, desk }
}

fn refusal_of(request: fn() fails CableFull) -> CableFull {
  request() catch full { return full }
  panic("expected a refusal")
}

test "a grant says which of two cameras it's for" {
  s = Stage()
  granted = s.net.granted(s.monitor, picture)
  expect granted.has(s.a) and not granted.has(s.b)
  expect s.a != s.b
}

test "a refusal says which cable it's about, and which direction" {
  var s = Stage()
  full = refusal_of(() => s.net.subscribe(s.desk, picture, :only([s.a])))
  expect full.link == s.desk.downlink()
  expect full.link != s.desk.uplink() and full.link != s.booth.downlink()
  expect full.link.reversed() == s.desk.uplink()
}

test "following the wiring leads to the switches and devices that were plugged in" {
  s = Stage()
  first = s.net.switch_at_end(s.a.uplink()) else panic("an uplink leads to a switch")
  expect first == s.net.root()

  trunk = s.net.link_at(first, 0) else panic("port 0 is in use")
  expect trunk == s.booth.downlink()

  second = s.net.switch_at_end(trunk) else panic("the trunk leads to a switch")
  rooms = Map.of_pairs([(s.net.root(), "downstairs"), (s.booth, "upstairs")])
  expect second == s.booth and rooms[second] == "upstairs"

  last = s.net.link_at(second, 1) else panic("port 1 is in use")
  expect s.net.device_at_end(last) == s.monitor
}

test "packets can be counted by receiver and by link" {
  s = Stage()
  var by_receiver = Map<Device, Int>(), by_link = Map<Link, Int>()
  for _ in 0..3 {
    delivery = s.net.send(picture_from(s.a))
    for receiver in delivery.receivers { by_receiver.increment(receiver) }
    for link in delivery.crossed { by_link.increment(link) }
  }

  trunk = s.booth.downlink() else panic("only the root has no parent")
  expect by_receiver == Map.of_pairs([(s.monitor, 3)])
  expect by_link == Map.of_pairs([(s.a.uplink(), 3), (trunk, 3), (s.monitor.downlink(), 3)])
}

test "a set has one feed for each source and group" {
  s = Stage()
  var feeds = Set<Feed>()
  feeds.add(Feed { source: s.a, group: Group(1) })
  feeds.add(Feed { source: s.a, group: Group(1) })
  feeds.add(Feed { source: s.b, group: Group(1) })
  feeds.add(Feed { source: s.a, group: Group(2) })
  expect feeds.size == 3
}

test "two packets of one feed have equal reports, and another feed's differs" {
  s = Stage()
  report = s.net.send(picture_from(s.a))
  expect report == s.net.send(picture_from(s.a))
  expect report != s.net.send(picture_from(s.b))
}

test "a subscription that overloads two cables names the one nearest its listener" {
  var s = Stage()
  full = refusal_of(() => s.net.subscribe(s.monitor, picture))
  expect full.link == s.monitor.downlink()
  expect full.reserved == 600 * megabit and full.needed == 1200 * megabit
}

test "an announcement that overloads its source's own cable, among others, names that one" {
  var s = Stage()
  feed = picture_from(s.a)
  full = refusal_of(() => s.net.announce(feed, 2 * gigabit))
  expect full.link == s.a.uplink()
  expect full.reserved == 600 * megabit and full.needed == 2 * gigabit
}
