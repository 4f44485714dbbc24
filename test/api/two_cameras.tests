// A program tells which of its own things an answer is about, though two of them share a name.
import stagecast { Device, Feed, Group, Link }
import ../helpers/house { House, feed, megabit, picture, refusal_of }

// Cameras a and b are both named "A" and both on the air, and m watches a.
fn house_with_twins() -> House {
  var h = House.silent()
  h.b = h.net.add_device("A", h.net.root(), 1000 * megabit)
  for camera in [h.a, h.b] { h.net.announce(feed(camera, 1), 600 * megabit) }
  h.net.subscribe(h.m, picture, :only([h.a]))
  h
}

test "a grant says which of two cameras it's for" {
  h = house_with_twins()
  granted = h.net.granted(h.m, picture)
  expect granted.has(h.a) and not granted.has(h.b)
  expect h.a != h.b
}

test "a refusal says which cable it's about, and which direction" {
  var h = house_with_twins()
  full = refusal_of(() => h.net.subscribe(h.desk, picture, :only([h.a])))
    else panic("expected a refusal")
  expect full.link == h.desk.downlink()
  expect full.link != h.desk.uplink() and full.link != h.booth.downlink()
  expect full.link.reversed() == h.desk.uplink()
}

test "following the wiring leads to the switches and devices that were plugged in" {
  h = house_with_twins()
  first = h.net.switch_at_end(h.a.uplink()) else panic("an uplink leads to a switch")
  expect first == h.net.root()

  trunk = h.net.link_at(first, 0) else panic("port 0 is in use")
  expect trunk == h.booth.downlink()

  second = h.net.switch_at_end(trunk) else panic("the trunk leads to a switch")
  rooms = Map.of_pairs([(h.net.root(), "downstairs"), (h.booth, "upstairs")])
  expect second == h.booth and rooms[second] == "upstairs"

  last = h.net.link_at(second, 1) else panic("port 1 is in use")
  expect h.net.device_at_end(last) == h.m
}

test "packets can be counted by receiver and by link" {
  h = house_with_twins()
  var by_receiver = Map<Device, Int>(), by_link = Map<Link, Int>()
  for _ in 0..3 {
    delivery = h.net.send(feed(h.a, 1))
    for receiver in delivery.receivers { by_receiver.increment(receiver) }
    for link in delivery.crossed { by_link.increment(link) }
  }

  expect by_receiver == Map.of_pairs([(h.m, 3)])
  expect by_link == Map.of_pairs([(h.a.uplink(), 3), (h.trunk, 3), (h.m.downlink(), 3)])
}

test "a set has one feed for each source and group" {
  h = house_with_twins()
  var feeds = Set<Feed>()
  feeds.add(Feed { source: h.a, group: Group(1) })
  feeds.add(Feed { source: h.a, group: Group(1) })
  feeds.add(Feed { source: h.b, group: Group(1) })
  feeds.add(Feed { source: h.a, group: Group(2) })
  expect feeds.size == 3
}

test "two packets of one feed have equal reports, and another feed's differs" {
  h = house_with_twins()
  report = h.net.send(feed(h.a, 1))
  expect report == h.net.send(feed(h.a, 1))
  expect report != h.net.send(feed(h.b, 1))
}

test "a subscription that overloads two cables names the one nearest its listener" {
  var h = house_with_twins()
  full = refusal_of(() => h.net.subscribe(h.m, picture)) else panic("expected a refusal")
  expect full.link == h.m.downlink()
  expect full.reserved == 600 * megabit and full.needed == 1200 * megabit
}

test "an announcement that overloads its source's own cable, among others, names that one" {
  var h = house_with_twins()
  full = refusal_of(() => h.announces(h.a, 1, 2000)) else panic("expected a refusal")
  expect full.link == h.a.uplink()
  expect full.reserved == 600 * megabit and full.needed == 2000 * megabit
}
