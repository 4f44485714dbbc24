import stagecast { CableFull, Feed, Network }
import ../helpers/house { House, feed, nobody, of_capacity, picture, refusal_of }

test "a refusal names the full cable" {
  var h = House.silent()
  h.net.set_capacity(h.desk.downlink(), 10)
  h.net.announce(feed(h.a, 1), 60)
  full = refusal_of(() => h.net.subscribe(h.desk, picture)) else panic("expected a refusal")
  expect "{full}"
    == "the cable from booth to desk is full: it carries 0 bit/s of 10 bit/s, and would need 60 bit/s"
  expect h.trunk_carries(0)
}

test "listeners share a feed's bandwidth, even on a cable that's full" {
  var h = House.silent(trunk_capacity: 100)
  expect h.announces(h.a, 1, 100) == nobody
  h.net.subscribe(h.m, picture)
  h.net.subscribe(h.n, picture)
  expect h.trunk_carries(100) and h.net.load(h.trunk.reversed()).reserved == 0
}

test "sources that each fit are refused if they don't fit together" {
  var h = House.silent(trunk_capacity: 100)
  expect h.announces(h.a, 1, 60) == nobody
  expect h.announces(h.b, 1, 41) == nobody
  expect refusal_of(() => h.net.subscribe(h.m, picture)) == of_capacity(h.full_trunk(0, 101), 100)
  expect h.reached_by(h.a, 1).is_empty() and h.reached_by(h.b, 1).is_empty()
}

test "a new feed can't overload its own cable, or the way to a listener" {
  var h = House.silent(trunk_capacity: 100)
  expect h.announces(h.a, 1, 1001) fails CableFull { from: "A", to: "stage", .. }

  expect h.announces(h.a, 1, 60) == nobody
  h.net.subscribe(h.m, picture)
  expect refusal_of(() => h.announces(h.b, 1, 41)) == of_capacity(h.full_trunk(60, 101), 100)
  expect h.reached_by(h.a, 1) == [h.m] and h.crossed_by(h.b, 1).is_empty()
}

test "a feed's new rate replaces its old one, if it fits" {
  var h = House.silent(trunk_capacity: 100)
  expect h.announces(h.a, 1, 60) == nobody
  h.net.subscribe(h.m, picture)
  expect h.announces(h.a, 1, 90) == nobody
  expect refusal_of(() => h.announces(h.a, 1, 101)) == of_capacity(h.full_trunk(90, 101), 100)
  expect h.reached_by(h.a, 1) == [h.m] and h.trunk_carries(90)
}

test "rates whose sum is too large for an Int are refused like any others" {
  most = Int.max_value()
  var net = Network("core")
  for name in ["a", "b", "c"] {
    source = net.add_device(name, net.root(), most)
    net.announce(Feed { source, group: picture }, most)
  }

  wall = net.add_device("wall", net.root(), most)
  expect net.subscribe(wall, picture) fails CableFull { to: "wall", .. }
}
