import stagecast { CableFull, Feed, Network }
import ../helpers/theater { picture, theater }

test "a refusal names the full cable" {
  var t = theater(), message = ""
  t.net.announce(t.wide, 60)
  t.net.subscribe(t.desk, picture) catch full { message = "{full}" }
  expect message
    == "the cable from booth to desk is full: it carries 0 bit/s of 10 bit/s, and would need 60 bit/s"
  expect t.net.load(t.trunk).reserved == 0
}

test "listeners share a feed's bandwidth, even on a cable that's full" {
  var t = theater()
  t.net.announce(t.wide, 100)
  t.net.subscribe(t.director, picture)
  t.net.subscribe(t.caller, picture)
  expect t.net.load(t.trunk).reserved == 100 and t.net.load(t.trunk.reversed()).reserved == 0
}

test "sources that each fit are refused if they don't fit together" {
  var t = theater()
  t.net.announce(t.wide, 60)
  t.net.announce(t.close, 41)
  expect t.net.subscribe(t.director, picture) fails CableFull { to: "booth", needed: 101, .. }
  expect t.net.send(t.wide).receivers.is_empty() and t.net.send(t.close).receivers.is_empty()
}

test "a new feed can't overload its own cable, or the way to a listener" {
  var t = theater()
  expect t.net.announce(t.wide, 1001) fails CableFull { from: "wide", to: "stage", .. }

  t.net.announce(t.wide, 60)
  t.net.subscribe(t.director, picture)
  expect t.net.announce(t.close, 41) fails CableFull { to: "booth", reserved: 60, needed: 101, .. }
  expect t.net.send(t.wide).receivers == [t.director] and t.net.send(t.close).crossed.is_empty()
}

test "a feed's new rate replaces its old one, if it fits" {
  var t = theater()
  t.net.announce(t.wide, 60)
  t.net.subscribe(t.director, picture)
  t.net.announce(t.wide, 90)
  expect t.net.announce(t.wide, 101) fails CableFull { reserved: 90, needed: 101, .. }
  expect t.net.send(t.wide).receivers == [t.director] and t.net.load(t.trunk).reserved == 90
}

test "rates whose sum is too large for an Int are refused like any others" {
  most = Int.max_value()
  var net = Network("core")
  for name in ["a", "b", "c"] {
    source = net.add_device(name, net.root(), most)
    net.announce(Feed { source, group: picture }, most)
  }

  wall = net.add_device("wall", net.root(), most)
  expect net.subscribe(wall, picture) fails CableFull { to: "wall", .. }
}
