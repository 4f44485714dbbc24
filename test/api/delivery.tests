import stagecast { Feed }
import ../helpers/house { House, feed, nobody, picture, sound }

test "a feed only reaches the devices that subscribed to its group" {
  var h = House.silent()
  expect h.announces(h.a, 1, 60) == nobody
  h.net.subscribe(h.desk, sound)
  expect h.crossed_by(h.a, 1) == [h.a.uplink()]

  h.net.subscribe(h.m, picture)
  expect h.reached_by(h.a, 1) == [h.m]
  expect h.crossed_by(h.b, 1).is_empty()
}

test "a port mask leads to the listeners" {
  var h = House.silent()
  expect h.announces(h.a, 1, 5) == nobody
  h.net.subscribe(h.m, picture)
  h.net.subscribe(h.desk, picture)

  expect h.net.forward(h.net.root(), feed(h.a, 1)).bits == 0b1
  expect h.net.link_at(h.net.root(), 0) == h.trunk and h.net.switch_at_end(h.trunk) == h.booth
  expect h.net.forward(h.booth, feed(h.a, 1)).bits == 0b1010  // Port 0 is the uplink.
  expect h.net.link_at(h.booth, 3) == h.desk.downlink() and h.net.link_at(h.booth, 5) is none
  expect h.net.switch_at_end(h.desk.downlink()) is none
}

test "a feed is only cut when its last listener leaves, however often another does" {
  var h = House.silent()
  expect h.announces(h.a, 1, 60) == nobody
  h.net.subscribe(h.m, picture)
  for _ in 0..2 { h.net.subscribe(h.n, picture) }

  for _ in 0..2 { h.net.unsubscribe(h.m, picture) }
  expect h.reached_by(h.a, 1) == [h.n]

  h.net.unsubscribe(h.n, picture)
  expect h.crossed_by(h.a, 1) == [h.a.uplink()]
}

test "a subscription waits for a feed, and outlasts it" {
  var h = House.silent()
  h.net.subscribe(h.m, picture)
  for _ in 0..2 {
    expect h.announces(h.a, 1, 60) == nobody
    expect h.reached_by(h.a, 1) == [h.m]
    h.net.withdraw(feed(h.a, 1))
    expect h.crossed_by(h.a, 1).is_empty() and h.trunk_carries(0)
  }
}

test "devices that talk on one group hear each other, and not themselves" {
  var h = House.silent()
  cues = Feed { source: h.n, group: sound }
  notes = Feed { source: h.m, group: sound }
  h.net.announce(cues, 1)
  h.net.subscribe(h.n, sound)
  h.net.subscribe(h.m, sound)
  h.net.announce(notes, 1)

  expect h.net.send(cues).crossed == [h.n.uplink(), h.m.downlink()]
  expect h.net.send(notes).receivers == [h.n]
}
