import stagecast { Feed }
import ../helpers/theater { picture, sound, theater }

test "a feed only reaches the devices that subscribed to its group" {
  var t = theater()
  t.net.announce(t.wide, 60)
  t.net.subscribe(t.desk, sound)
  expect t.net.send(t.wide).crossed == [t.wide.source.uplink()]

  t.net.subscribe(t.director, picture)
  expect t.net.send(t.wide).receivers == [t.director]
  expect t.net.send(t.close).crossed.is_empty()
}

test "a port mask leads to the listeners" {
  var t = theater()
  t.net.announce(t.wide, 5)
  t.net.subscribe(t.director, picture)
  t.net.subscribe(t.desk, picture)

  expect t.net.forward(t.net.root(), t.wide).bits == 0b10
  expect t.net.link_at(t.net.root(), 1) == t.trunk and t.net.switch_at_end(t.trunk) == t.booth
  expect t.net.forward(t.booth, t.wide).bits == 0b1010  // Port 0 is the uplink.
  expect t.net.link_at(t.booth, 3) == t.desk.downlink() and t.net.link_at(t.booth, 4) is none
  expect t.net.switch_at_end(t.desk.downlink()) is none
}

test "a feed is only cut when its last listener leaves, however often another does" {
  var t = theater()
  t.net.announce(t.wide, 60)
  t.net.subscribe(t.director, picture)
  for _ in 0..2 { t.net.subscribe(t.caller, picture) }

  for _ in 0..2 { t.net.unsubscribe(t.director, picture) }
  expect t.net.send(t.wide).receivers == [t.caller]

  t.net.unsubscribe(t.caller, picture)
  expect t.net.send(t.wide).crossed == [t.wide.source.uplink()]
}

test "a subscription waits for a feed, and outlasts it" {
  var t = theater()
  t.net.subscribe(t.director, picture)
  for _ in 0..2 {
    t.net.announce(t.wide, 60)
    expect t.net.send(t.wide).receivers == [t.director]
    t.net.withdraw(t.wide)
    expect t.net.send(t.wide).crossed.is_empty() and t.net.load(t.trunk).reserved == 0
  }
}

test "devices that talk on one group hear each other, and not themselves" {
  var t = theater()
  cues = Feed { source: t.caller, group: sound }
  notes = Feed { source: t.director, group: sound }
  t.net.announce(cues, 1)
  t.net.subscribe(t.caller, sound)
  t.net.subscribe(t.director, sound)
  t.net.announce(notes, 1)

  expect t.net.send(cues).crossed == [t.caller.uplink(), t.director.downlink()]
  expect t.net.send(notes).receivers == [t.caller]
}
