import ../helpers/theater { picture, theater }

test "a trunk carries the sources that anyone behind it wants" {
  var t = theater()
  t.net.announce(t.wide, 60)
  t.net.announce(t.close, 30)
  t.net.subscribe(t.director, picture, :only([t.wide.source]))
  expect t.net.load(t.trunk).reserved == 60

  t.net.subscribe(t.caller, picture, :all_but([t.wide.source]))
  expect t.net.load(t.trunk).reserved == 90
  expect t.net.send(t.wide).receivers == [t.director]
  expect t.net.send(t.close).receivers == [t.caller]
  expect t.net.granted(t.caller, picture) == [t.close.source]
}

test "a wish applies to sources that go on the air later" {
  var t = theater()
  t.net.subscribe(t.director, picture, :only([t.wide.source]))
  t.net.subscribe(t.desk, picture, :all_but([t.wide.source]))
  expect t.net.granted(t.director, picture).is_empty()

  t.net.announce(t.wide, 60)
  t.net.announce(t.close, 5)
  expect t.net.send(t.wide).receivers == [t.director] and t.net.send(t.close).receivers == [t.desk]
}

test "a listener can change cameras on a trunk that only has room for one" {
  var t = theater()
  for feed in [t.wide, t.close] { t.net.announce(feed, 100) }
  t.net.subscribe(t.director, picture, :only([t.wide.source]))
  t.net.subscribe(t.director, picture, :only([t.close.source]))
  expect t.net.send(t.wide).receivers.is_empty() and t.net.send(t.close).receivers == [t.director]
}

test "a listener keeps its old camera if another listener holds the trunk" {
  var t = theater()
  for feed in [t.wide, t.close] { t.net.announce(feed, 100) }
  for listener in [t.director, t.caller] {
    t.net.subscribe(listener, picture, :only([t.wide.source]))
  }

  expect t.net.subscribe(t.director, picture, :only([t.close.source])) fails _
  expect t.net.granted(t.director, picture) == [t.wide.source]
  expect t.net.send(t.wide).receivers == [t.director, t.caller]
}

test "a source that's named twice counts once, and naming none is leaving" {
  var t = theater()
  t.net.announce(t.wide, 60)
  t.net.subscribe(t.director, picture, :only([t.wide.source, t.wide.source]))
  expect t.net.load(t.trunk).reserved == 60

  t.net.subscribe(t.director, picture, :only([]))
  expect t.net.load(t.trunk).reserved == 0 and t.net.send(t.wide).receivers.is_empty()
}

test "the order in which sources are named doesn't change the list of grants" {
  var t = theater()
  for feed in [t.wide, t.close] { t.net.announce(feed, 5) }
  t.net.subscribe(t.director, picture, :only([t.close.source, t.wide.source]))
  t.net.subscribe(t.caller, picture)
  expect t.net.granted(t.director, picture) == t.net.granted(t.caller, picture)
}
