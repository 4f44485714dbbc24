import ../helpers/house { House, nobody, picture }

test "a trunk carries the sources that anyone behind it wants" {
  var h = House.silent(trunk_capacity: 100)
  expect h.announces(h.a, 1, 60) == nobody
  expect h.announces(h.b, 1, 30) == nobody
  h.net.subscribe(h.m, picture, :only([h.a]))
  expect h.trunk_carries(60)

  h.net.subscribe(h.n, picture, :all_but([h.a]))
  expect h.trunk_carries(90)
  expect h.reached_by(h.a, 1) == [h.m]
  expect h.reached_by(h.b, 1) == [h.n]
  expect h.net.granted(h.n, picture) == [h.b]
}

test "a wish applies to sources that go on the air later" {
  var h = House.silent(trunk_capacity: 100)
  h.net.subscribe(h.m, picture, :only([h.a]))
  h.net.subscribe(h.desk, picture, :all_but([h.a]))
  expect h.net.granted(h.m, picture).is_empty()

  expect h.announces(h.a, 1, 60) == nobody
  expect h.announces(h.b, 1, 5) == nobody
  expect h.reached_by(h.a, 1) == [h.m] and h.reached_by(h.b, 1) == [h.desk]
}

test "a listener can change cameras on a trunk that only has room for one" {
  var h = House.silent(trunk_capacity: 100)
  for camera in [h.a, h.b] { expect h.announces(camera, 1, 100) == nobody }
  h.net.subscribe(h.m, picture, :only([h.a]))
  h.net.subscribe(h.m, picture, :only([h.b]))
  expect h.reached_by(h.a, 1).is_empty() and h.reached_by(h.b, 1) == [h.m]
}

test "a listener keeps its old camera if another listener holds the trunk" {
  var h = House.silent(trunk_capacity: 100)
  for camera in [h.a, h.b] { expect h.announces(camera, 1, 100) == nobody }
  for listener in [h.m, h.n] { h.net.subscribe(listener, picture, :only([h.a])) }

  expect h.net.subscribe(h.m, picture, :only([h.b])) fails _
  expect h.net.granted(h.m, picture) == [h.a]
  expect h.reached_by(h.a, 1) == [h.m, h.n]
}

test "a source that's named twice counts once, and naming none is leaving" {
  var h = House.silent(trunk_capacity: 100)
  expect h.announces(h.a, 1, 60) == nobody
  h.net.subscribe(h.m, picture, :only([h.a, h.a]))
  expect h.trunk_carries(60)

  h.net.subscribe(h.m, picture, :only([]))
  expect h.trunk_carries(0) and h.reached_by(h.a, 1).is_empty()
}

test "the order in which sources are named doesn't change the list of grants" {
  var h = House.silent(trunk_capacity: 100)
  for camera in [h.a, h.b] { expect h.announces(camera, 1, 5) == nobody }
  h.net.subscribe(h.m, picture, :only([h.b, h.a]))
  h.net.subscribe(h.n, picture)
  expect h.net.granted(h.m, picture) == h.net.granted(h.n, picture)
}
