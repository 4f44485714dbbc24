import ./forwarding { Group }
import ./tree { root }

test "two listeners share a trunk, and it's cut when the last one leaves" {
  var fabric = Fabric("core")
  camera = fabric.add_device("camera", root, 100)
  wings = fabric.add_switch("wings", root, 100)
  left = fabric.add_device("left", wings, 100)
  right = fabric.add_device("right", wings, 100)
  trunk = wings.downlink() else panic("only the root has no parent")
  feed = Feed { source: camera, group: Group(1) }
  stream = Stream { feed, rate: 60 }

  var plan = Plan()
  fabric.plan_start(edit plan, stream, [left])
  fabric.apply(plan)
  expect fabric.follow(feed) == [camera.uplink(), trunk, left.downlink()]

  plan = Plan()
  fabric.plan_join(edit plan, stream, right)
  expect plan.grafts == [(feed, right.downlink())]
  fabric.apply(plan)

  plan = Plan()
  fabric.plan_leave(edit plan, stream, left)
  expect plan.cuts == [(feed, left.downlink())]
  fabric.apply(plan)
  expect fabric.follow(feed) == [camera.uplink(), trunk, right.downlink()]
  expect fabric.ledger.load(trunk).reserved == 60

  plan = Plan()
  fabric.plan_leave(edit plan, stream, right)
  fabric.apply(plan)
  expect fabric.follow(feed) == [camera.uplink()]
  expect fabric.ledger.load(trunk).reserved == 0

  plan = Plan()
  fabric.plan_stop(edit plan, stream)
  fabric.apply(plan)
  expect fabric.follow(feed).is_empty()
  expect fabric.ledger.load(camera.uplink()).reserved == 0
}

test "a plan that overloads one cable opens no ports" {
  var fabric = Fabric("core"), plan = Plan()
  camera = fabric.add_device("camera", root, 100)
  desk = fabric.add_device("desk", root, 10)
  feed = Feed { source: camera, group: Group(1) }
  stream = Stream { feed, rate: 60 }

  fabric.plan_start(edit plan, stream, [desk])
  expect fabric.apply(plan) fails CableFull { from: "core", to: "desk", needed: 60, .. }
  expect fabric.follow(feed).is_empty()
}

test "a plan resizes both directions of a cable, or neither if one carries too much" {
  var fabric = Fabric("core"), plan = Plan()
  camera = fabric.add_device("camera", root, 100)
  desk = fabric.add_device("desk", root, 100)
  stream = Stream { feed: Feed { source: camera, group: Group(1) }, rate: 60 }
  fabric.plan_start(edit plan, stream, [desk])
  fabric.apply(plan)
  link = each(desk.downlink(), desk.uplink())
  links = [desk.downlink(), desk.uplink(), camera.downlink(), camera.uplink()]

  too_small = Plan.resizing(Resize { link, capacity: 59 })
  expect fabric.apply(too_small) fails CableFull { to: "desk", capacity: 59, needed: 60, .. }
  expect links.map(other => fabric.ledger.load(other).capacity) == [100, 100, 100, 100]

  fabric.apply(Plan.resizing(Resize { link, capacity: 60 }))
  expect links.map(other => fabric.ledger.load(other).capacity) == [60, 60, 100, 100]
  expect links.map(other => fabric.ledger.load(other).reserved) == [60, 0, 0, 60]
}
