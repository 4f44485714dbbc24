fn Tree.names_upstream(self, listener: Device, source: Device) -> List<Text> {
  var names = List<Text>(), node = listener.node
  while node != source.node {
    ends = @ends(@link_into(node, source))
    expect ends.to == node
    node = ends.from
    names.push(@name(node))
  }

  names
}

test "the way to a source climbs only as far as it has to" {
  var tree = Tree("core")
  stage = tree.add_switch("stage", root)
  pit = tree.add_switch("pit", stage)
  booth = tree.add_switch("booth", root)
  camera = tree.add_device("camera", pit)
  monitor = tree.add_device("monitor", stage)
  desk = tree.add_device("desk", booth)

  expect tree.names_upstream(desk, camera) == ["booth", "core", "stage", "pit", "camera"]
  expect tree.names_upstream(monitor, camera) == ["stage", "pit", "camera"]
  expect tree.names_upstream(camera, monitor) == ["pit", "stage", "monitor"]
}

test "a cable takes the parent's next port, and the child's port 0" {
  var tree = Tree("core")
  desk = tree.add_device("desk", root)
  stage = tree.add_switch("stage", root)
  down = stage.downlink() else panic("only the root has no parent")

  expect tree.links_from(root.node) == [desk.downlink(), down]
  expect tree.ends(down) == Ends { from: root.node, port: 1, to: stage.node }
  expect tree.ends(down.reversed()) == Ends { from: stage.node, port: 0, to: root.node }
  expect stage.uplink() == down.reversed() and root.uplink() is none
}

test "a switch's uplink counts as one of its 64 ports" {
  var tree = Tree("core")
  stage = tree.add_switch("stage", root)
  for n in 0..63 { _ = tree.add_device("lamp {n}", stage) }

  before = tree
  expect tree.add_device("one more", stage) fails NoFreePort { switch_name: "stage" }
  expect tree == before
}
