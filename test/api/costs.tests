// Networks in which a small request could take much time or memory.
import stagecast { Device, Feed, Group, Network, Priority }
import ../helpers/meter { bytes_held, metered, steps_to }
import ../helpers/house { House, picture, sound }

test "a feed that nobody wants takes little memory, however far from the root its source is" {
  bytes = metered(() => {
    var net = Network("first"), last = net.root()
    for _ in 0..2000 { last = net.add_switch("switch", last, 1) }
    camera = net.add_device("camera", last, 1)

    before = bytes_held(net)
    net.announce(Feed { source: camera, group: picture }, 1)
    bytes_held(net) - before
  })

  expect 0 < bytes < 2000
}

test "announcing a feed and listing one grant don't go through the rest of the group" {
  var net = Network("first"), last = net.root(), headsets = List<Device>()
  for _ in 0..2000 {
    last = net.add_switch("switch", last, 10)
    headsets.push(net.add_device("headset", last, 10))
  }

  // They talk in pairs.
  for n, headset in headsets { net.subscribe(headset, sound, :only([headsets[n ^ 1]])) }
  for source in headsets[1..] { net.announce(Feed { source, group: sound }, 1) }

  steps = match each("announce", "granted") {
    "announce" => steps_to(() => net.announce(Feed { source: headsets[0], group: sound }, 1))
    else => steps_to(() => { expect net.granted(headsets[0], sound) == [headsets[1]] })
  }

  expect steps < 2 * headsets.size
}

test "a switch gives back its memory when its listener has left" {
  priority = Priority.of(each(0, 1))
  (before, after) = metered(() => {
    var h = House.silent()
    groups = List.filled_by(100, n => Group(u32(n)))
    for group in groups { h.net.announce(Feed { source: h.a, group }, 1) }

    // The first listener's visit lets the network make room for this many groups.
    var held = List<Int>()
    for listener in [h.b, h.m] {
      for group in groups { h.net.subscribe(listener, group, :all, priority) }
      for group in groups { h.net.unsubscribe(listener, group) }
      held.push(bytes_held(h.net))
    }

    (held[0], held[1])
  })

  expect after - before < 1000
}
