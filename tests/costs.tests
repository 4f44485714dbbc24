// Networks in which a small request could take much time or memory.
import stagecast { Feed, Network }
import ./meter { bytes_held, metered }
import ./theater { picture }

test "a feed that nobody wants takes little memory, however far from the root its source is" {
  bytes = metered(() => {
    var net = Network("first"), last = net.root()
    for _ in 0..2000 { last = net.add_switch("switch", last, 1) }
    camera = net.add_device("camera", last, 1)

    before = bytes_held(net)
    net.announce(Feed { source: camera, group: picture }, 1)
    bytes_held(net) - before
  })

  expect 0 < bytes < 2000
}
