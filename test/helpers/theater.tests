// The network that the example tests share. Each number is a cable's capacity.
//
//     core ─1000─ stage ─1000─ wide, close
//          ─ 100─ booth ─1000─ director, caller
//                       ─  10─ desk
import stagecast { Device, Feed, Group, Link, Network, Switch }

pub const picture = Group(1)
pub const sound = Group(2)

pub data Theater {
  net: Network,
  booth: Switch,
  trunk: Link,
  wide: Feed,
  close: Feed,
  director: Device,
  caller: Device,
  desk: Device,
}

pub fn theater() -> Theater {
  var net = Network("core")
  stage = net.add_switch("stage", net.root(), 1000)
  booth = net.add_switch("booth", net.root(), 100)
  wide = Feed { source: net.add_device("wide", stage, 1000), group: picture }
  close = Feed { source: net.add_device("close", stage, 1000), group: picture }
  director = net.add_device("director", booth, 1000)
  caller = net.add_device("caller", booth, 1000)
  desk = net.add_device("desk", booth, 10)
  trunk = booth.downlink() else panic("only the root has no parent")
  Theater { net, booth, trunk, wide, close, director, caller, desk }
}
