// The network that the example tests share. Each number is a capacity or a rate in Mbit/s.
//
//    stage ─1000─ cameras a, b and c, console
//          ─1000─ booth ─1000─ monitors m and n
//                       ─ 100─ desk, laptop
import stagecast {
  CableFull, Changes, Device, Feed, Group, Link, Network, Priority, Subscription, Switch,
}

pub const megabit = 1_000_000
pub const picture = Group(1)
pub const sound = Group(2)
pub const firm: Priority? = none
pub const nobody = Changes { put_on_hold: [], restored: [] }

pub data House {
  net: Network,
  booth: Switch,
  trunk: Link,
  a: Device,
  b: Device,
  c: Device,
  console: Device,
  m: Device,
  n: Device,
  desk: Device,
  laptop: Device,
}

// a sends 600 on group 1, b 395 on group 2, and the console 8 on group 3.
pub fn House.new() -> House {
  var h = House.silent()
  h.net.announce(feed(h.a, 1), 600 * megabit)
  h.net.announce(feed(h.b, 2), 395 * megabit)
  h.net.announce(feed(h.console, 3), 8 * megabit)
  h
}

// Nothing is on the air yet.
pub fn House.silent(trunk_capacity: Int = 1000) -> House {
  var net = Network("stage")
  booth = net.add_switch("booth", net.root(), trunk_capacity * megabit)
  a = net.add_device("A", net.root(), 1000 * megabit)
  b = net.add_device("B", net.root(), 1000 * megabit)
  c = net.add_device("C", net.root(), 1000 * megabit)
  console = net.add_device("console", net.root(), 1000 * megabit)
  m = net.add_device("M", booth, 1000 * megabit)
  n = net.add_device("N", booth, 1000 * megabit)
  desk = net.add_device("desk", booth, 100 * megabit)
  laptop = net.add_device("laptop", booth, 100 * megabit)
  trunk = booth.downlink() else panic("only the root has no parent")
  House { net, booth, trunk, a, b, c, console, m, n, desk, laptop }
}

pub fn feed(source: Device, group: u32) -> Feed { Feed { source, group: Group(group) } }

pub fn listed(pairs: [(Device, u32)]) -> List<Subscription> {
  pairs.map(((listener, group)) => Subscription { listener, group: Group(group) })
}

pub fn holds(pairs: [(Device, u32)]) -> Changes {
  Changes { put_on_hold: listed(pairs), restored: [] }
}

pub fn restores(pairs: [(Device, u32)]) -> Changes {
  Changes { put_on_hold: [], restored: listed(pairs) }
}

pub fn House.takes(edit self, listener: Device, group: u32, priority: Priority?) -> Changes {
  @net.subscribe_and_report(listener, Group(group), :all, priority)
}

pub fn House.leaves(edit self, listener: Device, group: u32) -> Changes {
  @net.unsubscribe_and_report(listener, Group(group))
}

pub fn House.announces(edit self, source: Device, group: u32, rate: Int) -> Changes {
  @net.announce_and_report(feed(source, group), rate * megabit)
}

pub fn House.changes(edit self, link: Link, capacity: Int) -> Changes {
  @net.set_capacity_and_report(link, capacity * megabit)
}

pub fn House.reached_by(self, source: Device, group: u32) -> List<Device> {
  @net.send(feed(source, group)).receivers
}

pub fn House.crossed_by(self, source: Device, group: u32) -> List<Link> {
  @net.send(feed(source, group)).crossed
}

pub fn House.trunk_carries(self, rate: Int) -> Bool { @net.load(@trunk).reserved == rate * megabit }

pub fn House.full_trunk(self, reserved: Int, needed: Int) -> CableFull {
  CableFull {
    link: @trunk,
    from: "stage",
    to: "booth",
    capacity: 1000 * megabit,
    reserved: reserved * megabit,
    needed: needed * megabit,
  }
}

pub fn House.full_laptop(self, reserved: Int, needed: Int) -> CableFull {
  CableFull {
    ..@full_trunk(reserved, needed),
    link: @laptop.downlink(),
    from: "booth",
    to: "laptop",
    capacity: 100 * megabit,
  }
}

pub fn of_capacity(take full: CableFull, capacity: Int) -> CableFull {
  CableFull { ..full, capacity: capacity * megabit }
}

// Makes a request, and returns none if it's granted.
pub fn refusal_of<R>(request: fn() -> R fails CableFull) -> CableFull? {
  _ = request() catch full { return full }
  none
}
