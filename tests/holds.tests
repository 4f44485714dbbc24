// Subscriptions that give way and come back. Each number is a capacity or a rate in Mbit/s.
//
//     root ─1000─ cameras a, b and c, console
//          ─1000─ booth ─1000─ monitors m and n
//                       ─ 100─ desk, laptop
import stagecast { CableFull, Changes, Device, Feed, Group, Link, Network, Priority, Subscription }

const megabit = 1_000_000
const firm: Priority? = none
const nobody = Changes { put_on_hold: [], restored: [] }

type House {
  net: Network,
  trunk: Link,
  a: Device,
  b: Device,
  c: Device,
  console: Device,
  m: Device,
  n: Device,
  desk: Device,
  laptop: Device,
}

// a sends 600 on group 1, b 395 on group 2, and the console 8 on group 3.
fn House.new() -> House {
  var net = Network("root")
  booth = net.add_switch("booth", net.root(), 1000 * megabit)
  a = net.add_device("A", net.root(), 1000 * megabit)
  b = net.add_device("B", net.root(), 1000 * megabit)
  c = net.add_device("C", net.root(), 1000 * megabit)
  console = net.add_device("console", net.root(), 1000 * megabit)
  m = net.add_device("M", booth, 1000 * megabit)
  n = net.add_device("N", booth, 1000 * megabit)
  desk = net.add_device("desk", booth, 100 * megabit)
  laptop = net.add_device("laptop", booth, 100 * megabit)
  net.announce(feed(a, 1), 600 * megabit)
  net.announce(feed(b, 2), 395 * megabit)
  net.announce(feed(console, 3), 8 * megabit)
  trunk = booth.downlink() else panic("only the root has no parent")
  House { net, trunk, a, b, c, console, m, n, desk, laptop }
}

fn feed(source: Device, group: u32) -> Feed { Feed { source, group: Group(group) } }

fn listed(pairs: [(Device, u32)]) -> List<Subscription> {
  pairs.map(((listener, group)) => Subscription { listener, group: Group(group) })
}

fn holds(pairs: [(Device, u32)]) -> Changes { Changes { put_on_hold: listed(pairs), restored: [] } }

fn restores(pairs: [(Device, u32)]) -> Changes {
  Changes { put_on_hold: [], restored: listed(pairs) }
}

fn House.takes(edit self, listener: Device, group: u32, priority: Priority?) -> Changes {
  @net.subscribe_and_report(listener, Group(group), :all, priority)
}

fn House.leaves(edit self, listener: Device, group: u32) -> Changes {
  @net.unsubscribe_and_report(listener, Group(group))
}

fn House.announces(edit self, source: Device, group: u32, rate: Int) -> Changes {
  @net.announce_and_report(feed(source, group), rate * megabit)
}

fn House.reached_by(self, source: Device, group: u32) -> List<Device> {
  @net.send(feed(source, group)).receivers
}

fn House.trunk_carries(self, rate: Int) -> Bool { @net.load(@trunk).reserved == rate * megabit }

fn House.full_trunk(self, reserved: Int, needed: Int) -> CableFull {
  CableFull {
    link: @trunk,
    from: "root",
    to: "booth",
    capacity: 1000 * megabit,
    reserved: reserved * megabit,
    needed: needed * megabit,
  }
}

fn House.full_laptop(self, reserved: Int, needed: Int) -> CableFull {
  CableFull {
    ..@full_trunk(reserved, needed),
    link: @laptop.downlink(),
    from: "booth",
    to: "laptop",
    capacity: 100 * megabit,
  }
}

fn refusal_of(request: fn() -> Changes fails CableFull) -> CableFull {
  _ = request() catch full { return full }
  panic("expected a refusal")
}

test "a picture gives way to the desk, and comes back when the desk leaves" {
  var h = House()
  expect h.takes(h.m, 1, 5) == nobody and h.takes(h.n, 2, 2) == nobody
  expect h.takes(h.desk, 3, firm) == holds([(h.n, 2)])
  expect h.net.standing(h.n, Group(2)) == :on_hold(2)
  expect h.net.granted(h.n, Group(2)).is_empty() and h.reached_by(h.b, 2).is_empty()
  expect h.net.why_on_hold(h.n, Group(2)) == h.full_trunk(608, 1003)

  expect h.leaves(h.desk, 3) == restores([(h.n, 2)])
  expect h.trunk_carries(995) and h.net.why_on_hold(h.n, Group(2)) is none
}

test "an equal priority doesn't give way, and leaving ends a hold for good" {
  var h = House()
  expect h.takes(h.m, 1, 5) == nobody and h.takes(h.n, 2, 2) == nobody
  expect refusal_of(() => h.takes(h.desk, 3, 2)) == h.full_trunk(995, 1003)
  expect h.net.standing(h.desk, Group(3)) == :absent

  expect h.takes(h.desk, 3, 3) == holds([(h.n, 2)])
  expect refusal_of(() => h.takes(h.n, 2, 2)) == h.full_trunk(608, 1003)
  expect h.net.standing(h.n, Group(2)) == :on_hold(2)

  expect h.leaves(h.n, 2) == nobody and h.leaves(h.desk, 3) == nobody
  expect h.net.standing(h.n, Group(2)) == :absent
}

test "the lowest priority stays if dropping it would free nothing" {
  var h = House()
  expect h.takes(h.m, 1, firm) == nobody and h.takes(h.n, 1, 1) == nobody
  expect h.takes(h.m, 2, 4) == nobody
  expect h.takes(h.desk, 3, firm) == holds([(h.m, 2)])
  expect h.reached_by(h.a, 1) == [h.m, h.n]
}

test "a laptop on a thin cable only keeps a camera off the air if it's firm" {
  var h = House()
  expect h.takes(h.laptop, 4, 7) == nobody
  expect h.announces(h.c, 4, 600) == holds([(h.laptop, 4)])
  expect h.net.why_on_hold(h.laptop, Group(4)) == h.full_laptop(0, 600) and h.trunk_carries(0)
  expect h.announces(h.c, 4, 100) == restores([(h.laptop, 4)])

  expect h.takes(h.laptop, 4, firm) == nobody
  expect refusal_of(() => h.announces(h.c, 4, 600)) == h.full_laptop(100, 600)
}

test "nobody gives way to a request that wouldn't fit even so" {
  var h = House()
  expect h.announces(h.c, 4, 500) == nobody
  expect h.takes(h.m, 1, firm) == nobody and h.takes(h.n, 2, 1) == nobody
  expect refusal_of(() => h.takes(h.n, 4, 7)) == h.full_trunk(995, 1100)
  expect h.reached_by(h.b, 2) == [h.n] and h.net.on_hold().is_empty()
}

test "coming back displaces nobody, but subscribing again does" {
  var h = House()
  expect h.announces(h.c, 4, 500) == nobody and h.takes(h.m, 1, 6) == nobody
  expect h.takes(h.n, 4, firm) == holds([(h.m, 1)])
  expect h.takes(h.n, 2, 1) == nobody and h.takes(h.desk, 3, 1) == nobody
  expect h.leaves(h.n, 4) == nobody
  expect h.net.why_on_hold(h.m, Group(1)) == h.full_trunk(403, 1003)

  expect h.takes(h.m, 1, 6) == holds([(h.desk, 3)])
  expect h.reached_by(h.a, 1) == [h.m] and h.trunk_carries(995)
}

test "a subscription goes on hold whole, and comes back when one of its feeds is withdrawn" {
  var h = House()
  expect h.announces(h.console, 1, 8) == nobody and h.takes(h.m, 1, 3) == nobody
  expect h.takes(h.n, 2, firm) == holds([(h.m, 1)])
  expect h.reached_by(h.a, 1).is_empty() and h.reached_by(h.console, 1).is_empty()
  expect h.trunk_carries(395)

  expect h.net.withdraw_and_report(feed(h.console, 1)) == restores([(h.m, 1)])
  expect h.trunk_carries(995)
}

test "a rising rate puts on hold just those that don't fit, and they come back in rank order" {
  var h = House()
  expect h.announces(h.c, 4, 100) == nobody and h.takes(h.n, 4, firm) == nobody
  expect h.takes(h.desk, 3, 1) == nobody and h.takes(h.m, 1, 5) == nobody
  expect h.announces(h.c, 4, 500) == holds([(h.m, 1)]) and h.trunk_carries(508)
  expect h.announces(h.c, 4, 1000) == holds([(h.desk, 3)])
  expect h.net.on_hold() == listed([(h.m, 1), (h.desk, 3)])

  expect h.net.withdraw_and_report(feed(h.c, 4)) == restores([(h.m, 1), (h.desk, 3)])
  expect h.trunk_carries(608)
}

test "those set aside are put back before one on hold is tried, even if it outranks them" {
  var h = House()
  expect h.announces(h.c, 4, 100) == nobody and h.takes(h.n, 4, firm) == nobody
  expect h.takes(h.n, 2, 5) == nobody
  expect h.announces(h.a, 1, 500) == nobody and h.takes(h.m, 1, 6) == nobody
  expect h.announces(h.c, 4, 200) == holds([(h.n, 2)]) and h.takes(h.desk, 3, 1) == nobody

  // The trunk has room for B's 395 or for the desk's 8, but not for both.
  expect h.announces(h.c, 4, 600) == holds([(h.m, 1)]) and h.trunk_carries(608)
}

test "a refusal doesn't name a cable that's only too full for one who would give way" {
  var h = House()
  expect h.takes(h.laptop, 4, 7) == nobody
  expect h.takes(h.m, 1, firm) == nobody and h.takes(h.n, 4, firm) == nobody
  expect refusal_of(() => h.announces(h.c, 4, 500)) == h.full_trunk(600, 1100)
}
