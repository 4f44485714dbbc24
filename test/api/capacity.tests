// Cables whose capacities are changed. Each number is a capacity or a rate in Mbit/s.
import sim
import stagecast { CableFull, Changes, Group, Link }
import tasks
import ../helpers/house {
  House, firm, holds, listed, megabit, nobody, of_capacity, refusal_of, restores,
}

fn House.carries(self, link: Link, reserved: Int, capacity: Int) -> Bool {
  load = @net.load(link)
  load.reserved == reserved * megabit and load.capacity == capacity * megabit
}

fn House.full_camera(self, reserved: Int, needed: Int) -> CableFull {
  CableFull { ..@full_trunk(reserved, needed), link: @a.uplink(), from: "A", to: "stage" }
}

fn reversed(full: CableFull) -> CableFull {
  CableFull { ..full, link: full.link.reversed(), from: full.to, to: full.from }
}

test "a hold's reason gives the new capacity, until that's enough to restore it" {
  var h = House()
  expect h.takes(h.m, 1, 5) == nobody and h.takes(h.n, 2, 2) == nobody
  expect h.takes(h.desk, 3, firm) == holds([(h.n, 2)])
  expect h.changes(h.trunk, 1002) == nobody
  expect h.net.why_on_hold(h.n, Group(2)) == of_capacity(h.full_trunk(608, 1003), 1002)

  expect h.changes(h.trunk, 1003) == restores([(h.n, 2)])
  expect h.trunk_carries(1003) and h.reached_by(h.b, 2) == [h.n]
}

test "a lower capacity may put one on hold and so restore another" {
  var h = House()
  expect h.takes(h.m, 1, 5) == nobody and h.takes(h.n, 2, 2) == nobody
  expect h.changes(h.trunk, 995) == nobody
  expect h.changes(h.trunk, 994) == holds([(h.n, 2)])
  expect h.changes(h.trunk, 500)
    == Changes { put_on_hold: listed([(h.m, 1)]), restored: listed([(h.n, 2)]) }
  expect h.trunk_carries(395)

  expect h.changes(h.trunk, 500) == nobody
  expect h.changes(h.trunk, 1000) == restores([(h.m, 1)])
}

test "the lowest priority stays if it fits what's left of a thinner cable" {
  var h = House()
  expect h.changes(h.trunk, 2000) == nobody
  expect h.takes(h.m, 1, 5) == nobody and h.takes(h.n, 2, 2) == nobody
  expect h.takes(h.desk, 3, 1) == nobody
  expect h.changes(h.trunk, 610) == holds([(h.n, 2)]) and h.trunk_carries(608)
}

test "both directions change, and their holds are listed together in rank order" {
  var h = House()
  expect h.announces(h.m, 4, 700) == nobody
  expect h.takes(h.console, 4, 3) == nobody and h.takes(h.n, 1, 6) == nobody
  expect h.changes(h.trunk.reversed(), 500) == holds([(h.n, 1), (h.console, 4)])
  expect h.carries(h.trunk, 0, 500) and h.carries(h.trunk.reversed(), 0, 500)
  expect h.carries(h.m.uplink(), 700, 1000)
}

test "a device's cable can be changed, and a request that was refused has to be made again" {
  var h = House()
  expect refusal_of(() => h.takes(h.laptop, 2, firm)) == h.full_laptop(0, 395)
  expect h.changes(h.laptop.downlink(), 400) == nobody
  expect h.net.standing(h.laptop, Group(2)) == :absent
  expect h.takes(h.laptop, 2, firm) == nobody and h.net.granted(h.laptop, Group(2)) == [h.b]

  expect refusal_of(() => h.announces(h.a, 1, 1200)) == h.full_camera(600, 1200)
  expect h.changes(h.a.uplink(), 2000) == nobody
  expect h.announces(h.a, 1, 1200) == nobody
}

test "subscriptions keep their priorities and ages through changes of capacity" {
  var h = House()
  expect h.takes(h.n, 2, 4) == nobody and h.takes(h.m, 1, 4) == nobody
  expect h.changes(h.trunk, 300) == holds([(h.n, 2), (h.m, 1)])
  expect h.changes(h.trunk, 700) == restores([(h.n, 2)])
  expect h.net.why_on_hold(h.m, Group(1)) == of_capacity(h.full_trunk(395, 995), 700)
  expect h.net.standing(h.n, Group(2)) == :served(4)
}

test "one on hold that asks for fewer sources may put a lower priority on hold" {
  var h = House()
  expect h.announces(h.console, 1, 8) == nobody and h.takes(h.m, 1, 6) == nobody
  expect h.changes(h.trunk, 500) == holds([(h.m, 1)])
  expect h.takes(h.n, 2, 1) == nobody and h.changes(h.trunk, 700) == nobody
  expect h.net.why_on_hold(h.m, Group(1)) == of_capacity(h.full_trunk(395, 1003), 700)

  expect h.net.subscribe_and_report(h.m, Group(1), :only([h.a]), 6) == holds([(h.n, 2)])
  expect h.net.granted(h.m, Group(1)) == [h.a] and h.trunk_carries(600)
}

test "a capacity that's too small for a firm subscription is refused, and nothing changes" {
  var h = House()
  link = each(h.trunk, h.trunk.reversed())
  expect h.takes(h.m, 1, firm) == nobody and h.takes(h.n, 2, 2) == nobody
  expect refusal_of(() => h.changes(link, 599)) == of_capacity(h.full_trunk(995, 600), 599)
  expect h.carries(h.trunk, 995, 1000) and h.carries(h.trunk.reversed(), 0, 1000)
  expect h.reached_by(h.a, 1) == [h.m] and h.reached_by(h.b, 2) == [h.n]

  expect h.changes(link, 600) == holds([(h.n, 2)])
}

test "a source's own cable has to fit its feeds, even with no listeners" {
  var h = House()
  link = each(h.a.uplink(), h.a.downlink())
  expect refusal_of(() => h.changes(link, 599)) == of_capacity(h.full_camera(600, 600), 599)
  expect h.carries(h.a.uplink(), 600, 1000)

  h.net.set_capacity(link, 600 * megabit)
  expect h.carries(h.a.uplink(), 600, 600)
}

test "a capacity that's too small both ways is refused in the direction that needs more" {
  var h = House()
  expect h.announces(h.m, 4, 700) == nobody
  expect h.takes(h.console, 4, firm) == nobody and h.takes(h.n, 1, firm) == nobody
  if each(false, true) { expect h.takes(h.b, 4, 1) == nobody }

  link = each(h.trunk, h.trunk.reversed())
  expect refusal_of(() => h.changes(link, 500))
    == reversed(of_capacity(h.full_trunk(700, 700), 500))
}

test "a refused capacity says what would do, and a tie goes to the direction that was named" {
  var h = House()
  expect h.takes(h.m, 1, firm) == nobody and h.takes(h.n, 2, 2) == nobody
  down = refusal_of(() => h.changes(h.trunk, 500)) else panic("expected a refusal")
  expect down == of_capacity(h.full_trunk(995, 600), 500)
  expect "{down}"
    == "the cable from stage to booth can't be lowered to 500 Mbit/s: it needs at least 600 Mbit/s"

  expect h.announces(h.m, 4, 700) == nobody and h.takes(h.console, 4, firm) == nobody
  up = refusal_of(() => h.changes(h.trunk, 500)) else panic("expected a refusal")
  expect up == reversed(of_capacity(h.full_trunk(700, 700), 500))
  expect "{up}"
    == "the cable from booth to stage can't be lowered to 500 Mbit/s: it needs at least 700 Mbit/s"

  expect h.changes(h.trunk, 700) == holds([(h.n, 2)]) and h.announces(h.m, 4, 600) == nobody
  tie = of_capacity(h.full_trunk(600, 600), 500)
  expect refusal_of(() => h.changes(h.trunk, 500)) == tie
  expect refusal_of(() => h.changes(h.trunk.reversed(), 500)) == reversed(tie)
}

test "any other refusal says that the cable is full, even if it has no room at all" {
  var h = House()
  expect h.takes(h.m, 1, firm) == nobody and h.changes(h.trunk, 600) == nobody
  full = refusal_of(() => h.takes(h.desk, 3, firm)) else panic("expected a refusal")
  expect "{full}"
    == "the cable from stage to booth is full: it carries 600 Mbit/s of 600 Mbit/s, "
      + "and would need 608 Mbit/s"
}

test "any capacity above 0 can be given" {
  var h = House()
  expect h.takes(h.m, 1, 5) == nobody
  expect h.net.set_capacity_and_report(h.trunk, 1) == holds([(h.m, 1)])
  expect h.net.set_capacity_and_report(h.trunk, Int.max_value()) == restores([(h.m, 1)])
}

test "a capacity of 0 or less can't be given" {
  sim.allow_panics(1)
  capacity = each(0, -1)
  expect tasks.isolated(() => {
    var h = House()
    h.net.set_capacity(h.trunk, capacity)
  }) fails tasks.StopReport { reason: :panic, .. }
}

test "a lower priority that came back after a refusal still gives way" {
  var h = House()
  expect h.takes(h.m, 1, firm) == nobody
  expect h.takes(h.n, 1, 1) == nobody and h.leaves(h.n, 1) == nobody
  expect refusal_of(() => h.changes(h.trunk, 599)) == of_capacity(h.full_trunk(600, 600), 599)

  expect h.takes(h.n, 1, 1) == nobody and h.leaves(h.m, 1) == nobody
  expect h.changes(h.trunk, 599) == holds([(h.n, 1)])
  expect h.net.why_on_hold(h.n, Group(1)) == of_capacity(h.full_trunk(0, 600), 599)
}
