// The limits that README.md warns of, and the ways around them. Each number is in Mbit/s.
import stagecast { CableFull, Group }
import ../helpers/house { House, feed, firm, holds, nobody, of_capacity, refusal_of }

fn House.full_desk(self, reserved: Int, needed: Int) -> CableFull {
  CableFull { ..@full_laptop(reserved, needed), link: @desk.downlink(), to: "desk" }
}

test "a stray feed puts a whole subscription on hold, until that names its source" {
  var h = House()
  expect h.takes(h.desk, 3, 7) == nobody
  expect h.announces(h.a, 3, 100) == holds([(h.desk, 3)])
  expect h.net.why_on_hold(h.desk, Group(3)) == h.full_desk(0, 108)

  expect h.net.subscribe_and_report(h.desk, Group(3), :only([h.console]), 7) == nobody
  expect h.net.standing(h.desk, Group(3)) == :served(7)
  expect h.net.granted(h.desk, Group(3)) == [h.console] and h.trunk_carries(8)
}

test "a source that withdrew is kept off the air, until the firm listener is given a priority" {
  var h = House()
  expect h.takes(h.m, 1, firm) == nobody and h.net.withdraw_and_report(feed(h.a, 1)) == nobody
  expect h.takes(h.desk, 1, firm) == nobody
  expect refusal_of(() => h.announces(h.a, 1, 600)) == h.full_desk(0, 600)

  expect h.takes(h.desk, 1, 7) == nobody
  expect h.announces(h.a, 1, 600) == holds([(h.desk, 1)])
  expect h.net.granted(h.m, Group(1)) == [h.a] and h.trunk_carries(600)
}

test "a high priority waits for a low one after a capacity is raised, until it's repeated" {
  var h = House()
  expect h.takes(h.m, 1, 7) == nobody and h.takes(h.n, 2, 1) == nobody
  expect h.changes(h.trunk, 500) == holds([(h.m, 1)]) and h.changes(h.trunk, 900) == nobody
  expect h.net.why_on_hold(h.m, Group(1)) == of_capacity(h.full_trunk(395, 995), 900)

  expect h.takes(h.m, 1, 7) == holds([(h.n, 2)])
  expect h.net.standing(h.m, Group(1)) == :served(7) and h.trunk_carries(600)
}

// Beside camera C and the laptop, which the house has already, that's 60 more for each.
test "a switch has 64 ports, and below the root its uplink takes one" {
  var h = House()
  (switch, name) = each((h.net.root(), "stage"), (h.booth, "booth"))
  for _ in 0..59 { _ = h.net.add_device("lamp", switch, 1) }

  var refusals = List<Text>()
  _ = h.net.add_device("lamp", switch, 1) catch none_free { refusals.push("{none_free}") }
  _ = h.net.add_switch("wings", switch, 1) catch none_free { refusals.push("{none_free}") }
  expect refusals == List.filled(2, "all 64 ports of {name} are in use")
}
