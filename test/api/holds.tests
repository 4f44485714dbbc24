// Subscriptions that give way and come back. Each number is a rate in Mbit/s.
import stagecast { Group }
import ../helpers/house { House, feed, firm, holds, listed, megabit, nobody, refusal_of, restores }

test "a picture gives way to the desk, and comes back when the desk leaves" {
  var h = House()
  expect h.takes(h.m, 1, 5) == nobody and h.takes(h.n, 2, 2) == nobody
  expect h.takes(h.desk, 3, firm) == holds([(h.n, 2)])
  expect h.net.standing(h.n, Group(2)) == :on_hold(2)
  expect h.net.granted(h.n, Group(2)).is_empty() and h.reached_by(h.b, 2).is_empty()
  expect h.net.why_on_hold(h.n, Group(2)) == h.full_trunk(608, 1003)

  expect h.leaves(h.desk, 3) == restores([(h.n, 2)])
  expect h.trunk_carries(995) and h.net.why_on_hold(h.n, Group(2)) is none
}

test "an equal priority doesn't give way, and leaving ends a hold for good" {
  var h = House()
  expect h.takes(h.m, 1, 5) == nobody and h.takes(h.n, 2, 2) == nobody
  expect refusal_of(() => h.takes(h.desk, 3, 2)) == h.full_trunk(995, 1003)
  expect h.net.standing(h.desk, Group(3)) == :absent

  expect h.takes(h.desk, 3, 3) == holds([(h.n, 2)])
  expect refusal_of(() => h.takes(h.n, 2, 2)) == h.full_trunk(608, 1003)
  expect h.net.standing(h.n, Group(2)) == :on_hold(2)

  expect h.leaves(h.n, 2) == nobody and h.leaves(h.desk, 3) == nobody
  expect h.net.standing(h.n, Group(2)) == :absent
}

test "the lowest priority stays if dropping it would free nothing" {
  var h = House()
  expect h.takes(h.m, 1, firm) == nobody and h.takes(h.n, 1, 1) == nobody
  expect h.takes(h.m, 2, 4) == nobody
  expect h.takes(h.desk, 3, firm) == holds([(h.m, 2)])
  expect h.reached_by(h.a, 1) == [h.m, h.n]
}

test "a laptop on a thin cable only keeps a camera off the air if it's firm" {
  var h = House()
  expect h.takes(h.laptop, 4, 7) == nobody
  expect h.announces(h.c, 4, 600) == holds([(h.laptop, 4)])
  expect h.net.why_on_hold(h.laptop, Group(4)) == h.full_laptop(0, 600) and h.trunk_carries(0)
  expect h.announces(h.c, 4, 100) == restores([(h.laptop, 4)])

  expect h.takes(h.laptop, 4, firm) == nobody
  expect refusal_of(() => h.announces(h.c, 4, 600)) == h.full_laptop(100, 600)
}

test "nobody gives way to a request that wouldn't fit even so" {
  var h = House()
  expect h.announces(h.c, 4, 500) == nobody
  expect h.takes(h.m, 1, firm) == nobody and h.takes(h.n, 2, 1) == nobody
  expect refusal_of(() => h.takes(h.n, 4, 7)) == h.full_trunk(995, 1100)
  expect h.reached_by(h.b, 2) == [h.n] and h.net.on_hold().is_empty()
}

test "coming back displaces nobody, but subscribing again does" {
  var h = House()
  expect h.announces(h.c, 4, 500) == nobody and h.takes(h.m, 1, 6) == nobody
  expect h.takes(h.n, 4, firm) == holds([(h.m, 1)])
  expect h.takes(h.n, 2, 1) == nobody and h.takes(h.desk, 3, 1) == nobody
  expect h.leaves(h.n, 4) == nobody
  expect h.net.why_on_hold(h.m, Group(1)) == h.full_trunk(403, 1003)

  expect h.takes(h.m, 1, 6) == holds([(h.desk, 3)])
  expect h.reached_by(h.a, 1) == [h.m] and h.trunk_carries(995)
}

test "a subscription goes on hold whole, and comes back when one of its feeds is withdrawn" {
  var h = House()
  expect h.announces(h.console, 1, 8) == nobody and h.takes(h.m, 1, 3) == nobody
  expect h.takes(h.n, 2, firm) == holds([(h.m, 1)])
  expect h.reached_by(h.a, 1).is_empty() and h.reached_by(h.console, 1).is_empty()
  expect h.trunk_carries(395)

  expect h.net.withdraw_and_report(feed(h.console, 1)) == restores([(h.m, 1)])
  expect h.trunk_carries(995)
}

test "a rising rate puts on hold just those that don't fit, and they come back in rank order" {
  var h = House()
  expect h.announces(h.c, 4, 100) == nobody and h.takes(h.n, 4, firm) == nobody
  expect h.takes(h.desk, 3, 1) == nobody and h.takes(h.m, 1, 5) == nobody
  expect h.announces(h.c, 4, 500) == holds([(h.m, 1)]) and h.trunk_carries(508)
  expect h.announces(h.c, 4, 1000) == holds([(h.desk, 3)])
  expect h.net.on_hold() == listed([(h.m, 1), (h.desk, 3)])

  expect h.net.withdraw_and_report(feed(h.c, 4)) == restores([(h.m, 1), (h.desk, 3)])
  expect h.trunk_carries(608)
}

test "those set aside are put back before one on hold is tried, even if it outranks them" {
  var h = House()
  expect h.announces(h.c, 4, 100) == nobody and h.takes(h.n, 4, firm) == nobody
  expect h.takes(h.n, 2, 5) == nobody
  expect h.announces(h.a, 1, 500) == nobody and h.takes(h.m, 1, 6) == nobody
  expect h.announces(h.c, 4, 200) == holds([(h.n, 2)]) and h.takes(h.desk, 3, 1) == nobody

  // The trunk has room for B's 395 or for the desk's 8, but not for both.
  expect h.announces(h.c, 4, 600) == holds([(h.m, 1)]) and h.trunk_carries(608)
}

test "a refusal doesn't name a cable that's only too full for one who would give way" {
  var h = House()
  expect h.takes(h.laptop, 4, 7) == nobody
  expect h.takes(h.m, 1, firm) == nobody and h.takes(h.n, 4, firm) == nobody
  expect refusal_of(() => h.announces(h.c, 4, 500)) == h.full_trunk(600, 1100)
}

// Of several full cables, an announcement names the first listener's. Setting rivals aside reorders
// a group's listeners, so a change in the order that they're found in would change this answer.
test "the same one of two full cables is named after others have given way" {
  var h = House()
  expect h.announces(h.c, 4, 20) == nobody and h.announces(h.b, 4, 20) == nobody
  h.net.subscribe(h.m, Group(4), :only([h.c]), 3)
  h.net.subscribe(h.n, Group(4), :only([each(h.b, h.c)]), 3)
  h.net.subscribe(h.m, Group(4), :only([h.c]), 2)
  left = h.net.add_device("left", h.net.root(), 100 * megabit)
  right = h.net.add_device("right", h.net.root(), 100 * megabit)
  expect h.takes(left, 4, firm) == nobody and h.takes(right, 4, firm) == nobody
  expect h.changes(h.trunk, 10) == holds([(h.n, 4), (h.m, 4)])
  expect refusal_of(() => h.announces(h.c, 4, 200))?.to == "right"
}

test "a hold waits for all of its feeds to fit, even one that has no full cable in its way" {
  var h = House()
  expect h.takes(h.m, 1, 1) == nobody and h.changes(h.trunk, 500) == holds([(h.m, 1)])
  near = h.net.add_device("C", h.booth, 1000 * megabit)
  expect h.announces(near, 1, 300) == nobody
  expect h.net.standing(h.m, Group(1)) == :on_hold(1) and h.net.granted(h.m, Group(1)).is_empty()

  expect h.net.withdraw_and_report(feed(h.a, 1)) == restores([(h.m, 1)])
  expect h.net.granted(h.m, Group(1)) == [near] and h.trunk_carries(0)
}

test "a copy of a network has holds of its own" {
  var h = House()
  expect h.takes(h.m, 1, 5) == nobody and h.takes(h.n, 2, 2) == nobody
  var twin = copy h
  expect twin.takes(h.desk, 3, firm) == holds([(h.n, 2)])
  expect h.net.standing(h.n, Group(2)) == :served(2) and h.trunk_carries(995)
  expect h.net.standing(h.desk, Group(3)) == :absent

  expect h.leaves(h.m, 1) == nobody
  expect twin.net.why_on_hold(h.n, Group(2)) == h.full_trunk(608, 1003)
}
