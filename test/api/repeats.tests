// Subscriptions that are made again. Each number is a capacity or a rate in Mbit/s.
import stagecast { Changes, Group, Sources }
import ../helpers/house { House, firm, holds, listed, nobody, of_capacity, refusal_of }

test "a repeat keeps its place" {
  var h = House()
  expect h.takes(h.m, 1, 4) == nobody and h.takes(h.n, 2, 4) == nobody
  again = each(Sources.all, Sources.all_but([]), Sources.all_but([h.m]))
  expect h.net.subscribe_and_report(h.m, Group(1), again, 4) == nobody
  expect h.takes(h.desk, 3, firm) == holds([(h.n, 2)])
}

fn House.after_asking_again(take self, again: Sources) -> Changes {
  expect @net.subscribe_and_report(@m, Group(1), :only([@a, @b]), 4) == nobody
  expect @takes(@n, 2, 4) == nobody
  expect @net.subscribe_and_report(@m, Group(1), again, 4) == nobody
  @takes(@desk, 3, firm)
}

test "a repeat may name its sources in any order, twice, or along with its own device" {
  h = House()
  expect h.after_asking_again(:only([h.b, h.a, h.a, h.m])) == holds([(h.n, 2)])
}

test "asking for other sources is no repeat, even if the same ones are granted" {
  h = House()
  expect h.after_asking_again(each(Sources.only([h.a]), Sources.all)) == holds([(h.m, 1)])
}

test "a repeat on hold is refused or claims room, and keeps its age" {
  var h = House()
  expect h.takes(h.m, 1, 4) == nobody and h.takes(h.n, 1, 4) == nobody
  expect h.changes(h.trunk, 500) == holds([(h.m, 1), (h.n, 1)])
  expect refusal_of(() => h.takes(h.m, 1, 4)) == of_capacity(h.full_trunk(0, 600), 500)

  expect h.takes(h.n, 2, 1) == nobody and h.changes(h.trunk, 700) == nobody
  expect h.takes(h.m, 1, 4)
    == Changes { put_on_hold: listed([(h.n, 2)]), restored: listed([(h.n, 1)]) }
  expect h.changes(h.trunk, 300) == holds([(h.m, 1), (h.n, 1)])
}

test "naming every device isn't the same as asking for all, since more may be plugged in" {
  var h = House()
  expect h.takes(h.m, 1, 4) == nobody and h.takes(h.n, 2, 4) == nobody
  h.net.subscribe(h.m, Group(1), :only([h.a, h.b, h.c, h.console, h.n, h.desk, h.laptop]), 4)
  expect h.takes(h.desk, 3, firm) == holds([(h.m, 1)])
}

test "asking for nobody repeats a subscription to just the device itself" {
  var h = House()
  h.net.subscribe(h.m, Group(1), :only([h.m]), 4)
  h.net.subscribe(h.m, Group(1), :only([]), 4)
  expect h.net.standing(h.m, Group(1)) == :served(4)

  h.net.subscribe(h.m, Group(1), :only([]), 5)
  expect h.net.standing(h.m, Group(1)) == :absent
}

test "asking for nobody repeats a firm subscription to the device itself, but doesn't start one" {
  var h = House()
  expect h.net.subscribe_and_report(h.m, Group(1), :only([h.m])) == nobody
  expect h.net.subscribe_and_report(h.m, Group(1), :only([])) == nobody
  expect h.net.standing(h.m, Group(1)) == :served(firm) and h.net.granted(h.m, Group(1)).is_empty()

  expect h.leaves(h.m, 1) == nobody and h.net.standing(h.m, Group(1)) == :absent
  expect h.net.subscribe_and_report(h.m, Group(1), :only([])) == nobody
  expect h.net.standing(h.m, Group(1)) == :absent
}
