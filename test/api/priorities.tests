import sim
import stagecast { Priority }
import tasks
import ../helpers/house { House, feed, nobody, picture, sound }

test "subscribing again replaces the priority, and leaving forgets it" {
  var h = House.silent()
  expect h.net.standing(h.desk, picture) == :absent

  h.net.subscribe(h.desk, picture, priority: 3)
  expect h.net.standing(h.desk, picture) == :served(3) and h.net.standing(h.desk, sound) == :absent

  h.net.subscribe(h.desk, picture)
  expect h.net.standing(h.desk, picture) == :served(none)

  h.net.subscribe(h.desk, picture, priority: 7)
  if each(true, false) {
    h.net.unsubscribe(h.desk, picture)
  } else {
    h.net.subscribe(h.desk, picture, :only([]), 7)
  }

  expect h.net.standing(h.desk, picture) == :absent
}

test "a refused subscription leaves the old one its priority" {
  var h = House.silent()
  expect h.announces(h.a, 1, 600) == nobody
  h.net.subscribe(h.desk, picture, :only([h.b]), 2)
  expect h.net.subscribe(h.desk, picture, :all, 6) fails _
  expect h.net.standing(h.desk, picture) == :served(2)
}

test "only 1 to 7 can be given as a priority" {
  expect List.filled_by(12, n => n - 2).filter_map(n => Priority.of(n)) == [1, 2, 3, 4, 5, 6, 7]

  sim.allow_panics(1)
  number = each(-1, 0, 8)
  expect tasks.isolated(() => {
    var h = House.silent()
    h.net.subscribe(h.desk, picture, priority: number)
  }) fails tasks.StopReport { reason: :panic, .. }
}

// Each of these would stop building if the call had a result, even one that could be ignored.
test "the calls that were there before priorities still return nothing" {
  var h = House.silent()
  run(() => h.net.announce(feed(h.a, 1), 5))
  run(() => {
    h.net.subscribe(h.desk, picture) catch _ {}
  })

  run(() => h.net.unsubscribe(h.desk, picture))
  run(() => h.net.withdraw(feed(h.a, 1)))
  expect h.crossed_by(h.a, 1).is_empty()
}

fn run<R, E>(call: fn() -> R fails E) -> R fails E { call() }
