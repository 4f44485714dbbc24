import sim
import stagecast { Priority }
import tasks
import ../helpers/theater { picture, sound, theater }

test "subscribing again replaces the priority, and leaving forgets it" {
  var t = theater()
  expect t.net.standing(t.desk, picture) == :absent

  t.net.subscribe(t.desk, picture, priority: 3)
  expect t.net.standing(t.desk, picture) == :served(3) and t.net.standing(t.desk, sound) == :absent

  t.net.subscribe(t.desk, picture)
  expect t.net.standing(t.desk, picture) == :served(none)

  t.net.subscribe(t.desk, picture, priority: 7)
  if each(true, false) {
    t.net.unsubscribe(t.desk, picture)
  } else {
    t.net.subscribe(t.desk, picture, :only([]), 7)
  }

  expect t.net.standing(t.desk, picture) == :absent
}

test "a refused subscription leaves the old one its priority" {
  var t = theater()
  t.net.announce(t.wide, 60)
  t.net.subscribe(t.desk, picture, :only([t.close.source]), 2)
  expect t.net.subscribe(t.desk, picture, :all, 6) fails _
  expect t.net.standing(t.desk, picture) == :served(2)
}

test "only 1 to 7 can be given as a priority" {
  expect List.filled_by(12, n => n - 2).filter_map(n => Priority.of(n)) == [1, 2, 3, 4, 5, 6, 7]

  sim.allow_panics(1)
  number = each(-1, 0, 8)
  expect tasks.isolated(() => {
    var t = theater()
    t.net.subscribe(t.desk, picture, priority: number)
  }) fails tasks.StopReport { reason: :panic, .. }
}

// Each of these would stop building if the call had a result, even one that could be ignored.
test "the calls that were there before priorities still return nothing" {
  var t = theater()
  run(() => t.net.announce(t.wide, 5))
  run(() => {
    t.net.subscribe(t.desk, picture) catch _ {}
  })

  run(() => t.net.unsubscribe(t.desk, picture))
  run(() => t.net.withdraw(t.wide))
  expect t.net.send(t.wide).crossed.is_empty()
}

fn run<R, E>(call: fn() -> R fails E) -> R fails E { call() }
