// Times runs of calls in large networks that are full. Capacities and rates are in Mbit/s.
import random
import stagecast { CableFull, Changes, Device, Feed, Group, Link, Network, Priority, Switch }
import ./helpers/verify { verify }

const megabit = 1_000_000
const ample = 1_000_000 * megabit
const nobody = Changes { put_on_hold: [], restored: [] }

fn quickly<E>(label: Str, calls: fn() fails E) fails E {
  start = Clock.monotonic()
  calls()
  taken = Clock.monotonic() - start
  Console.print("{label}: {taken}")
  verify(taken < 2s, "{label} takes under two seconds")
}

// Plugs in devices by way of a shallow tree of further switches.
fn add_crowd(edit net: Network, parent: Switch, size: Int) -> List<Device> {
  var rows: List<Switch> = [parent], crowd = List<Device>()
  for n in 0..size {
    if n % 50 == 0 { rows.push(net.add_switch("row", rows[n / 500], ample)) }
    crowd.push(net.add_device("device", rows[1 + n / 50], ample))
  }

  crowd
}

fn add_trunk(edit net: Network, capacity: Int) -> (Switch, Link) {
  booth = net.add_switch("booth", net.root(), capacity * megabit)
  (booth, booth.downlink() else panic("only the root has no parent"))
}

fn announce_at_root(edit net: Network, group: u32, rate: Int) -> Changes {
  source = net.add_device("source", net.root(), ample)
  net.announce_and_report(Feed { source, group: Group(group) }, rate * megabit)
}

fn refusal(edit net: Network, listener: Device, group: u32, priority: Priority?) -> CableFull? {
  changes = net.subscribe_and_report(listener, Group(group), :all, priority) catch full {
    return full
  }

  verify(changes == nobody, "nobody gives way")
  none
}

fn verify_refusal(full: CableFull?, link: Link, reserved: Int, needed: Int) {
  verify(full?.link == link, "the full cable is named")
  verify(full?.reserved == reserved * megabit, "the refusal says what it carries")
  verify(full?.needed == i128(needed * megabit), "the refusal says what it would need")
}

fn a_full_network_of_equals() {
  var net = Network("stage"), rng = random.new(1)
  var switches: List<Switch> = [net.root()], devices = List<Device>()
  for n in 1..256 {
    switches.push(net.add_switch("switch", switches[(n - 1) / 8], 1000 * megabit))
  }

  for n in 0..256 * 40 {
    devices.push(net.add_device("device", switches[n / 40], 1000 * megabit))
  }

  for n in 0..4096 * 4 {
    net.announce(
      Feed { source: devices[rng.below(devices.size)], group: Group(u32(n / 4)) },
      megabit,
    )
  }

  requests = List.filled_by(20_000, _ => (devices[rng.below(devices.size)], u32(rng.below(4096))))
  var all_firm = copy net
  answers = requests.map(((listener, group)) => refusal(edit all_firm, listener, group, none))
  verify(16_500 < answers.count(full => full is not none) < 17_000, "about 16,750 are refused")

  quickly("subscribing among equals", () => {
    for n, (listener, group) in requests {
      verify(refusal(edit net, listener, group, 1) == answers[n], "it's as if all were firm")
    }
  })
}

fn a_lower_priority_that_has_gone() {
  var net = Network("stage")
  (booth, trunk) = add_trunk(edit net, 1000)
  for n, rate in [600, 500, 8] { _ = announce_at_root(edit net, u32(n + 1), rate) }
  for listener in add_crowd(edit net, booth, 10_000) { net.subscribe(listener, Group(1)) }
  net.subscribe(net.add_device("prompter", net.root(), ample), Group(3), priority: 1)
  laptop = net.add_device("laptop", booth, ample)
  net.subscribe(laptop, Group(1), priority: 1)
  net.unsubscribe(laptop, Group(1))

  desk = net.add_device("desk", booth, ample)
  quickly("refusing after a lower priority has gone", () => {
    for _ in 0..10_000 {
      verify_refusal(refusal(edit net, desk, 2, none), trunk, 600, 1100)
    }
  })
}

fn an_equal_far_from_its_source() {
  var net = Network("stage"), last = net.root()
  for group in 1..=2 { _ = announce_at_root(edit net, u32(group), 60) }
  for _ in 0..100_000 { last = net.add_switch("switch", last, ample) }
  net.subscribe(net.add_device("monitor", last, ample), Group(2))
  laptop = net.add_device("laptop", last, 100 * megabit)
  net.subscribe(laptop, Group(1), priority: 5)

  quickly("refusing at the end of a chain", () => {
    for _ in 0..2000 {
      verify_refusal(refusal(edit net, laptop, 2, 5), laptop.downlink(), 60, 120)
    }
  })
}

fn a_crowd_on_hold() {
  var net = Network("stage")
  (booth, _) = add_trunk(edit net, 1000)
  crowd = add_crowd(edit net, booth, 30_000)
  others = add_crowd(edit net, net.root(), 2000)
  for listener in crowd { net.subscribe(listener, Group(1), priority: 1) }
  held = announce_at_root(edit net, 1, 1200).put_on_hold
  verify(held.map(other => other.listener) == crowd, "the whole crowd goes on hold")
  verify(announce_at_root(edit net, 2, 8) == nobody, "another feed changes nothing")

  quickly("subscribing beside holds", () => {
    for other in others {
      verify(net.subscribe_and_report(other, Group(2)) == nobody, "subscribing restores nobody")
    }
  })

  quickly("leaving while on hold", () => {
    for listener in crowd {
      verify(net.unsubscribe_and_report(listener, Group(1)) == nobody, "leaving restores nobody")
    }
  })

  verify(net.on_hold().is_empty(), "nothing is left on hold")
}

fn sources_that_outgrow_a_trunk() {
  var net = Network("stage")
  (booth, trunk) = add_trunk(edit net, 100)
  crowd = add_crowd(edit net, booth, 1000)
  sources = add_crowd(edit net, net.root(), 1000)
  for listener in crowd { net.subscribe(listener, Group(1), priority: 1) }

  quickly("announcing beside holds", () => {
    for n, source in sources {
      changes = net.announce_and_report(Feed { source, group: Group(1) }, megabit)
      if n == 100 {
        verify(changes.put_on_hold.map(other => other.listener) == crowd, "they all go on hold")
      } else {
        verify(changes == nobody, "only the 101st source affects anyone")
      }
    }
  })

  restored = net.set_capacity_and_report(trunk, 1000 * megabit).restored
  verify(restored.map(other => other.listener) == crowd, "they all come back, oldest first")
}

fn main() {
  a_full_network_of_equals()
  a_lower_priority_that_has_gone()
  an_equal_far_from_its_source()
  a_crowd_on_hold()
  sources_that_outgrow_a_trunk()
}
