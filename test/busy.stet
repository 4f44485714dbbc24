// Times runs of calls in large networks that are full. Each number is a capacity or a rate in
// Mbit/s.
import stagecast { Changes, Device, Feed, Group, Link, Network, Switch }

const megabit = 1_000_000
const ample = 1_000_000 * megabit
const nobody = Changes { put_on_hold: [], restored: [] }

fn verify(is_true: Bool, rule: Str) {
  if not is_true { panic("expected that {rule}") }
}

fn quickly<E>(label: Str, calls: fn() fails E) fails E {
  start = Clock.monotonic()
  calls()
  taken = Clock.monotonic() - start
  Console.print("{label}: {taken}")
  verify(taken < 2s, "{label} takes under two seconds")
}

// Plugs in devices by way of a shallow tree of further switches.
fn add_crowd(edit net: Network, parent: Switch, size: Int) -> List<Device> {
  var rows: List<Switch> = [parent], crowd = List<Device>()
  for n in 0..size {
    if n % 50 == 0 { rows.push(net.add_switch("row", rows[n / 500], ample)) }
    crowd.push(net.add_device("device", rows[1 + n / 50], ample))
  }

  crowd
}

fn add_trunk(edit net: Network, capacity: Int) -> (Switch, Link) {
  booth = net.add_switch("booth", net.root(), capacity * megabit)
  (booth, booth.downlink() else panic("only the root has no parent"))
}

fn announce_at_root(edit net: Network, group: u32, rate: Int) -> Changes {
  source = net.add_device("source", net.root(), ample)
  net.announce_and_report(Feed { source, group: Group(group) }, rate * megabit)
}

fn a_crowd_on_hold() {
  var net = Network("stage")
  (booth, _) = add_trunk(edit net, 1000)
  crowd = add_crowd(edit net, booth, 30_000)
  others = add_crowd(edit net, net.root(), 2000)
  for listener in crowd { net.subscribe(listener, Group(1), priority: 1) }
  held = announce_at_root(edit net, 1, 1200).put_on_hold
  verify(held.map(other => other.listener) == crowd, "the whole crowd goes on hold")
  verify(announce_at_root(edit net, 2, 8) == nobody, "another feed changes nothing")

  quickly("subscribing beside holds", () => {
    for other in others {
      verify(net.subscribe_and_report(other, Group(2)) == nobody, "subscribing restores nobody")
    }
  })

  quickly("leaving while on hold", () => {
    for listener in crowd {
      verify(net.unsubscribe_and_report(listener, Group(1)) == nobody, "leaving restores nobody")
    }
  })

  verify(net.on_hold().is_empty(), "nothing is left on hold")
}

fn sources_that_outgrow_a_trunk() {
  var net = Network("stage")
  (booth, trunk) = add_trunk(edit net, 100)
  crowd = add_crowd(edit net, booth, 1000)
  sources = add_crowd(edit net, net.root(), 1000)
  for listener in crowd { net.subscribe(listener, Group(1), priority: 1) }

  quickly("announcing beside holds", () => {
    for n, source in sources {
      changes = net.announce_and_report(Feed { source, group: Group(1) }, megabit)
      if n == 100 {
        verify(changes.put_on_hold.map(other => other.listener) == crowd, "they all go on hold")
      } else {
        verify(changes == nobody, "only the 101st source affects anyone")
      }
    }
  })

  restored = net.set_capacity_and_report(trunk, 1000 * megabit).restored
  verify(restored.map(other => other.listener) == crowd, "they all come back, oldest first")
}

fn main() {
  a_crowd_on_hold()
  sources_that_outgrow_a_trunk()
}
