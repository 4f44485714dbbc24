// Makes each kind of request that a full trunk refuses, with a small crowd behind it and a large
// one. The crowd sits along a chain, so its routes grow with it. Each seat takes the wide shot and
// a feed of its own.
import stagecast { CableFull, Device, Feed, Group, Link, Network, Priority }
import ../helpers/meter { Costs, doubled, steps_to }

// Where a lower priority is, or has been. None is served over the trunk now.
type Lower = elsewhere | gone | promoted | on_hold | upstream | on_the_desks_cable

type Call = subscribe | announce | raise_a_rate | raise_the_crowds_rate | lower_a_capacity

type Hall { net: Network, trunk: Link, desk: Device, source: Device, priority: Priority? }

const wide = Group(0)
const close = Group(1)
const cue = Group(2)
const unannounced = Group(3)
const local = Group(4)
const ample = 1_000_000

test "a refusal doesn't cost twice as much with 16 times as many who won't give way" {
  set_time_limit(120s)
  lower = each(Lower.all)
  priority = Priority.of(each(0, 5))
  var small = Hall(50, priority, lower), large = Hall(800, priority, lower)
  expect doubled(small.refuse_each_call(), large.refuse_each_call()) == []
}

fn Hall.new(size: Int, priority: Priority?, lower: Lower) -> Hall {
  var net = Network("stage")
  source = net.add_device("source", net.root(), ample)
  foyer = net.add_switch("foyer", net.root(), size + 2)
  booth = net.add_switch("booth", foyer, size + 2)
  trunk = booth.downlink() else panic("only the root has no parent")
  desk = net.add_device("desk", booth, 2)
  for group in [wide, close, cue] { net.announce(Feed { source, group }, 1) }
  for group in [cue, unannounced] { net.subscribe(desk, group) }
  net.subscribe(net.add_device("prompter", net.root(), 1), wide, priority: 1)

  var row = booth
  for n in 0..size {
    if n % 10 == 0 { row = net.add_switch("row", row, ample) }
    own = Group(u32(10 + n))
    net.announce(Feed { source, group: own }, 1)
    seat = net.add_device("seat", row, 3)
    laptop = net.add_device("laptop", row, 2)
    for group in [wide, own] {
      if lower == :promoted { net.subscribe(seat, group, priority: 1) }
      net.subscribe(seat, group, :all, priority)
      if lower is :gone | :on_hold { net.subscribe(laptop, group, priority: 1) }
      if lower == :gone { net.unsubscribe(laptop, group) }
    }

    if lower == :on_hold {
      net.announce(Feed { source: seat, group: local }, 2)
      net.subscribe(laptop, local, :only([seat]))
    }
  }

  if lower == :upstream {
    net.subscribe(net.add_device("usher", foyer, 1), wide, priority: 1)
  }

  if lower == :on_the_desks_cable {
    net.announce(Feed { source: net.add_device("clock", booth, 1), group: local }, 1)
    net.subscribe(desk, local, priority: 1)
  }

  Hall { net, trunk, desk, source, priority }
}

// The first refusal isn't counted, since it may clear up after those who have gone.
fn Hall.refuse_each_call(edit self) -> Costs {
  // Any priority gives way to the other calls.
  calls = Call.all.filter(call => @priority is none or call == :subscribe)
  var steps = Costs()
  for call in calls {
    expect @make(call) fails CableFull { to: "booth", .. }
    steps[call.name] = steps_to(() => { expect @make(call) fails CableFull { to: "booth", .. } })
  }

  steps
}

fn Hall.make(edit self, call: Call) {
  match call {
    :subscribe => @net.subscribe(@desk, close, :all, @priority)
    :announce => @net.announce(Feed { source: @source, group: unannounced }, 1)
    :raise_a_rate => @net.announce(Feed { source: @source, group: cue }, 2)
    :raise_the_crowds_rate => @net.announce(Feed { source: @source, group: wide }, 2)
    :lower_a_capacity => @net.set_capacity(@trunk, 1)
  }
}
