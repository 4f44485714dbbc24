// Makes each kind of call all over a small network and a large one. Each listener only wants a
// source on the next switch, so no call has more to do in the large network.
import random { Rng }
import stagecast { Device, Feed, Group, Network, Priority, Switch }
import ../helpers/meter { Costs, bytes_held, doubled, metered, steps_to }

type Shape = chain | vine | binary | wide

// A listener, its switch, and the feed that it wants.
data Seat { listener: Device, switch: Switch, feed: Feed }

// It keeps the steps that a kind of call took, and the bytes that were held afterward, per seat.
type Show { net: Network, seats: List<Seat>, steps: Costs = Map(), bytes: Costs = Map() }

test "no call costs twice as much in a network that's 16 times as large" {
  set_time_limit(120s)
  shape = each(Shape.all)
  group_count = each(2048, 4, 1)
  (small_steps, small_bytes) = metered(() => Show(shape, 128, group_count).run())
  (large_steps, large_bytes) = metered(() => Show(shape, 2048, group_count).run())
  expect doubled(small_steps, large_steps) == []
  expect doubled(small_bytes, large_bytes) == []
}

fn Shape.parent_of(self, switch: Int, edit rng: Rng) -> Int {
  match self {
    :chain => switch - 1
    :vine => max(0, switch - 1 - rng.below(4))
    :binary => (switch - 1) / 2
    :wide => (switch - 1) / 60
  }
}

// Each cable between two of the shape's switches has another in its middle. A source is plugged in
// there, and its listener at the cable's lower end.
fn Show.new(shape: Shape, size: Int, group_count: Int) -> Show {
  var net = Network("root"), rng = random.new(size), seats = List<Seat>()
  var switches: List<Switch> = [net.root()]
  for n in 1..size {
    middle = net.add_switch("middle", switches[shape.parent_of(n, edit rng)], 10)
    switches.push(net.add_switch("end", middle, 10))
    feed = Feed { source: net.add_device("source", middle, 10), group: Group(u32(n % group_count)) }
    seats.push(Seat {
      listener: net.add_device("listener", switches[n], 10),
      switch: switches[n],
      feed,
    })
  }

  Show { net, seats }
}

fn Show.run(take self) -> (Costs, Costs) {
  @at_each_seat("announce", (edit net, seat) => net.announce(seat.feed, 1))
  @at_each_seat("subscribe", (edit net, seat) => {
    net.subscribe(seat.listener, seat.feed.group, :only([seat.feed.source]))
  })

  @at_each_seat("change a rate", (edit net, seat) => net.announce(seat.feed, 2))
  @at_each_seat("granted", (edit net, seat) => {
    expect net.granted(seat.listener, seat.feed.group) == [seat.feed.source]
  })

  @at_each_seat("forward", (edit net, seat) => {
    expect net.forward(seat.switch, seat.feed).has(1)
  })

  @at_each_seat("send", (edit net, seat) => {
    expect net.send(seat.feed).receivers == [seat.listener]
  })

  @at_each_seat("unsubscribe", (edit net, seat) => net.unsubscribe(seat.listener, seat.feed.group))
  @at_each_seat("withdraw", (edit net, seat) => net.withdraw(seat.feed))
  (@steps, @bytes)
}

fn Show.at_each_seat<E>(edit self, name: Str, call: fn(edit Network, Seat) fails E) fails E {
  steps = steps_to(() => {
    for seat in @seats { call(edit @net, seat) }
  })

  @steps[name] = steps / @seats.size
  @bytes[name] = bytes_held(@net) / @seats.size
}

// The crowd has priorities, and shares the hub, the groups and the feeds with the two on the thin
// cable. But it's behind no cable that's full.
test "making room doesn't cost twice as much beside a crowd that's 16 times as large" {
  set_time_limit(120s)

  // At a power of two, the next subscription would be the one that makes a map double its room.
  small = steps_to_make_room(100)
  large = steps_to_make_room(1600)
  expect doubled(small, large) == []
}

fn steps_to_make_room(crowd_size: Int) -> Costs {
  var net = Network("hub")
  wide = Feed { source: net.add_device("wide", net.root(), 1_000_000), group: Group(0) }
  close = Feed { source: net.add_device("close", net.root(), 100), group: Group(1) }
  thin = net.add_switch("thin", net.root(), 10)
  laptop = net.add_device("laptop", thin, 100)
  desk = net.add_device("desk", thin, 100)
  net.announce(wide, 6)
  net.announce(close, 6)

  var last = net.root()
  for n in 0..crowd_size {
    last = net.add_switch("row", last, 1_000_000)
    seat = net.add_device("seat", last, 100)
    own = Feed { ..wide, group: Group(u32(2 + n)) }
    net.announce(own, 1)
    for group in [wide.group, own.group] { net.subscribe(seat, group, priority: 1) }
  }

  var steps = Costs()
  steps["subscribe"] = steps_to(() => net.subscribe(laptop, wide.group, priority: 2))
  steps["refuse"] = steps_to(() => { expect net.subscribe(desk, close.group, priority: 2) fails _ })

  steps["displace"] = steps_to(() => net.subscribe(desk, close.group))
  steps["explain"] = steps_to(() => { expect net.why_on_hold(laptop, wide.group) is not none })
  steps["restore"] = steps_to(() => net.announce(close, 4))
  steps["raise a rate"] = steps_to(() => net.announce(close, 5))
  steps["list"] = steps_to(() => { expect net.on_hold().size == 1 })
  steps["withdraw"] = steps_to(() => net.withdraw(close))
  steps["announce"] = steps_to(() => net.announce(close, 5))
  steps["leave"] = steps_to(() => net.unsubscribe(desk, close.group))
  expect net.standing(laptop, wide.group) == :served(2)

  trunk = thin.downlink() else panic("only the root has no parent")
  steps["lower a capacity"] = steps_to(() => net.set_capacity(trunk, 5))
  expect net.standing(laptop, wide.group) == :on_hold(2)
  steps["raise a capacity"] = steps_to(() => net.set_capacity(trunk, 6))
  expect net.standing(laptop, wide.group) == :served(2)

  // The whole crowd is behind this cable, but still fits.
  steps["trim a capacity"] = steps_to(() => net.set_capacity(wide.source.uplink(), 6 + crowd_size))
  steps["refuse a capacity"] =
    steps_to(() => { expect net.set_capacity(close.source.uplink(), 4) fails _ })

  steps
}

test "a call that frees no room doesn't cost twice as much with 16 times as many on hold" {
  set_time_limit(120s)
  priority = Priority.of(each(0, 1, 7))
  small = steps_beside_holds(100, priority)
  large = steps_beside_holds(1600, priority)
  expect doubled(small, large) == []
}

fn steps_beside_holds(hold_count: Int, priority: Priority?) -> Costs {
  var net = Network("hub"), last = net.add_switch("thin", net.root(), 10), seats = List<Device>()
  trunk = last.downlink() else panic("only the root has no parent")
  desk = net.add_device("desk", last, 100)
  wide = Feed { source: net.add_device("wide", net.root(), 100), group: Group(0) }
  close = Feed { ..wide, source: net.add_device("close", net.root(), 100) }
  for n in 0..hold_count {
    last = net.add_switch("row", last, 100)
    seats.push(net.add_device("seat", last, 100))
    net.subscribe(seats[n], wide.group, priority: 1 + n % 7)
  }

  net.announce(wide, 11)

  var steps = Costs()
  steps["announce"] = steps_to(() => net.announce(close, 1))
  steps["subscribe"] =
    steps_to(() => net.subscribe(desk, wide.group, :only([close.source]), priority))
  steps["repeat"] = steps_to(() => net.subscribe(desk, wide.group, :only([close.source]), priority))
  steps["ask for more"] =
    steps_to(() => net.subscribe(desk, wide.group, :all_but([wide.source]), priority))
  steps["raise a rate"] = steps_to(() => net.announce(close, 2))
  steps["trim a capacity"] = steps_to(() => net.set_capacity(trunk, 9))
  steps["end a hold"] = steps_to(() => net.unsubscribe(seats[0], wide.group))
  steps["ask for nobody"] = steps_to(() => net.subscribe(seats[1], wide.group, :only([]), priority))
  steps["leave twice"] = steps_to(() => net.unsubscribe(seats[0], wide.group))
  steps["withdraw nothing"] = steps_to(() => net.withdraw(Feed { ..wide, group: Group(1) }))
  expect net.on_hold().size == hold_count - 2
  steps
}
