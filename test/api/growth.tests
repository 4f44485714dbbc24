// Makes each kind of call all over a small network and a large one. Each listener only wants a
// source on the next switch, so no call has more to do in the large network.
import random { Rng }
import stagecast { Device, Feed, Group, Network, Priority, Switch }
import ../helpers/meter { bytes_held, metered, steps_taken }

type Shape = chain | vine | binary | wide

// A listener, its switch, and the feed that it wants.
data Seat { listener: Device, switch: Switch, feed: Feed }

// The steps that a kind of call took, and the bytes that were held afterward, for each seat.
data Cost { steps: Int, bytes: Int }

type Show { net: Network, seats: List<Seat>, costs: Map<Text, Cost> = Map() }

test "no call costs twice as much in a network that's 16 times as large" {
  set_time_limit(120s)
  shape = each(Shape.all)
  group_count = each(2048, 4, 1)
  small = metered(() => Show(shape, 128, group_count).run())
  large = metered(() => Show(shape, 2048, group_count).run())
  expect large.keys().filter(call => large[call].steps >= 2 * small[call].steps) == []
  expect large.keys().filter(call => large[call].bytes >= 2 * small[call].bytes) == []
}

fn Shape.parent_of(self, switch: Int, edit rng: Rng) -> Int {
  match self {
    :chain => switch - 1
    :vine => max(0, switch - 1 - rng.below(4))
    :binary => (switch - 1) / 2
    :wide => (switch - 1) / 60
  }
}

// Each cable between two of the shape's switches has another in its middle. A source is plugged in
// there, and its listener at the cable's lower end.
fn Show.new(shape: Shape, size: Int, group_count: Int) -> Show {
  var net = Network("root"), rng = random.new(size), seats = List<Seat>()
  var switches: List<Switch> = [net.root()]
  for n in 1..size {
    middle = net.add_switch("middle", switches[shape.parent_of(n, edit rng)], 10)
    switches.push(net.add_switch("end", middle, 10))
    feed = Feed { source: net.add_device("source", middle, 10), group: Group(u32(n % group_count)) }
    seats.push(Seat {
      listener: net.add_device("listener", switches[n], 10),
      switch: switches[n],
      feed,
    })
  }

  Show { net, seats }
}

fn Show.run(take self) -> Map<Text, Cost> {
  @measure("announce", (edit net, seat) => net.announce(seat.feed, 1))
  @measure("subscribe", (edit net, seat) => {
    net.subscribe(seat.listener, seat.feed.group, :only([seat.feed.source]))
  })

  @measure("change a rate", (edit net, seat) => net.announce(seat.feed, 2))
  @measure("granted", (edit net, seat) => {
    expect net.granted(seat.listener, seat.feed.group) == [seat.feed.source]
  })

  @measure("forward", (edit net, seat) => { expect net.forward(seat.switch, seat.feed).has(1) })
  @measure("send", (edit net, seat) => { expect net.send(seat.feed).receivers == [seat.listener] })
  @measure("unsubscribe", (edit net, seat) => net.unsubscribe(seat.listener, seat.feed.group))
  @measure("withdraw", (edit net, seat) => net.withdraw(seat.feed))
  @costs
}

fn Show.measure<E>(edit self, name: Str, call: fn(edit Network, Seat) fails E) fails E {
  before = steps_taken()
  for seat in @seats { call(edit @net, seat) }
  steps = steps_taken() - before
  @costs[name] = Cost { steps: steps / @seats.size, bytes: bytes_held(@net) / @seats.size }
}

// The crowd has priorities, and shares the hub, the groups and the feeds with the two on the thin
// cable. But it's behind no cable that's full.
test "making room doesn't cost twice as much beside a crowd that's 16 times as large" {
  set_time_limit(120s)

  // At a power of two, the next subscription would be the one that makes a map double its room.
  small = steps_to_make_room(100)
  large = steps_to_make_room(1600)
  expect large.keys().filter(call => large[call] >= 2 * small[call]) == []
}

fn steps_to_make_room(crowd_size: Int) -> Map<Text, Int> {
  var net = Network("hub")
  wide = Feed { source: net.add_device("wide", net.root(), 1_000_000), group: Group(0) }
  close = Feed { source: net.add_device("close", net.root(), 100), group: Group(1) }
  thin = net.add_switch("thin", net.root(), 10)
  laptop = net.add_device("laptop", thin, 100)
  desk = net.add_device("desk", thin, 100)
  net.announce(wide, 6)
  net.announce(close, 6)

  var last = net.root()
  for n in 0..crowd_size {
    last = net.add_switch("row", last, 1_000_000)
    seat = net.add_device("seat", last, 100)
    own = Feed { ..wide, group: Group(u32(2 + n)) }
    net.announce(own, 1)
    for group in [wide.group, own.group] { net.subscribe(seat, group, priority: 1) }
  }

  var steps = Map<Text, Int>()
  count(edit steps, "subscribe", () => net.subscribe(laptop, wide.group, priority: 2))
  count(edit steps, "refuse", () => {
    expect net.subscribe(desk, close.group, priority: 2) fails _
  })

  count(edit steps, "displace", () => net.subscribe(desk, close.group))
  count(edit steps, "explain", () => { expect net.why_on_hold(laptop, wide.group) is not none })
  count(edit steps, "restore", () => net.announce(close, 4))
  count(edit steps, "raise a rate", () => net.announce(close, 5))
  count(edit steps, "list", () => { expect net.on_hold().size == 1 })
  count(edit steps, "withdraw", () => net.withdraw(close))
  count(edit steps, "announce", () => net.announce(close, 5))
  count(edit steps, "leave", () => net.unsubscribe(desk, close.group))
  expect net.standing(laptop, wide.group) == :served(2)

  trunk = thin.downlink() else panic("only the root has no parent")
  count(edit steps, "lower a capacity", () => net.set_capacity(trunk, 5))
  expect net.standing(laptop, wide.group) == :on_hold(2)
  count(edit steps, "raise a capacity", () => net.set_capacity(trunk, 6))
  expect net.standing(laptop, wide.group) == :served(2)

  // The whole crowd is behind this cable, but still fits.
  count(edit steps, "trim a capacity", () => net.set_capacity(wide.source.uplink(), 6 + crowd_size))
  count(edit steps, "refuse a capacity", () => {
    expect net.set_capacity(close.source.uplink(), 4) fails _
  })

  steps
}

test "a call that frees no room doesn't cost twice as much with 16 times as many on hold" {
  set_time_limit(120s)
  priority = Priority.of(each(0, 1, 7))
  small = steps_beside_holds(100, priority)
  large = steps_beside_holds(1600, priority)
  expect large.keys().filter(call => large[call] >= 2 * small[call]) == []
}

fn steps_beside_holds(hold_count: Int, priority: Priority?) -> Map<Text, Int> {
  var net = Network("hub"), last = net.add_switch("thin", net.root(), 10), seats = List<Device>()
  trunk = last.downlink() else panic("only the root has no parent")
  desk = net.add_device("desk", last, 100)
  wide = Feed { source: net.add_device("wide", net.root(), 100), group: Group(0) }
  close = Feed { ..wide, source: net.add_device("close", net.root(), 100) }
  for n in 0..hold_count {
    last = net.add_switch("row", last, 100)
    seats.push(net.add_device("seat", last, 100))
    net.subscribe(seats[n], wide.group, priority: 1 + n % 7)
  }

  net.announce(wide, 11)

  var steps = Map<Text, Int>()
  count(edit steps, "announce", () => net.announce(close, 1))
  count(
    edit steps,
    "subscribe",
    () => net.subscribe(desk, wide.group, :only([close.source]), priority),
  )
  count(
    edit steps,
    "repeat",
    () => net.subscribe(desk, wide.group, :only([close.source]), priority),
  )
  count(
    edit steps,
    "ask for more",
    () => net.subscribe(desk, wide.group, :all_but([wide.source]), priority),
  )
  count(edit steps, "raise a rate", () => net.announce(close, 2))
  count(edit steps, "trim a capacity", () => net.set_capacity(trunk, 9))
  count(edit steps, "end a hold", () => net.unsubscribe(seats[0], wide.group))
  count(
    edit steps,
    "ask for nobody",
    () => net.subscribe(seats[1], wide.group, :only([]), priority),
  )
  count(edit steps, "leave twice", () => net.unsubscribe(seats[0], wide.group))
  count(edit steps, "withdraw nothing", () => net.withdraw(Feed { ..wide, group: Group(1) }))
  expect net.on_hold().size == hold_count - 2
  steps
}

fn count<E>(edit steps: Map<Text, Int>, name: Str, call: fn() fails E) fails E {
  before = steps_taken()
  call()
  steps[name] = steps_taken() - before
}
