// Makes each kind of call all over a small network and a large one. Each listener only wants a
// source on the next switch, so no call has more to do in the large network.
import random { Rng }
import stagecast { Device, Feed, Group, Network, Switch }
import ./meter { bytes_held, metered, steps_taken }

type Shape = chain | vine | binary | wide

// A listener, its switch, and the feed that it wants.
data Seat { listener: Device, switch: Switch, feed: Feed }

// The steps that a kind of call took, and the bytes that were held afterward, for each seat.
data Cost { steps: Int, bytes: Int }

type Show { net: Network, seats: List<Seat>, costs: Map<Text, Cost> = Map() }

test "no call costs twice as much in a network that's 16 times as large" {
  set_time_limit(120s)
  shape = each(Shape.all)
  group_count = each(2048, 4, 1)
  small = metered(() => Show(shape, 128, group_count).run())
  large = metered(() => Show(shape, 2048, group_count).run())
  expect large.keys().filter(call => large[call].steps >= 2 * small[call].steps) == []
  expect large.keys().filter(call => large[call].bytes >= 2 * small[call].bytes) == []
}

fn Shape.parent_of(self, switch: Int, edit rng: Rng) -> Int {
  match self {
    :chain => switch - 1
    :vine => max(0, switch - 1 - rng.below(4))
    :binary => (switch - 1) / 2
    :wide => (switch - 1) / 60
  }
}

// Each cable between two of the shape's switches has another in its middle. A source is plugged in
// there, and its listener at the cable's lower end.
fn Show.new(shape: Shape, size: Int, group_count: Int) -> Show {
  var net = Network("root"), rng = random.new(size), seats = List<Seat>()
  var switches: List<Switch> = [net.root()]
  for n in 1..size {
    middle = net.add_switch("middle", switches[shape.parent_of(n, edit rng)], 10)
    switches.push(net.add_switch("end", middle, 10))
    feed = Feed { source: net.add_device("source", middle, 10), group: Group(u32(n % group_count)) }
    seats.push(Seat {
      listener: net.add_device("listener", switches[n], 10),
      switch: switches[n],
      feed,
    })
  }

  Show { net, seats }
}

fn Show.run(take self) -> Map<Text, Cost> {
  @measure("announce", (edit net, seat) => net.announce(seat.feed, 1))
  @measure("subscribe", (edit net, seat) => {
    net.subscribe(seat.listener, seat.feed.group, :only([seat.feed.source]))
  })

  @measure("change a rate", (edit net, seat) => net.announce(seat.feed, 2))
  @measure("granted", (edit net, seat) => {
    expect net.granted(seat.listener, seat.feed.group) == [seat.feed.source]
  })

  @measure("forward", (edit net, seat) => { expect net.forward(seat.switch, seat.feed).has(1) })
  @measure("send", (edit net, seat) => { expect net.send(seat.feed).receivers == [seat.listener] })
  @measure("unsubscribe", (edit net, seat) => net.unsubscribe(seat.listener, seat.feed.group))
  @measure("withdraw", (edit net, seat) => net.withdraw(seat.feed))
  @costs
}

fn Show.measure<E>(edit self, name: Str, call: fn(edit Network, Seat) fails E) fails E {
  before = steps_taken()
  for seat in @seats { call(edit @net, seat) }
  steps = steps_taken() - before
  @costs[name] = Cost { steps: steps / @seats.size, bytes: bytes_held(@net) / @seats.size }
}
