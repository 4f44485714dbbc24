// Makes random requests of a Network and of the model, and compares the two after each one.
import random { Rng }
import stagecast { CableFull, Device, Feed, Group, Link, Network, Sources, Switch }
import ./model { Cable, Hop, Member, Model, Wish }

const group_count = 2

type Request = announce(Member, Int) | withdraw(Member) | subscribe(Member, Wish) | leave(Member)

// The maps translate the model's numbers. Each node is named after its number.
type Rig {
  net: Network,
  switches: Map<Int, Switch>,
  devices: Map<Int, Device> = Map(),
  links: Map<Hop, Link> = Map(),
  model: Model = Model {},
}

test "a network agrees with the model through a random rehearsal" (seed: u32) {
  set_time_limit(120s)
  var rng = random.new(seed), rig = Rig()
  for _ in 0..rng.below(6) { rig.plug_in(edit rng, is_device: false) }
  for _ in 0..2 + rng.below(4) { rig.plug_in(edit rng, is_device: true) }

  for _ in 0..50 {
    if rng.below(20) == 0 {
      is_device = rng.below(2) == 0
      rig.plug_in(edit rng, is_device)
    }

    rig.ask_both(random_request(edit rng, rig.devices.keys()))
    rig.expect_agreement()
  }
}

fn random_request(edit rng: Rng, devices: [Int]) -> Request {
  member = Member { device: devices[rng.below(devices.size)], group: rng.below(group_count) }
  named = List.filled_by(rng.below(4), _ => devices[rng.below(devices.size)])
  match rng.below(10) {
    0..=2 => :announce(member, 1 + rng.below(6))
    3 => :withdraw(member)
    4 => :subscribe(member, :everyone)
    5 | 6 => :subscribe(member, :just(named))
    7 => :subscribe(member, :everyone_but(named))
    else => :leave(member)
  }
}

fn Rig.new() -> Rig {
  net = Network("0")
  Rig { switches: Map.of_pairs([(0, net.root())]), net }
}

fn Rig.plug_in(edit self, edit rng: Rng, is_device: Bool) {
  node = @model.cables.size + 1
  parent = @switches.key_at(rng.below(@switches.size))
  capacity = 4 + rng.below(10)
  down = if is_device {
    @devices[node] = @net.add_device("{node}", @switches[parent], capacity)
    @devices[node].downlink()
  } else {
    switch = @net.add_switch("{node}", @switches[parent], capacity)
    @switches[node] = switch
    switch.downlink() else panic("only the root has no parent")
  }

  @model.cables[node] = Cable { parent, capacity }
  @links[Hop { from: parent, to: node }] = down
  @links[Hop { from: node, to: parent }] = down.reversed()
}

// A request has to be refused exactly when granting it would overload a cable in the model.
fn Rig.ask_both(edit self, request: Request) {
  var wanted = @model
  match request {
    :announce(feed, rate) => wanted.rates.put(feed, rate)
    :withdraw(feed) => wanted.rates.swap_remove(feed)
    :subscribe(listener, wish) => wanted.wishes.put(listener, wish)
    :leave(listener) => wanted.wishes.swap_remove(listener)
  }

  @ask_network(request) catch full {
    @expect_true_reason(full, wanted.overloads())
    expect wanted.hops_to_blame().any(hop => @links[hop] == full.link)
    return
  }

  expect wanted.overloads().is_empty()
  @model = wanted
}

fn Rig.ask_network(edit self, request: Request) {
  match request {
    :announce(feed, rate) => @net.announce(@feed(feed), rate)
    :withdraw(feed) => @net.withdraw(@feed(feed))
    :subscribe(listener, wish) => {
      @net.subscribe(@devices[listener.device], Group(u32(listener.group)), @sources(wish))
    }
    :leave(listener) => @net.unsubscribe(@devices[listener.device], Group(u32(listener.group)))
  }
}

fn Rig.expect_true_reason(self, full: CableFull, overloads: Map<Hop, Int>) {
  expect overloads.any(
    (hop, load) => full == CableFull {
      link: @links[hop],
      from: "{hop.from}",
      to: "{hop.to}",
      capacity: @model.capacity(hop),
      reserved: @model.loads()[hop],
      needed: load,
    }
  )
}

fn Rig.expect_agreement(self) {
  for device, _ in @devices {
    for group in 0..group_count {
      @expect_delivery(Member { device, group })
      @expect_masks(Member { device, group })
      @expect_grants(Member { device, group })
    }
  }

  for hop, load in @model.loads() {
    expect @net.load(@links[hop]).reserved == load
    expect @net.load(@links[hop]).capacity == @model.capacity(hop)
  }
}

fn Rig.expect_delivery(self, feed: Member) {
  delivery = @net.send(@feed(feed))
  expect_same_items(delivery.receivers, @model.receivers(feed).map(device => @devices[device]))
  expect_same_items(delivery.crossed, @model.hops(feed).map(hop => @links[hop]))

  // Whatever the model says, no cable is crossed twice, even in opposite directions.
  for link in delivery.crossed {
    expect delivery.crossed.count(other => other == link or other == link.reversed()) == 1
  }
}

// A switch's mask has a bit for each hop that the feed takes from it, and no other bit.
fn Rig.expect_masks(self, feed: Member) {
  hops = @model.hops(feed)
  for from, switch in @switches {
    var bits: u64 = 0
    for hop in hops.filter(hop => hop.from == from) {
      port = @model.neighbors(from).find(hop.to) else panic("a hop joins two neighbors")
      bits |= u64(1) << port
      expect @net.link_at(switch, port) == @links[hop]
    }

    expect @net.forward(switch, @feed(feed)).bits == bits
  }
}

fn Rig.expect_grants(self, listener: Member) {
  feeds = @model.rates.keys()
    .filter(feed => feed.group == listener.group and @model.is_granted(listener.device, feed))

  granted = @net.granted(@devices[listener.device], Group(u32(listener.group)))
  expect_same_items(granted, feeds.map(feed => @devices[feed.device]))
}

fn expect_same_items<T: Key + Copy>(actual: [T], expected: [T]) {
  expect actual.size == expected.size and Set.of(actual) == Set.of(expected)
}

fn Rig.feed(self, feed: Member) -> Feed {
  Feed { source: @devices[feed.device], group: Group(u32(feed.group)) }
}

fn Rig.sources(self, wish: Wish) -> Sources {
  match wish {
    :everyone => :all
    :just(named) => :only(named.map(device => @devices[device]))
    :everyone_but(named) => :all_but(named.map(device => @devices[device]))
  }
}
