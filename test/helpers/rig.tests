// A Network and the model side by side, and random requests to make of them.
import random { Rng }
import stagecast {
  CableFull, Changes, Device, Feed, Group, Link, Network, Priority, Sources, Subscription, Switch,
}
import ./model { Cable, Hop, Member, Model, Request, Wish }

// The maps translate the model's numbers. Each node is named after its number. `capacity_changes`
// has what each change of capacity did, or none if it was refused.
pub data Rig {
  net: Network,
  groups: List<Int>,
  switches: Map<Int, Switch>,
  devices: Map<Int, Device> = Map(),
  links: Map<Hop, Link> = Map(),
  model: Model = Model {},
  refusal_count: Int = 0,
  hold_count: Int = 0,
  restored_count: Int = 0,
  capacity_changes: List<Changes?> = [],
}

pub fn Rig.new(take groups: List<Int>) -> Rig {
  net = Network("0")
  Rig { switches: Map.of_pairs([(0, net.root())]), net, groups }
}

pub fn Rig.plug_in(edit self, edit rng: Rng, is_device: Bool) {
  parent = pick(edit rng, @switches.keys())
  @add_node(parent, 4 + rng.below(10), is_device)
}

pub fn Rig.add_node(edit self, parent: Int, capacity: Int, is_device: Bool) {
  node = @model.cables.size + 1
  down = if is_device {
    @devices[node] = @net.add_device("{node}", @switches[parent], capacity)
    @devices[node].downlink()
  } else {
    switch = @net.add_switch("{node}", @switches[parent], capacity)
    @switches[node] = switch
    switch.downlink() else panic("only the root has no parent")
  }

  @model.cables[node] = Cable { parent, capacity }
  @links[Hop { from: parent, to: node }] = down
  @links[Hop { from: node, to: parent }] = down.reversed()
}

// A request has to be refused exactly when the model can't make room for it.
pub fn Rig.ask_both(edit self, request: Request) {
  var wanted = @model
  set_aside = wanted.force(request)
  changes = @ask_network(request) catch full {
    @expect_true_reason(full, wanted, wanted.hops_to_blame_for(request))
    @refusal_count += 1
    expect "{full}".contains("can't be lowered") == (request is :set_capacity(_, _))
    if request is :set_capacity(_, _) { @capacity_changes.push(none) }
    return
  }

  expect wanted.overloads().is_empty()
  report = wanted.settle(set_aside)
  expect changes.put_on_hold == @subscriptions(report.put_on_hold)
  expect changes.restored == @subscriptions(report.restored)
  @model = wanted
  for member in report.put_on_hold { @expect_outranked(member) }
  @hold_count += report.put_on_hold.size
  @restored_count += report.restored.size
  if request is :set_capacity(_, _) { @capacity_changes.push(changes) }
}

pub fn Rig.ask_network(edit self, request: Request) -> Changes {
  match request {
    :announce(feed, rate) => @net.announce_and_report(@feed(feed), rate)
    :withdraw(feed) => @net.withdraw_and_report(@feed(feed))
    :set_capacity(hop, capacity) => @net.set_capacity_and_report(@links[hop], capacity)
    :subscribe(member, wish, priority) => {
      Subscription { listener, group } = @subscription(member)
      @net.subscribe_and_report(listener, group, @sources(wish), Priority.of(priority))
    }
    :leave(member) => {
      Subscription { listener, group } = @subscription(member)
      @net.unsubscribe_and_report(listener, group)
    }
  }
}

fn Rig.expect_true_reason(self, full: CableFull, wanted: Model, to_blame: [Hop]) {
  expect to_blame.any(hop => @links[hop] == full.link)
  expect wanted.overloads().any(
    (hop, load) => full == CableFull {
      link: @links[hop],
      from: "{hop.from}",
      to: "{hop.to}",
      capacity: wanted.capacity(hop),
      reserved: @model.loads()[hop],
      needed: load,
    }
  )
}

// However it was decided, one that goes on hold doesn't fit beside just those that rank above it.
fn Rig.expect_outranked(self, member: Member) {
  var trial = @model.serving(member)
  line = trial.ranked(trial.wishes.keys())
  for below in line[(line.find(member) else panic("it's served in the trial")) + 1..] {
    trial.hold(below)
  }

  expect not trial.overloads().is_empty()
}

pub fn Rig.expect_agreement(self) {
  for device, _ in @devices {
    expect @net.name(@devices[device]) == "{device}"
    for group in @groups {
      @expect_delivery(Member { device, group })
      @expect_masks(Member { device, group })
      @expect_grants(Member { device, group })
      @expect_standing(Member { device, group })
    }
  }

  expect @net.on_hold() == @subscriptions(@model.ranked(@model.held.keys()))

  for hop, load in @model.loads() {
    expect @net.load(@links[hop]).reserved == load
    expect @net.load(@links[hop]).capacity == @model.capacity(hop)
  }
}

fn Rig.expect_delivery(self, feed: Member) {
  delivery = @net.send(@feed(feed))
  expect_same_items(delivery.receivers, @model.receivers(feed).map(device => @devices[device]))
  expect_same_items(delivery.crossed, @model.hops(feed).map(hop => @links[hop]))

  // Both lists have the nearest first.
  distances =
    Map.of(@model.hops(feed).keys(), hop => (@links[hop], @model.path(feed.device, hop.to).size))
  expect delivery.crossed.map(link => distances[link]).is_sorted()
  expect delivery.receivers.map(device => distances[device.downlink()]).is_sorted()

  // Whatever the model says, no cable is crossed twice, even in opposite directions.
  for link in delivery.crossed {
    expect delivery.crossed.count(other => other == link or other == link.reversed()) == 1
  }
}

// A switch's mask has a bit for each hop that the feed takes from it, and no other bit.
fn Rig.expect_masks(self, feed: Member) {
  hops = @model.hops(feed)
  for from, switch in @switches {
    var bits: u64 = 0
    for hop in hops.filter(hop => hop.from == from) {
      port = @model.neighbors(from).find(hop.to) else panic("a hop joins two neighbors")
      bits |= u64(1) << port
      expect @net.link_at(switch, port) == @links[hop]
    }

    expect @net.forward(switch, @feed(feed)).bits == bits
  }
}

fn Rig.expect_grants(self, listener: Member) {
  feeds = @model.rates.keys()
    .filter(feed => feed.group == listener.group and @model.is_granted(listener.device, feed))

  granted = @net.granted(@devices[listener.device], Group(u32(listener.group)))
  expect_same_items(granted, feeds.map(feed => @devices[feed.device]))
}

// The reason for a hold also shows that it wouldn't fit.
fn Rig.expect_standing(self, member: Member) {
  Subscription { listener, group } = @subscription(member)
  standing = @net.standing(listener, group)
  reason = @net.why_on_hold(listener, group)
  if @model.held.has(member) {
    expect standing == :on_hold(@model.ranks[member].priority)
    wanted = @model.serving(member)
    @expect_true_reason(reason else panic("a hold has a reason"), wanted, wanted.hops_to_blame())
  } else if @model.wishes.has(member) {
    expect standing == :served(Priority.of(@model.ranks[member].priority)) and reason is none
  } else {
    expect standing == :absent and reason is none
  }
}

fn expect_same_items<T: Key + Copy>(actual: [T], expected: [T]) {
  expect actual.size == expected.size and Set.of(actual) == Set.of(expected)
}

pub fn Rig.feed(self, feed: Member) -> Feed {
  Feed { source: @devices[feed.device], group: Group(u32(feed.group)) }
}

fn Rig.subscription(self, member: Member) -> Subscription {
  Subscription { listener: @devices[member.device], group: Group(u32(member.group)) }
}

fn Rig.subscriptions(self, members: [Member]) -> List<Subscription> {
  members.map(member => @subscription(member))
}

fn Rig.sources(self, wish: Wish) -> Sources {
  match wish {
    :everyone => :all
    :just(named) => :only(named.map(device => @devices[device]))
    :everyone_but(named) => :all_but(named.map(device => @devices[device]))
  }
}

pub fn random_request(edit rng: Rng, devices: [Int], groups: [Int], priorities: [Int]) -> Request {
  member = Member { device: pick(edit rng, devices), group: pick(edit rng, groups) }
  named = List.filled_by(rng.below(4), _ => pick(edit rng, devices))
  priority = if priorities is [only] { only } else { pick(edit rng, priorities) }
  match rng.below(10) {
    0..=2 => :announce(member, 1 + rng.below(6))
    3 => :withdraw(member)
    4 => :subscribe(member, :everyone, priority)
    5 | 6 => :subscribe(member, :just(named), priority)
    7 => :subscribe(member, :everyone_but(named), priority)
    else => :leave(member)
  }
}

pub fn random_capacity(edit rng: Rng, hops: [Hop]) -> Request {
  :set_capacity(hops[rng.below(hops.size)], 1 + rng.below(16))
}

// Asks for one of the present subscriptions again, in other words.
pub fn random_repeat(edit rng: Rng, model: Model) -> Request? {
  members = model.ranks.keys()
  member = try rng.choice(members)
  wish: Wish = match model.wishes.get(member) else model.held[member] {
    :everyone => :everyone_but(reworded(edit rng, [], member))
    :just(named) => :just(reworded(edit rng, named, member))
    :everyone_but(named) => :everyone_but(reworded(edit rng, named, member))
  }

  :subscribe(member, wish, model.ranks[member].priority)
}

fn reworded(edit rng: Rng, named: [Int], listener: Member) -> List<Int> {
  var sources = List.filled(rng.below(2), listener.device)
  for source in named {
    if source != listener.device { sources.grow_by(1 + rng.below(2), source) }
  }

  rng.shuffle(edit sources)
  sources
}

fn pick(edit rng: Rng, numbers: [Int]) -> Int { numbers[rng.below(numbers.size)] }
