// A slow, plain version of the spec, which uses nothing from the package. It stores only what was
// asked for, and works out every path and load afresh. Nodes are numbers, and the root is 0.

pub data Hop { from: Int, to: Int }
pub data Cable { parent: Int, capacity: Int }

// A source's or a listener's part in a group.
pub data Member { device: Int, group: Int }

pub type Wish = everyone | just(List<Int>) | everyone_but(List<Int>)

// The priority of a firm subscription, which is above all that can be given.
pub const top_priority = 8

pub data Rank { priority: Int, age: Int }

// A subscription's Int is its priority.
pub type Request =
  | announce(Member, Int)
  | withdraw(Member)
  | subscribe(Member, Wish, Int)
  | leave(Member)
  | set_capacity(Hop, Int)

pub data Report { put_on_hold: List<Member>, restored: List<Member> }

// `cables` has the cable above each node but the root. `wishes` has the served subscriptions.
pub data Model {
  cables: Map<Int, Cable> = Map(),
  rates: Map<Member, Int> = Map(),
  wishes: Map<Member, Wish> = Map(),
  held: Map<Member, Wish> = Map(),
  ranks: Map<Member, Rank> = Map(),
}

pub fn Model.is_granted(self, device: Int, feed: Member) -> Bool {
  wish = @wishes.get(Member { device, group: feed.group }) else return false
  device != feed.device and wish.covers(feed.device)
}

fn Wish.covers(self, source: Int) -> Bool {
  match self {
    :everyone => true
    :just(sources) => sources.has(source)
    :everyone_but(sources) => not sources.has(source)
  }
}

// The node after the last stands for any that may be plugged in later.
pub fn Model.is_repeat(self, listener: Member, wish: Wish, priority: Int) -> Bool {
  present = @wishes.get(listener) else @held.get(listener) else return false
  sources = (@cables.keys() + [@cables.size + 1]).filter(source => source != listener.device)
  @ranks[listener].priority == priority
    and sources.all(source => wish.covers(source) == present.covers(source))
}

pub fn Model.receivers(self, feed: Member) -> List<Int> {
  @cables.keys().filter(device => @rates.has(feed) and @is_granted(device, feed))
}

// The hops that a packet takes, last first. A parent has a lower number than its child, so the
// higher end is the one that has to climb.
pub fn Model.path(self, from: Int, to: Int) -> List<Hop> {
  if from == to { return [] }

  parent = @cables[max(from, to)].parent
  if from > to {
    @path(parent, to) + [Hop { from, to: parent }]
  } else {
    [Hop { from: parent, to }] + @path(from, parent)
  }
}

fn Model.uplink(self, device: Int) -> Hop { Hop { from: device, to: @cables[device].parent } }

// The source's own cable, and the path to each receiver.
pub fn Model.hops(self, feed: Member) -> Set<Hop> {
  if not @rates.has(feed) { return Set() }

  var hops = Set.of([@uplink(feed.device)])
  for receiver in @receivers(feed) { hops.extend(@path(feed.device, receiver)) }
  hops
}

// Where each of a switch's ports leads: to its parent, and then to its children as they were added.
pub fn Model.neighbors(self, switch: Int) -> List<Int> {
  children = @cables.keys().filter(node => @cables[node].parent == switch)
  if @cables.get(switch) is some(cable) { [cable.parent] + children } else { children }
}

// What each direction of each cable carries.
pub fn Model.loads(self) -> Map<Hop, Int> {
  var loads = Map<Hop, Int>()
  for node, cable in @cables {
    loads[Hop { from: node, to: cable.parent }] = 0
    loads[Hop { from: cable.parent, to: node }] = 0
  }

  for feed, rate in @rates {
    for hop in @hops(feed) { loads[hop] += rate }
  }

  loads
}

pub fn Model.capacity(self, hop: Hop) -> Int { @cables[max(hop.from, hop.to)].capacity }

pub fn Model.overloads(self) -> Map<Hop, Int> {
  @loads().filter((hop, load) => load > @capacity(hop))
}

// The overloaded hops that a refusal may name. That's a source's own cable, which only its
// announcement can overload, or else the first on the way from any listener toward a source.
pub fn Model.hops_to_blame(self) -> List<Hop> {
  overloads = @overloads()
  var nearest = List<Hop>()
  for feed, _ in @rates {
    if overloads.has(@uplink(feed.device)) { return [@uplink(feed.device)] }

    for receiver in @receivers(feed) {
      path = @path(feed.device, receiver)
      if path.first_where(hop => overloads.has(hop)) is some(first) { nearest.push(first) }
    }
  }

  nearest
}

// A new capacity is blamed on the direction that needs more, or else on the one that was named.
pub fn Model.hops_to_blame_for(self, request: Request) -> List<Hop> {
  :set_capacity(hop, _) = request else return @hops_to_blame()
  back = Hop { from: hop.to, to: hop.from }
  loads = @loads()
  if loads[back] > loads[hop] { [back] } else { [hop] }
}

pub fn Model.ranked(self, members: [Member]) -> List<Member> {
  members.sorted_by(member => (-@ranks[member].priority, -@ranks[member].age))
}

// Makes a request whether or not it fits. If it doesn't, this sets aside all that may give way, and
// returns those in rank order. The request is to be refused if there's an overload even so.
pub fn Model.force(edit self, request: Request) -> List<Member> {
  var priority = top_priority
  match request {
    :announce(feed, rate) => @rates.put(feed, rate)
    :withdraw(feed) => @rates.swap_remove(feed)
    :set_capacity(hop, capacity) => @cables[max(hop.from, hop.to)].capacity = capacity
    :subscribe(listener, wish, given) if @is_repeat(listener, wish, given) => {
      priority = given
      if @held.has(listener) { self = @serving(listener) }
    }
    :leave(listener) | :subscribe(listener, :just([]), _) => @forget(listener)
    :subscribe(listener, wish, given) => {
      priority = given
      @forget(listener)
      for _, edit rank in @ranks { rank.age += 1 }
      @wishes[listener] = wish
      @ranks[listener] = Rank { priority, age: 0 }
    }
  }

  if @overloads().is_empty() { return [] }
  set_aside = @ranked(@wishes.keys().filter(member => @ranks[member].priority < priority))
  for member in set_aside { @hold(member) }
  set_aside
}

// Ends a request that fitted.
pub fn Model.settle(edit self, set_aside: [Member]) -> Report {
  waiting = @ranked(@held.keys().filter(member => not set_aside.has(member)))
  var report = Report { put_on_hold: [], restored: [] }
  for member in set_aside {
    if not @serve_if_it_fits(member) { report.put_on_hold.push(member) }
  }

  for member in waiting {
    if @serve_if_it_fits(member) { report.restored.push(member) }
  }

  report
}

// The model as it would be if one on hold were served.
pub fn Model.serving(take self, member: Member) -> Model {
  @wishes[member] = @held.swap_remove(member) else panic("this one is on hold")
  self
}

fn Model.serve_if_it_fits(edit self, member: Member) -> Bool {
  served = @serving(member)
  if not served.overloads().is_empty() { return false }
  self = served
  true
}

pub fn Model.hold(edit self, member: Member) {
  @held[member] = @wishes.swap_remove(member) else panic("this one is served")
}

fn Model.forget(edit self, member: Member) {
  @wishes.swap_remove(member)
  @held.swap_remove(member)
  @ranks.swap_remove(member)
}
