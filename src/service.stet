// The feeds that are on the air and the subscriptions that are served. This keeps who sends to and
// listens to each group, and turns each request into one plan for the fabric.
part room, proofs/room, proofs/service

import ./bandwidth { Load, Overload, Rate, Resize, is_fuller_direction }
import ./fabric {
  CableFull, Fabric, Plan, Preview, Stream, a_feed_never_turns_back,
  a_route_runs_from_cable_to_cable, shares_add_up, totals_compare, trimmed_flags_stay_rooted,
  only_its_listener_needs_a_downlink,
}
import ./forwarding { Feed, Group, Subscription }
import ./listeners { Listeners }
import ./ports { Port, PortMask }
import ./priorities { Priority, Roster, firm, is_below, level }
import ./sources { Filter, Sources, asks_for }
import ./tree { Device, Link, NoFreePort, Switch, a_device_has_one_cable }

// A group is only in one of these maps while it has a source or a listener to put there.
// `feeds` has the streams' keys in one set, for claims to add up over.
internal type Service {
  pub readonly fabric: Fabric,
  streams: Map<Group, Map<Device, Stream>> = Map(),
  listeners: Map<Group, Listeners> = Map(),
  pub readonly feeds: ProofOnly<SpecSet<Feed>> = proof_only(SpecSet<Feed>()),
}
  claim every feed: Feed { @feeds.has(feed) == @is_on_air(feed) }
  claim every feed: Feed {
    if @streams.get(feed.group)?.get(feed.source) is some(stream) {
      stream.feed == feed and @fabric.has_source_of(stream)
    }
  }
  claim every listener: Device {
    every feed: Feed {
      if @wants(listener, feed.group, feed.source) { @fabric.may_listen(listener, feed) }
    }
  }
  // No subscription singles out a device that has yet to be plugged in.
  claim every listener: Device {
    every feed: Feed {
      if @singles_out(listener, feed) { @fabric.tree.is_device(feed.source.node) }
    }
  }
  // The tables send each feed over the links that it needs, and no others.
  claim every feed: Feed {
    every link: Link {
      @fabric.forwards(link, feed) == (@is_on_air(feed) and @needs(link, feed))
    }
  }
  // What's reserved on a link is what the tables really send over it.
  claim every link: Link { @fabric.ledger.reserved(link) == @traffic(link) }
  claim every link: Link { @traffic(link) <= @fabric.ledger.capacity(link) }
  claim @fabric.are_flags_rooted()
  // No call moves a cable, or makes room by changing its capacity. The three that can be asked for
  // a new one each claim to change just that.
  claim every method { @keeps_cables_of(old self) }
  claim every method except [resize, grant, grant_over] { @keeps_capacities_of(old self) }

// Where one packet went, nearest first.
pub data Delivery { receivers: List<Device>, crossed: List<Link> }

// Makes a network of one switch.
internal fn Service.new(root_name: Str) -> Service {
  claim result.streams.is_empty() and result.listeners.is_empty()

  Service { fabric: Fabric(root_name) }
}

internal fn Service.root(self) -> Switch { tree.root }

// Plugs a switch into the parent's next port, by a cable that carries `capacity` in each direction.
internal fn Service.add_switch(edit self, name: Str, parent: Switch, capacity: Rate) -> Switch
    fails NoFreePort {
  claim fails == ((old self).link_at(parent, 63) is not none)
  claim if fails { identical(self, old self) }
  claim identical(@streams, old @streams) and identical(@listeners, old @listeners)
  claim if succeeds {
    not (old @fabric).tree.has_node(result.node) and @has_grown_from(old self)
  }

  claim if succeeds {
    not @fabric.tree.is_device(result.node) and @fabric.has_cable(parent, result.node, capacity)
  }

  @fabric.add_switch(name, parent, capacity)
}

// Plugs in a device in the same way. It may send, listen or do both.
internal fn Service.add_device(edit self, name: Str, parent: Switch, capacity: Rate) -> Device
    fails NoFreePort {
  claim fails == ((old self).link_at(parent, 63) is not none)
  claim if fails { identical(self, old self) }
  claim identical(@streams, old @streams) and identical(@listeners, old @listeners)
  claim if succeeds {
    not (old @fabric).tree.has_node(result.node) and @has_grown_from(old self)
  }

  claim if succeeds {
    @fabric.tree.is_device(result.node) and @fabric.has_cable(parent, result.node, capacity)
  }

  @fabric.add_device(name, parent, capacity)
}

// Puts a feed on the air, or changes its rate. It has to fit on the source's own cable, and on the
// way to everyone whose subscription wants it.
internal fn Service.announce(edit self, feed: Feed, rate: Rate) fails CableFull {
  require @fabric.tree.is_device(feed.source.node)
  claim terminates
  claim if fails { identical(self, old self) }
  claim if succeeds { @rate(feed) == rate }
  claim if rate <= (old self).rate(feed) { succeeds }
  claim @keeps_other_rates(old self, feed) and identical(@listeners, old @listeners)
  claim @keeps_wiring_of(old self) and @keeps_flags_of(old self)

  // It's only refused if the link that it names couldn't carry all of the feeds that would need it.
  claim if fails CableFull(full) {
    needed = @feeds.with_key(feed).keys().sum(other => @usage_at_rate(full.link, other, feed, rate))
    @fabric.is_true_refusal(full, needed, none)
  }

  stream = Stream { feed, rate }
  plan = @plan_announcement(stream, @audience(feed))
  proof a_plan_books_the_difference(
    self,
    plan,
    @feeds.with_key(feed),
    (link, other) => @usage_at_rate(link, other, feed, rate),
  )
  prove every link: Link {
    if rate <= @rate(feed) { plan.demand(link) <= 0 }
  } by {
    a_plan_books_the_difference(
      self,
      plan,
      @feeds,
      (used, other) => @usage_at_rate(used, other, feed, rate),
    )
    sum_le(
      @feeds.keys(),
      other => @usage_at_rate(link, other, feed, rate),
      other => @usage(link, other),
    )
  }

  @fabric.apply(plan)
  @streams.get_or_insert(feed.group, Map()).put(feed.source, stream)
  @feeds = proof_only(@feeds.with_key(feed))
  prove every link: Link {
    every other: Feed {
      @usage(link, other) == (old self).usage_at_rate(link, other, feed, rate)
    }
  }

  proof trimmed_flags_stay_rooted(old @fabric, @fabric)
}

// Takes a feed off the air, if it's on. Its listeners stay subscribed, and get it if it comes back.
internal fn Service.withdraw(edit self, feed: Feed) {
  claim terminates
  claim not @is_on_air(feed)
  claim @keeps_other_rates(old self, feed) and identical(@listeners, old @listeners)
  claim @keeps_wiring_of(old self) and @keeps_flags_of(old self)

  proof a_feed_reaches_those_who_want_it(self, feed)
  stream = @stream(feed) else return
  var plan = Plan()
  @fabric.plan_stop(edit plan, stream)
  proof a_plan_books_the_difference(
    self,
    plan,
    @feeds.without(feed),
    (link, other) => @usage_at_rate(link, other, feed, 0),
  )
  @fabric.release(plan)

  edit streams = @streams[feed.group]
  streams.swap_remove(feed.source)
  if streams.is_empty() { @streams.swap_remove(feed.group) }
  @feeds = proof_only(@feeds.without(feed))
  prove every link: Link {
    every other: Feed {
      @usage(link, other) == (old self).usage_at_rate(link, other, feed, 0)
    }
  }

  proof trimmed_flags_stay_rooted(old @fabric, @fabric)
}

// Subscribes a device to a group, in place of any subscription that it had to that group. Bandwidth
// that the old one gives up is available to the new one. If it's refused, the old one stays.
internal fn Service.subscribe(edit self, listener: Device, group: Group, sources: Sources = :all)
    fails CableFull {
  require @fabric.tree.is_device(listener.node)
  claim terminates
  claim if fails { identical(self, old self) }
  claim @keeps_other_wishes(old self, listener, group)
  claim @keeps_wiring_of(old self) and @keeps_flags_of(old self)
  claim identical(@streams, old @streams)

  claim if succeeds {
    every source: Device {
      @wants(listener, group, source) == (source != listener and asks_for(sources, source))
    }
  }

  // It's only refused if the link that it names couldn't carry all of the feeds that would need it.
  claim if fails CableFull(full) {
    needed =
      @feeds.keys().sum(feed => @usage_if_subscribed(full.link, feed, listener, group, sources))
    @fabric.is_true_refusal(full, needed, none)
  }

  claim if (old self).has_granted_all(listener, group, sources) { succeeds }

  if not sources.named().all(source => @fabric.tree.is_device(source.node)) {
    panic("a subscription names a source that isn't a device of this network")
  }

  filter = Filter(listener, sources)
  plan = @plan_subscription(listener, group, filter)
  proof a_plan_books_the_difference(
    self,
    plan,
    @feeds,
    (link, feed) => @usage_if_subscribed(link, feed, listener, group, sources),
  )
  prove if @has_granted_all(listener, group, sources) {
    every link: Link { plan.demand(link) <= 0 }
  }

  @fabric.apply(plan)
  keep_filter(edit @listeners, listener, group, filter)
  prove @keeps_other_wishes(old self, listener, group)
  prove every link: Link {
    every feed: Feed {
      @needs(link, feed) == (old self).needs_if_subscribed(link, feed, listener, group, sources)
    }
  }

  prove every link: Link {
    every other: Feed {
      @usage(link, other) == (old self).usage_if_subscribed(link, other, listener, group, sources)
    }
  }

  proof trimmed_flags_stay_rooted(old @fabric, @fabric)
}

// Ends a device's subscription to a group, if it has one.
internal fn Service.unsubscribe(edit self, listener: Device, group: Group) {
  claim terminates
  claim @keeps_other_wishes(old self, listener, group)
  claim @keeps_wiring_of(old self) and @keeps_flags_of(old self)
  claim identical(@streams, old @streams)
  claim every source: Device { not @wants(listener, group, source) }

  nothing = Filter(listener, :only([]))
  plan = @plan_subscription(listener, group, nothing)
  proof a_plan_books_the_difference(
    self,
    plan,
    @feeds,
    (link, feed) => @usage_if_subscribed(link, feed, listener, group, :only([])),
  )
  @fabric.release(plan)
  keep_filter(edit @listeners, listener, group, nothing)
  prove @keeps_other_wishes(old self, listener, group)
  prove every link: Link {
    every feed: Feed {
      @needs(link, feed) == (old self).needs_if_subscribed(link, feed, listener, group, :only([]))
    }
  }

  prove every link: Link {
    every other: Feed {
      @usage(link, other) == (old self).usage_if_subscribed(link, other, listener, group, :only([]))
    }
  }

  proof trimmed_flags_stay_rooted(old @fabric, @fabric)
}

// Gives a cable a new capacity, which all that it carries has to fit.
fn Service.resize(edit self, resize: Resize) fails CableFull {
  claim terminates
  claim if fails { identical(self, old self) }
  claim if fails CableFull(full) {
    @fabric.is_true_refusal(full, @traffic(full.link), resize)
      and is_fuller_direction(full.link, full.needed, @traffic(full.link.reversed()), resize)
  }

  claim identical(@streams, old @streams) and identical(@listeners, old @listeners)
  claim identical(@fabric.tree, (old @fabric).tree) and @keeps_flags_of(old self)
  claim if succeeds {
    every link: Link {
      @fabric.ledger.capacity(link) == (old @fabric).ledger.capacity_after(link, resize)
    }
  }

  @fabric.apply(Plan.resizing(resize))
  prove every link: Link {
    every feed: Feed { @usage(link, feed) == (old self).usage(link, feed) }
  }

  proof trimmed_flags_stay_rooted(old @fabric, @fabric)
}

// The sources that a device has been granted in a group: those on the air that it has asked for.
internal fn Service.granted(self, listener: Device, group: Group) -> List<Device> {
  claim every source: Device {
    result.has(source) == (@wants(listener, group, source) and @is_on_air(Feed { source, group }))
  }

  claim result.all_distinct(source => source)

  filter = @filter(listener, group) else return []
  streams = @streams.get(group) else return []
  named = filter.candidates() else return streams.keys().filter(source => filter.wants(source))
  named
    .filter(source => streams.has(source) and filter.wants(source))
    .sorted_by(source => streams.position(source) else panic("these are all on the air"))
}

internal fn Service.serves(self, listener: Device, group: Group) -> Bool {
  @filter(listener, group) is not none
}

// The ports by which a switch sends a feed's packets on, found by one lookup.
internal fn Service.forward(self, switch: Switch, feed: Feed) -> PortMask {
  claim never allocates
  claim terminates
  claim every port: Port {
    result.has(port)
      == (@link_at(switch, port) is some(link) and @is_on_air(feed) and @needs(link, feed))
  }

  @fabric.ports(switch.node, feed)
}

// Simulates one packet, by following the switches' port masks from its source.
internal fn Service.send(self, feed: Feed) -> Delivery {
  claim terminates

  // Each device that was granted the feed gets one copy, and no other device gets any.
  claim every listener: Device {
    result.receivers.has(listener)
      == (@is_on_air(feed) and @wants(listener, feed.group, feed.source))
  }

  claim result.receivers.all_distinct(listener => listener)

  // The packet crosses just the links that it needs, and no cable twice, in either direction.
  claim every link: Link {
    result.crossed.has(link) == (@is_on_air(feed) and @needs(link, feed))
  }

  claim result.crossed.all_distinct(link => link)
  claim every link in result.crossed { not result.crossed.has(link.reversed()) }

  proof a_feed_reaches_those_who_want_it(self, feed)
  proof if @is_on_air(feed) { a_feed_never_turns_back(@fabric, feed) }
  crossed = @fabric.follow(feed)
  proof receivers_are_distinct(self, crossed)
  Delivery { receivers: crossed.filter_map(link => @device_at_end(link)), crossed }
}

// The link that leaves a switch by a port, or none if nothing is plugged in there.
internal fn Service.link_at(self, switch: Switch, port: Port) -> Link? {
  @fabric.tree.links_from(switch.node).get(port)
}

// The device that a link leads to, or none if it leads to a switch.
internal fn Service.device_at_end(self, link: Link) -> Device? {
  node = @fabric.tree.ends(link).to
  if @fabric.tree.is_device(node) { Device { node } } else { none }
}

// The switch that a link leads to, or none if it leads to a device.
internal fn Service.switch_at_end(self, link: Link) -> Switch? {
  spec end = @fabric.tree.end(link)

  claim (result is none) == @fabric.tree.is_device(end)
  claim if result is some(switch) { switch.node == end }

  node = @fabric.tree.ends(link).to
  if @fabric.tree.is_device(node) { none } else { Switch { node } }
}

internal fn Service.load(self, link: Link) -> Load {
  claim result.reserved == @traffic(link) and result.capacity == @fabric.ledger.capacity(link)

  @fabric.ledger.load(link)
}

internal fn Service.name(self, device: Device) -> Str { @fabric.tree.name(device.node) }

internal fn Service.stream(self, feed: Feed) -> read Stream? {
  (try @streams.get(feed.group)).get(feed.source)
}

internal fn Service.filter(self, listener: Device, group: Group) -> read Filter? {
  (try @listeners.get(group)).filters.get(listener)
}

// The devices whose subscriptions want a feed.
fn Service.audience(self, feed: Feed) -> List<Device> {
  claim every listener: Device {
    result.has(listener) == @wants(listener, feed.group, feed.source)
  }

  listeners = @listeners.get(feed.group) else return []
  listeners.audience(feed.source)
}

// Plans a stream's branches, in place of any that its feed has at another rate.
fn Service.plan_announcement(self, stream: Stream, audience: [Device]) -> Plan {
  spec feed = stream.feed

  proved require @fabric.has_source_of(stream)
  proved require every listener: Device {
    audience.has(listener) == @wants(listener, feed.group, feed.source)
  }

  claim result.resize is none
  claim every link: Link {
    every other: Feed {
      @fabric.will_forward(result, link, other)
          == ((other == feed or @is_on_air(other)) and @needs(link, other))
        and @usage(link, other) + result.share(link, other)
          == @usage_at_rate(link, other, feed, stream.rate)
    }
  }

  proof a_feed_reaches_those_who_want_it(self, feed)
  var plan = Plan()
  @fabric.plan_start(edit plan, stream, audience)
  if @stream(stream.feed) is some(replaced) { @fabric.plan_stop(edit plan, replaced) }
  plan
}

// Plans a join for each source that a listener's new filter gains, and a leave for each it loses.
fn Service.plan_subscription(self, listener: Device, group: Group, after: Filter) -> Plan {
  proved require every source: Device {
    if after.wants(source) { @fabric.may_listen(listener, Feed { source, group }) }
  }

  claim result.resize is none
  claim every feed: Feed {
    if feed.group == group {
      @is_rerouted_by(result, feed, listener, after.wants(feed.source))
    } else {
      result.ignores(feed)
    }
  }

  var plan = Plan()
  streams = @streams.get(group) else return plan
  nothing = Filter(listener, :only([]))
  before = @filter(listener, group) else nothing

  sources = before.differences(after) else streams.keys()
  for done, source in sources {
    invariant plan.resize is none
    invariant every feed: Feed {
      if feed.group == group and sources[..done].has(feed.source) {
        @is_rerouted_by(plan, feed, listener, after.wants(feed.source))
      } else {
        plan.ignores(feed)
      }
    }

    prove not sources[..done].has(source)
    proof a_feed_reaches_those_who_want_it(self, Feed { source, group })
    stream = streams.get(source) else continue
    match (before.wants(source), after.wants(source)) {
      (false, true) => @fabric.plan_join(edit plan, stream, listener)
      (true, false) => @fabric.plan_leave(edit plan, stream, listener)
      (false, false) | (true, true) => {}
    }
  }

  plan
}

fn keep_filter(
  edit groups: Map<Group, Listeners>,
  listener: Device,
  group: Group,
  take filter: Filter,
) {
  edit listeners = groups.get_or_insert(group, Listeners())
  listeners.keep(listener, filter)
  if listeners.filters.is_empty() { groups.swap_remove(group) }
}

internal spec fn Service.wants(self, listener: Device, group: Group, source: Device) -> Bool {
  @listeners.get(group)?.filters.get(listener) is some(filter) and filter.wants(source)
}

spec fn Service.singles_out(self, listener: Device, feed: Feed) -> Bool {
  @listeners.get(feed.group)?.filters.get(listener) is some(filter) and filter.names(feed.source)
}

// The listener already gets each of these sources that's on the air.
internal spec fn Service.has_granted_all(
  self,
  listener: Device,
  group: Group,
  sources: Sources,
) -> Bool {
  every source: Device {
    if source != listener and asks_for(sources, source) and @is_on_air(Feed { source, group }) {
      @wants(listener, group, source)
    }
  }
}

// No subscription has changed, apart from this listener's to this group.
internal spec fn Service.keeps_other_wishes(
  self,
  before: Service,
  listener: Device,
  group: Group,
) -> Bool {
  every other: Device {
    every feed: Feed {
      (other == listener and feed.group == group)
        or @wants(other, feed.group, feed.source) == before.wants(other, feed.group, feed.source)
    }
  }
}

internal spec fn Service.is_on_air(self, feed: Feed) -> Bool {
  @streams.get(feed.group) is some(streams) and streams.has(feed.source)
}

// A feed that's off the air has a rate of 0.
internal spec fn Service.rate(self, feed: Feed) -> Int {
  if @streams.get(feed.group)?.get(feed.source) is some(stream) { stream.rate } else { 0 }
}

// How much of a link a feed takes up, going by the forwarding tables.
internal spec fn Service.usage(self, link: Link, feed: Feed) -> Int {
  if @fabric.forwards(link, feed) { @rate(feed) } else { 0 }
}

internal spec fn Service.traffic(self, link: Link) -> Int {
  @feeds.keys().sum(feed => @usage(link, feed))
}

// No other feed has gone on or off the air, or changed its rate.
internal spec fn Service.keeps_other_rates(self, before: Service, feed: Feed) -> Bool {
  every other: Feed { other == feed or @rate(other) == before.rate(other) }
}

// A feed needs its source's cable, and the route to each device that wants it.
spec fn Service.needs(self, link: Link, feed: Feed) -> Bool {
  link.is_uplink_of(feed.source) or any listener: Device {
    @wants(listener, feed.group, feed.source) and @fabric.is_on_route(link, feed, listener)
  }
}

// What `needs` would say if one listener changed its mind.
spec fn Service.would_need(
  self,
  link: Link,
  feed: Feed,
  listener: Device,
  is_wanted: Bool,
) -> Bool {
  link.is_uplink_of(feed.source)
    or (is_wanted and @fabric.is_on_route(link, feed, listener))
    or any other: Device {
      other != listener
        and @wants(other, feed.group, feed.source)
        and @fabric.is_on_route(link, feed, other)
    }
}

// How much of a link a feed would take up, if the feed `changed` had this rate.
spec fn Service.usage_at_rate(self, link: Link, feed: Feed, changed: Feed, rate: Int) -> Int {
  if not @needs(link, feed) { 0 } else if feed == changed { rate } else { @rate(feed) }
}

// Whether a feed would need a link, and how much of it, if a listener had this subscription.
spec fn Service.needs_if_subscribed(
  self,
  link: Link,
  feed: Feed,
  listener: Device,
  group: Group,
  sources: Sources,
) -> Bool {
  is_wanted = feed.source != listener and asks_for(sources, feed.source)
  if feed.group == group {
    @would_need(link, feed, listener, is_wanted)
  } else {
    @needs(link, feed)
  }
}

spec fn Service.usage_if_subscribed(
  self,
  link: Link,
  feed: Feed,
  listener: Device,
  group: Group,
  sources: Sources,
) -> Int {
  if @needs_if_subscribed(link, feed, listener, group, sources) { @rate(feed) } else { 0 }
}

// Each cable that was there still joins the same ports.
internal spec fn Service.keeps_cables_of(self, before: Service) -> Bool {
  every link: Link {
    if before.fabric.tree.has_link(link) { @fabric.tree.keeps_link_of(before.fabric.tree, link) }
  }
}

internal spec fn Service.keeps_capacities_of(self, before: Service) -> Bool {
  every link: Link {
    if before.fabric.tree.has_link(link) {
      @fabric.ledger.capacity(link) == before.fabric.ledger.capacity(link)
    }
  }
}

// There's one more node, and nothing has changed for the others.
internal spec fn Service.has_grown_from(self, before: Service) -> Bool {
  identical(@streams, before.streams)
    and identical(@listeners, before.listeners)
    and any capacity: Rate { @fabric.has_grown_from(before.fabric, capacity) }
}
