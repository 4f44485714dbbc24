// The feeds that are on the air and the subscriptions that are served. This keeps who sends to and
// listens to each group. requests.stet changes them. A method that has the same name as one of
// Network's is described there.
part requests, specs/requests, proofs/service

import ./bandwidth { Load, Rate, Resize }
import ./fabric {
  Branches, CableFull, Fabric, Plan, Stream, a_feed_never_turns_back,
  a_route_runs_from_cable_to_cable, shares_add_up, totals_compare,
}
import ./forwarding { Feed, Group, Subscription }
import ./listeners { Listeners }
import ./ports { Port, PortMask }
import ./priorities { Level, Roster, firm, is_below, level_of }
import ./sources { Filter, Sources, asks_for }
import ./tree { Device, Link, NoFreePort, Switch, a_device_has_one_cable }

// A group is only in one of these maps while it has a source or a listener to put there.
// `feeds` has the streams' keys in one set, for claims to add up over.
internal type Service {
  pub readonly fabric: Fabric,
  streams: Map<Group, Map<Device, Stream>> = Map(),
  listeners: Map<Group, Listeners> = Map(),
  pub readonly feeds: ProofOnly<SpecSet<Feed>> = proof_only(SpecSet<Feed>()),
}
  claim every feed: Feed { @feeds.has(feed) == @is_on_air(feed) }
  claim every feed: Feed {
    if @streams.get(feed.group)?.get(feed.source) is some(stream) {
      stream.feed == feed and @fabric.has_source_of(stream)
    }
  }
  claim every listener: Device {
    every feed: Feed {
      if @wants(listener, feed.group, feed.source) { @fabric.may_listen(listener, feed) }
    }
  }
  // No subscription singles out a device that has yet to be plugged in.
  claim every listener: Device {
    every feed: Feed {
      if @singles_out(listener, feed) { @fabric.tree.is_device(feed.source.node) }
    }
  }
  // The tables send each feed over the links that it needs, and no others.
  claim every feed: Feed {
    every link: Link {
      @fabric.forwards(link, feed) == (@is_on_air(feed) and @needs(link, feed))
    }
  }
  // What's reserved on a link is what the tables really send over it.
  claim every link: Link { @fabric.ledger.reserved(link) == @traffic(link) }
  claim every link: Link { @traffic(link) <= @fabric.ledger.capacity(link) }
  // No call moves a cable, or makes room by changing its capacity. `grant` claims to change just
  // the one that it's asked to.
  claim every method { @keeps_cables_of(old self) }
  claim every method except [grant] { @keeps_capacities_of(old self) }

// Where one packet went, nearest first.
pub data Delivery { receivers: List<Device>, crossed: List<Link> }

internal fn Service.new(root_name: Str) -> Service {
  claim result.streams.is_empty() and result.listeners.is_empty()

  Service { fabric: Fabric(root_name) }
}

internal fn Service.root(self) -> Switch { tree.root }

internal fn Service.add_switch(edit self, name: Str, parent: Switch, capacity: Rate) -> Switch
    fails NoFreePort {
  claim fails == ((old self).link_at(parent, 63) is not none)
  claim if fails { identical(self, old self) }
  claim identical(@streams, old @streams) and identical(@listeners, old @listeners)
  claim if succeeds {
    not (old @fabric).tree.has_node(result.node) and @has_grown_from(old self)
  }

  claim if succeeds {
    not @fabric.tree.is_device(result.node) and @fabric.has_cable(parent, result.node, capacity)
  }

  @fabric.add_switch(name, parent, capacity)
}

internal fn Service.add_device(edit self, name: Str, parent: Switch, capacity: Rate) -> Device
    fails NoFreePort {
  claim fails == ((old self).link_at(parent, 63) is not none)
  claim if fails { identical(self, old self) }
  claim identical(@streams, old @streams) and identical(@listeners, old @listeners)
  claim if succeeds {
    not (old @fabric).tree.has_node(result.node) and @has_grown_from(old self)
  }

  claim if succeeds {
    @fabric.tree.is_device(result.node) and @fabric.has_cable(parent, result.node, capacity)
  }

  @fabric.add_device(name, parent, capacity)
}

internal fn Service.granted(self, listener: Device, group: Group) -> List<Device> {
  claim every source: Device {
    result.has(source) == (@wants(listener, group, source) and @is_on_air(Feed { source, group }))
  }

  claim result.all_distinct(source => source)

  filter = @filter(listener, group) else return []
  streams = @streams.get(group) else return []
  named = filter.candidates() else return streams.keys().filter(source => filter.wants(source))
  named
    .filter(source => streams.has(source) and filter.wants(source))
    .sorted_by(source => streams.position(source) else panic("these are all on the air"))
}

internal fn Service.serves(self, listener: Device, group: Group) -> Bool {
  @filter(listener, group) is not none
}

internal fn Service.forward(self, switch: Switch, feed: Feed) -> PortMask {
  claim never allocates
  claim terminates
  claim every port: Port {
    result.has(port)
      == (@link_at(switch, port) is some(link) and @is_on_air(feed) and @needs(link, feed))
  }

  @fabric.ports(switch.node, feed)
}

internal fn Service.send(self, feed: Feed) -> Delivery {
  claim terminates

  // Each device that was granted the feed gets one copy, and no other device gets any.
  claim every listener: Device {
    result.receivers.has(listener)
      == (@is_on_air(feed) and @wants(listener, feed.group, feed.source))
  }

  claim result.receivers.all_distinct(listener => listener)

  // The packet crosses just the links that it needs, and no cable twice, in either direction.
  claim every link: Link {
    result.crossed.has(link) == (@is_on_air(feed) and @needs(link, feed))
  }

  claim result.crossed.all_distinct(link => link)
  claim every link in result.crossed { not result.crossed.has(link.reversed()) }

  proof a_feed_reaches_those_who_want_it(self, feed)
  proof if @is_on_air(feed) { a_feed_never_turns_back(@fabric, feed) }
  crossed = @fabric.follow(feed)
  proof receivers_are_distinct(self, crossed)
  Delivery { receivers: crossed.filter_map(link => @device_at_end(link)), crossed }
}

internal fn Service.link_at(self, switch: Switch, port: Port) -> Link? {
  @fabric.tree.links_from(switch.node).get(port)
}

internal fn Service.device_at_end(self, link: Link) -> Device? {
  node = @fabric.tree.ends(link).to
  if @fabric.tree.is_device(node) { Device { node } } else { none }
}

internal fn Service.switch_at_end(self, link: Link) -> Switch? {
  spec end = @fabric.tree.end(link)

  claim (result is none) == @fabric.tree.is_device(end)
  claim if result is some(switch) { switch.node == end }

  node = @fabric.tree.ends(link).to
  if @fabric.tree.is_device(node) { none } else { Switch { node } }
}

internal fn Service.load(self, link: Link) -> Load {
  claim result.reserved == @traffic(link) and result.capacity == @fabric.ledger.capacity(link)

  @fabric.ledger.load(link)
}

internal fn Service.name(self, device: Device) -> Str { @fabric.tree.name(device.node) }

// Stops a device of another network.
internal fn Service.verify_device(self, device: Device) {
  require @fabric.tree.is_device(device.node)
}

internal fn Service.stream(self, feed: Feed) -> read Stream? {
  (try @streams.get(feed.group)).get(feed.source)
}

internal fn Service.filter(self, listener: Device, group: Group) -> read Filter? {
  (try @listeners.get(group)).filters.get(listener)
}

internal fn Service.listeners_to(self, group: Group) -> read Listeners? { @listeners.get(group) }

// The devices whose subscriptions want a feed.
internal fn Service.audience(self, feed: Feed) -> List<Device> {
  claim every listener: Device {
    result.has(listener) == @wants(listener, feed.group, feed.source)
  }

  listeners = @listeners.get(feed.group) else return []
  listeners.audience(feed.source)
}

internal spec fn Service.wants(self, listener: Device, group: Group, source: Device) -> Bool {
  @listeners.get(group)?.filters.get(listener) is some(filter) and filter.wants(source)
}

internal spec fn Service.gets(self, listener: Device, feed: Feed) -> Bool {
  @is_on_air(feed) and @wants(listener, feed.group, feed.source)
}

spec fn Service.singles_out(self, listener: Device, feed: Feed) -> Bool {
  @listeners.get(feed.group)?.filters.get(listener) is some(filter) and filter.names(feed.source)
}

// The listener already gets each of these sources that's on the air.
internal spec fn Service.has_granted_all(
  self,
  listener: Device,
  group: Group,
  sources: Sources,
) -> Bool {
  every source: Device {
    if source != listener and asks_for(sources, source) and @is_on_air(Feed { source, group }) {
      @wants(listener, group, source)
    }
  }
}

internal spec fn Service.is_on_air(self, feed: Feed) -> Bool {
  @streams.get(feed.group) is some(streams) and streams.has(feed.source)
}

// A feed that's off the air has a rate of 0.
internal spec fn Service.rate(self, feed: Feed) -> Int {
  if @streams.get(feed.group)?.get(feed.source) is some(stream) { stream.rate } else { 0 }
}

// How much of a link a feed takes up, going by the forwarding tables.
internal spec fn Service.usage(self, link: Link, feed: Feed) -> Int {
  if @fabric.forwards(link, feed) { @rate(feed) } else { 0 }
}

internal spec fn Service.traffic(self, link: Link) -> Int {
  @feeds.keys().sum(feed => @usage(link, feed))
}

// No other feed has gone on or off the air, or changed its rate.
internal spec fn Service.keeps_other_rates(self, before: Service, feed: Feed) -> Bool {
  every other: Feed { other == feed or @rate(other) == before.rate(other) }
}

// A feed needs its source's cable, and the route to each device that wants it.
internal spec fn Service.needs(self, link: Link, feed: Feed) -> Bool {
  link.is_uplink_of(feed.source) or any listener: Device {
    @wants(listener, feed.group, feed.source) and @fabric.is_on_route(link, feed, listener)
  }
}

internal spec fn Service.is_firmly_needed(self, link: Link, feed: Feed, roster: Roster) -> Bool {
  link.is_uplink_of(feed.source) or any listener: Device {
    @wants(listener, feed.group, feed.source)
      and @fabric.is_on_route(link, feed, listener)
      and not roster.has(Subscription { listener, group: feed.group })
  }
}

// Each cable that was there still joins the same ports.
internal spec fn Service.keeps_cables_of(self, before: Service) -> Bool {
  every link: Link {
    if before.fabric.tree.has_link(link) { @fabric.tree.keeps_link_of(before.fabric.tree, link) }
  }
}

internal spec fn Service.keeps_capacities_of(self, before: Service) -> Bool {
  every link: Link {
    if before.fabric.tree.has_link(link) {
      @fabric.ledger.capacity(link) == before.fabric.ledger.capacity(link)
    }
  }
}

internal spec fn Service.keeps_wiring_of(self, before: Service) -> Bool {
  identical(@fabric.tree, before.fabric.tree) and every link: Link {
    @fabric.ledger.capacity(link) == before.fabric.ledger.capacity(link)
  }
}

// There's one more node, and nothing has changed for the others.
internal spec fn Service.has_grown_from(self, before: Service) -> Bool {
  identical(@streams, before.streams)
    and identical(@listeners, before.listeners)
    and any capacity: Rate { @fabric.has_grown_from(before.fabric, capacity) }
}

// Any branch that has gone is one of the cuts.
internal spec fn Service.has_only_lost(self, before: Service, cuts: [(Feed, Link)]) -> Bool {
  every link: Link {
    every feed: Feed {
      if before.fabric.forwards(link, feed) {
        @fabric.forwards(link, feed) or cuts.has((feed, link))
      }
    }
  }
}

// These subscriptions have come to be served, and every listener still gets all that it got.
internal spec fn Service.has_only_added(self, before: Service, served: [Subscription]) -> Bool {
  identical(@fabric.tree, before.fabric.tree)
    and (every feed: Feed { @rate(feed) == before.rate(feed) })
    and every listener: Device {
      every feed: Feed {
        if before.gets(listener, feed) {
          @gets(listener, feed)
        } else {
          not @gets(listener, feed) or served.has(Subscription { listener, group: feed.group })
        }
      }
    }
}
