// The calls that users make, and what each promises. changes.stet has the steps that they share.
// The methods that just pass a call on have the rest of their claims in service.stet.
part changes, specs/network, proofs/later_answers, proofs/likeness, proofs/network

import ./bandwidth { Load, Rate, Resize }
import ./fabric { CableFull, Stream, totals_compare }
import ./flags {
  Flags, flags_outlast_a_new_cable, flags_outlast_new_routes, order_after_announcing,
  order_after_granting, order_after_serving,
}
import ./forwarding { Feed, Group, Subscription }
import ./holds {
  Settlement, a_hold_asks_for_something, a_new_cable_frees_nobody, holds_stay, is_asked, is_blocked,
  is_in_step, is_outranked, rivals_leave_only_their_betters, settle, why_blocked,
}
import ./ports { Port, PortMask }
import ./priorities {
  Changes, Level, Priority, Roster, Standing, Terms, firm, has_no_ties, in_rank_order,
  is_in_rank_order, level_of, outranks,
}
import ./room { admit, admitted, levels_change_no_admission }
import ./service { Delivery, Request, Service, a_request_that_adds_nothing_fits }
import ./sources { Filter, Sources, asks_for }
import ./tree { Device, Link, NoFreePort, Switch }

// The service knows nothing of a subscription while it's on hold.
pub type Network {
  service: Service,
  flags: Flags = Flags(),
  roster: Roster = Map(),
  held: Set<Subscription> = Set(),
  turns: Int = 0,
}
  claim is_in_step(@service, @roster, other => @held.has(other)) and @flags.cover(@service, @roster)
  claim has_no_ties(@roster) and every _, terms in @roster { terms.turn <= @turns }
  // None stays on hold that would fit.
  claim every other in @held { is_blocked(@service, @roster, other, _ => false) }
  // No call moves a cable, and only a request for a new capacity changes one.
  claim every method { @service.keeps_cables_of(old @service) }
  claim every method except [set_capacity, set_capacity_and_report, change] {
    @service.keeps_capacities_of(old @service)
  }

// Makes a network of one switch.
pub fn Network.new(root_name: Str) -> Network { Network { service: Service(root_name) } }

pub fn Network.root(self) -> Switch { @service.root() }

// Plugs a switch into the parent's next port, by a cable that carries `capacity` in each direction.
pub fn Network.add_switch(edit self, name: Str, parent: Switch, capacity: Rate) -> Switch
    fails NoFreePort {
  claim fails == ((old self).link_at(parent, 63) is not none)
  claim if fails { identical(self, old self) }
  claim identical(self, Network { ..old self, service: @service })
  claim if succeeds { @service.has_grown_from(old @service) }

  claim if succeeds {
    not (old @service).fabric.tree.has_node(result.node)
      and not @service.fabric.tree.is_device(result.node)
      and @service.fabric.has_cable(parent, result.node, capacity)
  }

  switch = @service.add_switch(name, parent, capacity)
  proof a_new_cable_frees_nobody(old @service, @service, @roster, @held)
  proof flags_outlast_a_new_cable(old @service, @service, @roster, @flags)
  switch
}

// Plugs in a device in the same way. It may send, listen or do both.
pub fn Network.add_device(edit self, name: Str, parent: Switch, capacity: Rate) -> Device
    fails NoFreePort {
  claim fails == ((old self).link_at(parent, 63) is not none)
  claim if fails { identical(self, old self) }
  claim identical(self, Network { ..old self, service: @service })
  claim if succeeds { @service.has_grown_from(old @service) }

  claim if succeeds {
    not (old @service).fabric.tree.has_node(result.node)
      and @service.fabric.tree.is_device(result.node)
      and @service.fabric.has_cable(parent, result.node, capacity)
  }

  device = @service.add_device(name, parent, capacity)
  proof a_new_cable_frees_nobody(old @service, @service, @roster, @held)
  proof flags_outlast_a_new_cable(old @service, @service, @roster, @flags)
  device
}

// Puts a feed on the air, or changes its rate. It has to fit on the source's own cable, and on the
// way to every firm subscription that wants it. Any other may be put on hold.
pub fn Network.announce(edit self, feed: Feed, rate: Rate) fails CableFull {
  claim terminates

  _ = @announce_and_report(feed, rate)
}

// Takes a feed off the air, if it's on. Its listeners stay subscribed, and get it if it comes back.
pub fn Network.withdraw(edit self, feed: Feed) {
  claim terminates

  _ = @withdraw_and_report(feed)
}

// Subscribes a device to a group, in place of any subscription that it had to that group. Bandwidth
// that the old one gives up is available to the new one, and lower priorities are put on hold if
// they're in its way. If it's refused, the old one stays. With no priority, it's firm. A repeat of
// the old one keeps its age, and changes nothing if that's served.
pub fn Network.subscribe(
  edit self,
  listener: Device,
  group: Group,
  sources: Sources = :all,
  priority: Priority? = none,
) fails CableFull {
  claim terminates

  _ = @subscribe_and_report(listener, group, sources, priority)
}

// Ends a device's subscription to a group, if it has one, whether it's served or on hold.
pub fn Network.unsubscribe(edit self, listener: Device, group: Group) {
  claim terminates

  _ = @unsubscribe_and_report(listener, group)
}

// Gives a link's cable a new capacity in both directions. It has to fit the firm subscriptions, and
// the feeds of a device whose own cable it is. Any other subscription may be put on hold.
pub fn Network.set_capacity(edit self, link: Link, capacity: Rate) fails CableFull {
  claim terminates

  _ = @set_capacity_and_report(link, capacity)
}

// Announces, and says who was put on hold and who was restored. The calls above return nothing
// because even an `ignorable` result would stop some of their callers from building.
pub fn Network.announce_and_report(edit self, feed: Feed, rate: Rate) -> Changes fails CableFull {
  claim terminates
  claim if fails { @is_like(old self) }
  claim if fails CableFull(full) {
    @service.fabric.is_true_refusal(
      full,
      none,
      link => @service.least_load(:announce(Stream { feed, rate }), link, @roster, firm),
    )
  }

  claim if succeeds {
    @service.rate(feed) == rate and @is_true_report(result, old self, none)
  }

  claim if rate <= (old @service).rate(feed) { succeeds and result.put_on_hold.is_empty() }
  claim @service.keeps_other_rates(old @service, feed) and @service.keeps_wiring_of(old @service)
  claim @keeps_others(old self, none)

  @service.verify_device(feed.source)
  @change(:announce(Stream { feed, rate }), firm).changes
}

// Withdraws, and says who was restored.
pub fn Network.withdraw_and_report(edit self, feed: Feed) -> Changes {
  claim terminates
  claim not @service.is_on_air(feed)
  claim @is_true_report(result, old self, none) and result.put_on_hold.is_empty()
  claim @service.keeps_other_rates(old @service, feed) and @service.keeps_wiring_of(old @service)
  claim @keeps_others(old self, none)

  @release(:withdraw(feed))
}

// Subscribes, and says who else was put on hold and who was restored.
pub fn Network.subscribe_and_report(
  edit self,
  listener: Device,
  group: Group,
  sources: Sources = :all,
  priority: Priority? = none,
) -> Changes fails CableFull {
  spec own = Subscription { listener, group }
  spec repeats = (old self).has_asked_for(own, sources, priority else firm)

  claim terminates
  claim if fails { @is_like(old self) }
  claim if fails CableFull(full) {
    @service.fabric.is_true_refusal(
      full,
      none,
      link => @service.least_load(:subscribe(own, sources), link, @roster, priority else firm),
    )
  }

  claim if succeeds {
    @is_true_report(result, old self, own) and not @held.has(own)
  }

  claim if succeeds {
    every source: Device {
      @service.wants(listener, group, source) == (source != listener and asks_for(sources, source))
    }
  }

  // It has the priority that it was given, and is the newest unless it's a repeat.
  claim if succeeds and any source: Device { @service.wants(listener, group, source) } {
    level_of(@roster, own) == (priority else firm) and every other, _ in @roster {
      if not repeats and other != own and level_of(@roster, other) == level_of(@roster, own) {
        outranks(@roster, other, own)
      }
    }
  }

  claim if repeats { @roster.get(own)?.turn == (old @roster).get(own)?.turn }
  claim if repeats and not (old @held).has(own) { succeeds and identical(self, old self) }

  claim if succeeds {
    every rival in result.put_on_hold { level_of(@roster, rival) < (priority else firm) }
  }

  claim if (old @service).has_granted_all(listener, group, sources) {
    succeeds and result.put_on_hold.is_empty()
  }

  claim @keeps_others(old self, own) and @service.keeps_wiring_of(old @service)
  claim every feed: Feed { @service.rate(feed) == (old @service).rate(feed) }
  claim if succeeds { @only_affects(result, old self, own) }

  @service.verify_device(listener)
  @subscribe_at(Subscription { listener, group }, sources, priority else firm)
}

// Unsubscribes, and says who was restored.
pub fn Network.unsubscribe_and_report(edit self, listener: Device, group: Group) -> Changes {
  spec own = Subscription { listener, group }

  claim terminates
  claim not @roster.has(own)
    and every source: Device { not @service.wants(listener, group, source) }
  claim @is_true_report(result, old self, own) and result.put_on_hold.is_empty()
  claim @keeps_others(old self, own) and @service.keeps_wiring_of(old @service)
  claim every feed: Feed { @service.rate(feed) == (old @service).rate(feed) }
  claim @only_affects(result, old self, own)

  @release(:subscribe(Subscription { listener, group }, :only([])))
}

// Changes a capacity, and says who was put on hold and who was restored.
pub fn Network.set_capacity_and_report(edit self, link: Link, capacity: Rate) -> Changes
    fails CableFull {
  claim terminates
  claim if fails { @is_like(old self) }
  claim if fails CableFull(full) {
    (full.link == link or full.link == link.reversed())
      and @service.fabric.is_true_refusal(
        full,
        Resize { link, capacity },
        other => @service.least_load(:resize(Resize { link, capacity }), other, @roster, firm),
      )
  }

  // It's refused just if it's less than one direction needs, and the refusal has the greater need.
  spec ahead = firm_load(old @service, old @roster, link)
  spec back = firm_load(old @service, old @roster, link.reversed())

  claim fails == (capacity < max(ahead, back))
  claim if fails CableFull(full) {
    full.needed == max(ahead, back)
      and full.link == if back > ahead { link.reversed() } else { link }
  }

  // CableFull's words go by this.
  claim if fails CableFull(full) { full.reserved > full.capacity }

  claim every other: Link {
    is_changed = succeeds and (other == link or other == link.reversed())
    @service.fabric.ledger.capacity(other)
      == if is_changed { capacity } else { (old @service).fabric.ledger.capacity(other) }
  }

  claim if succeeds {
    @is_true_report(result, old self, none) and @only_affects(result, old self, none)
  }

  claim if max((old @service).traffic(link), (old @service).traffic(link.reversed())) <= capacity {
    succeeds and result.put_on_hold.is_empty()
  }

  claim @keeps_others(old self, none)
    and identical(@service.fabric.tree, (old @service).fabric.tree)
  claim every feed: Feed { @service.rate(feed) == (old @service).rate(feed) }

  settlement = @change(:resize(Resize { link, capacity }), firm) catch full {
    proof a_refused_capacity_has_the_firm_load(@service, @roster, Resize { link, capacity })
    fail full
  }

  proof the_firm_load_is_carried(old @service, @service, @roster)
  settlement.changes
}

// Whether a device's subscription to a group is absent, served or on hold, and its priority.
pub fn Network.standing(self, listener: Device, group: Group) -> Standing {
  subscription = Subscription { listener, group }
  if @held.has(subscription) { return :on_hold(@roster[subscription].priority) }
  if @service.serves(listener, group) {
    :served(@roster.get(subscription)?.priority)
  } else {
    :absent
  }
}

// The subscriptions that are on hold, in rank order.
pub fn Network.on_hold(self) -> List<Subscription> {
  claim every other: Subscription { result.has(other) == @held.has(other) }
  claim is_in_rank_order(@roster, result)

  in_rank_order(@roster, @held.keys())
}

// A cable that restoring a subscription now would overload, or none if it isn't on hold.
pub fn Network.why_on_hold(self, listener: Device, group: Group) -> CableFull? {
  spec own = Subscription { listener, group }

  claim (result is not none) == @held.has(own)
  claim if result is some(full) {
    @roster.get(own) is some(terms)
      and @service.fabric.is_true_refusal(
        full,
        none,
        link => @service.load_after(:subscribe(own, terms.sources), link, _ => false),
      )
  }

  if not @held.has(Subscription { listener, group }) { return none }
  why_blocked(@service, @roster, Subscription { listener, group })
}

// The sources that a device has been granted in a group: those on the air that it has asked for.
pub fn Network.granted(self, listener: Device, group: Group) -> List<Device> {
  claim result == @service.granted(listener, group)

  @service.granted(listener, group)
}

// The ports by which a switch sends a feed's packets on, found by one lookup.
pub fn Network.forward(self, switch: Switch, feed: Feed) -> PortMask {
  claim never allocates
  claim terminates
  claim result == @service.forward(switch, feed)

  @service.forward(switch, feed)
}

// Simulates one packet, by following the switches' port masks from its source.
pub fn Network.send(self, feed: Feed) -> Delivery {
  claim terminates
  claim result == @service.send(feed)
  claim every listener: Device {
    result.receivers.has(listener) == @service.gets(listener, feed)
  }

  @service.send(feed)
}

// The link that leaves a switch by a port, or none if nothing is plugged in there.
pub fn Network.link_at(self, switch: Switch, port: Port) -> Link? {
  claim result == @service.link_at(switch, port)

  @service.link_at(switch, port)
}

// The device that a link leads to, or none if it leads to a switch.
pub fn Network.device_at_end(self, link: Link) -> Device? { @service.device_at_end(link) }

// The switch that a link leads to, or none if it leads to a device.
pub fn Network.switch_at_end(self, link: Link) -> Switch? {
  claim result == @service.switch_at_end(link)

  @service.switch_at_end(link)
}

pub fn Network.load(self, link: Link) -> Load {
  claim result == @service.load(link)

  @service.load(link)
}

pub fn Network.name(self, device: Device) -> Str { @service.name(device) }
