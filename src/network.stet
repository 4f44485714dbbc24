// The calls that users make. This decides which subscriptions are served and which are on hold. The
// methods that just pass a call on have the rest of their claims in service.stet.
part proofs/network

import ./bandwidth { Load, Rate, Resize }
import ./fabric { CableFull, Stream, totals_compare }
import ./flags { Flags, flags_outlast_a_new_cable }
import ./forwarding { Feed, Group, Subscription }
import ./ports { Port, PortMask }
import ./priorities {
  Changes, Level, Priority, Roster, Standing, Terms, firm, has_no_ties, in_rank_order,
  is_in_rank_order, level_of, outranks,
}
import ./room { admit }
import ./service {
  Delivery, Request, Service, a_lack_of_room_carries_over, a_request_that_adds_nothing_fits,
}
import ./sources { Filter, Sources, asks_for }
import ./tree { Device, Link, NoFreePort, Switch }

// The service knows nothing of a subscription while it's on hold.
pub type Network {
  service: Service,
  flags: Flags = Flags(),
  roster: Roster = Map(),
  held: Set<Subscription> = Set(),
  turns: Int = 0,
}
  claim is_in_step(@service, @roster, other => @held.has(other)) and @flags.cover(@service, @roster)
  claim has_no_ties(@roster) and every _, terms in @roster { terms.turn <= @turns }
  // None stays on hold that would fit.
  claim every other in @held { is_blocked(@service, @roster, other, _ => false) }
  // No call moves a cable, and only these two change a capacity.
  claim every method { @service.keeps_cables_of(old @service) }
  claim every method except [set_capacity, set_capacity_and_report] {
    @service.keeps_capacities_of(old @service)
  }

// Makes a network of one switch.
pub fn Network.new(root_name: Str) -> Network { Network { service: Service(root_name) } }

pub fn Network.root(self) -> Switch { @service.root() }

// Plugs a switch into the parent's next port, by a cable that carries `capacity` in each direction.
pub fn Network.add_switch(edit self, name: Str, parent: Switch, capacity: Rate) -> Switch
    fails NoFreePort {
  claim fails == ((old self).link_at(parent, 63) is not none)
  claim if fails { identical(self, old self) }
  claim identical(self, Network { ..old self, service: @service })
  claim if succeeds { @service.has_grown_from(old @service) }

  claim if succeeds {
    not (old @service).fabric.tree.has_node(result.node)
      and not @service.fabric.tree.is_device(result.node)
      and @service.fabric.has_cable(parent, result.node, capacity)
  }

  switch = @service.add_switch(name, parent, capacity)
  proof a_new_cable_frees_nobody(old @service, @service, @roster, @held)
  proof flags_outlast_a_new_cable(old @service, @service, @roster, @flags)
  switch
}

// Plugs in a device in the same way. It may send, listen or do both.
pub fn Network.add_device(edit self, name: Str, parent: Switch, capacity: Rate) -> Device
    fails NoFreePort {
  claim fails == ((old self).link_at(parent, 63) is not none)
  claim if fails { identical(self, old self) }
  claim identical(self, Network { ..old self, service: @service })
  claim if succeeds { @service.has_grown_from(old @service) }

  claim if succeeds {
    not (old @service).fabric.tree.has_node(result.node)
      and @service.fabric.tree.is_device(result.node)
      and @service.fabric.has_cable(parent, result.node, capacity)
  }

  device = @service.add_device(name, parent, capacity)
  proof a_new_cable_frees_nobody(old @service, @service, @roster, @held)
  proof flags_outlast_a_new_cable(old @service, @service, @roster, @flags)
  device
}

// Puts a feed on the air, or changes its rate. It has to fit on the source's own cable, and on the
// way to every firm subscription that wants it. Any other may be put on hold.
pub fn Network.announce(edit self, feed: Feed, rate: Rate) fails CableFull {
  claim terminates

  _ = @announce_and_report(feed, rate)
}

// Takes a feed off the air, if it's on. Its listeners stay subscribed, and get it if it comes back.
pub fn Network.withdraw(edit self, feed: Feed) {
  claim terminates

  _ = @withdraw_and_report(feed)
}

// Subscribes a device to a group, in place of any subscription that it had to that group. Bandwidth
// that the old one gives up is available to the new one, and lower priorities are put on hold if
// they're in its way. If it's refused, the old one stays. With no priority, it's firm. A repeat of
// the old one keeps its age, and changes nothing if that's served.
pub fn Network.subscribe(
  edit self,
  listener: Device,
  group: Group,
  sources: Sources = :all,
  priority: Priority? = none,
) fails CableFull {
  claim terminates

  _ = @subscribe_and_report(listener, group, sources, priority)
}

// Ends a device's subscription to a group, if it has one, whether it's served or on hold.
pub fn Network.unsubscribe(edit self, listener: Device, group: Group) {
  claim terminates

  _ = @unsubscribe_and_report(listener, group)
}

// Gives a link's cable a new capacity in both directions. It has to fit the firm subscriptions, and
// the feeds of a device whose own cable it is. Any other subscription may be put on hold.
pub fn Network.set_capacity(edit self, link: Link, capacity: Rate) fails CableFull {
  claim terminates

  _ = @set_capacity_and_report(link, capacity)
}

// Announces, and says who was put on hold and who was restored. The calls above return nothing
// because even an `ignorable` result would stop some of their callers from building.
pub fn Network.announce_and_report(edit self, feed: Feed, rate: Rate) -> Changes fails CableFull {
  claim terminates
  claim if fails { @differs_only_in_flags(old self) }
  claim if fails CableFull(full) {
    @service.fabric.is_true_refusal(
      full,
      none,
      link => @service.least_load(:announce(Stream { feed, rate }), link, @roster, firm),
    )
  }

  claim if succeeds {
    @service.rate(feed) == rate and @is_true_report(result, old self, none)
  }

  claim if rate <= (old @service).rate(feed) { succeeds and result.put_on_hold.is_empty() }
  claim @service.keeps_other_rates(old @service, feed) and @service.keeps_wiring_of(old @service)
  claim @keeps_others(old self, none)

  @service.verify_device(feed.source)
  request = Request.announce(Stream { feed, rate })
  may_restore = @may_restore(request)
  rivals = admit(edit @service, edit @flags, @roster, request, firm)
  @flags.plant_for_audience(@service, feed, @roster)
  proof rivals_leave_only_their_betters(
    old @service,
    @service,
    @roster,
    request,
    rivals,
    old @roster,
    firm,
  )
  proof if rivals.is_empty() and not may_restore {
    holds_stay(old @service, old @roster, @service, @roster, @held)
  }

  settle(edit @service, edit @flags, edit @held, @roster, rivals, may_restore)
}

// Withdraws, and says who was restored.
pub fn Network.withdraw_and_report(edit self, feed: Feed) -> Changes {
  claim terminates
  claim not @service.is_on_air(feed)
  claim @is_true_report(result, old self, none) and result.put_on_hold.is_empty()
  claim @service.keeps_other_rates(old @service, feed) and @service.keeps_wiring_of(old @service)
  claim @keeps_others(old self, none)

  may_restore = @service.stream(feed) is not none
  _ = admit(edit @service, edit @flags, @roster, :withdraw(feed), firm) catch _ {
    panic("freeing bandwidth can't overload a cable")
  }

  proof if not may_restore {
    holds_stay(old @service, old @roster, @service, @roster, @held)
  }

  settle(edit @service, edit @flags, edit @held, @roster, Set(), may_restore)
}

// Subscribes, and says who else was put on hold and who was restored.
pub fn Network.subscribe_and_report(
  edit self,
  listener: Device,
  group: Group,
  sources: Sources = :all,
  priority: Priority? = none,
) -> Changes fails CableFull {
  spec mine = Subscription { listener, group }
  spec repeats = (old self).has_asked_for(mine, sources, priority else firm)

  claim terminates
  claim if fails { @differs_only_in_flags(old self) }
  claim if fails CableFull(full) {
    @service.fabric.is_true_refusal(
      full,
      none,
      link => @service.least_load(:subscribe(mine, sources), link, @roster, priority else firm),
    )
  }

  claim if succeeds {
    @is_true_report(result, old self, mine) and not @held.has(mine)
  }

  claim if succeeds {
    every source: Device {
      @service.wants(listener, group, source) == (source != listener and asks_for(sources, source))
    }
  }

  // It has the priority that it was given, and is the newest unless it's a repeat.
  claim if succeeds and any source: Device { @service.wants(listener, group, source) } {
    level_of(@roster, mine) == (priority else firm) and every other, _ in @roster {
      if not repeats and other != mine and level_of(@roster, other) == level_of(@roster, mine) {
        outranks(@roster, other, mine)
      }
    }
  }

  claim if repeats { @roster.get(mine)?.turn == (old @roster).get(mine)?.turn }
  claim if repeats and not (old @held).has(mine) { succeeds and identical(self, old self) }

  claim if succeeds {
    every rival in result.put_on_hold { level_of(@roster, rival) < (priority else firm) }
  }

  claim if (old @service).has_granted_all(listener, group, sources) {
    succeeds and result.put_on_hold.is_empty()
  }

  claim @keeps_others(old self, mine) and @service.keeps_wiring_of(old @service)
  claim every feed: Feed { @service.rate(feed) == (old @service).rate(feed) }
  claim if succeeds { @only_affects(result, old self, mine) }

  @service.verify_device(listener)
  own = Subscription { listener, group }
  level: Level = priority else firm
  is_repeat = @is_repeat(own, sources, level)
  if is_repeat and not @held.has(own) { return Changes { put_on_hold: [], restored: [] } }

  proof if @held.has(own) { a_hold_asks_for_something(@service, @roster, own) }
  request = Request.subscribe(own, sources)
  may_restore = @may_restore(request)
  rivals = admit(edit @service, edit @flags, @roster, request, level)
  @held.swap_remove(own)
  if priority is some(given) and @service.serves(listener, group) {
    @turns += 1
    turn = if is_repeat { @roster[own].turn } else { @turns }
    @roster.put(own, Terms { sources, priority: given, turn })
    @flags.plant_for(@service, own, given)
  } else {
    @roster.swap_remove(own)
  }

  proof rivals_leave_only_their_betters(
    old @service,
    @service,
    @roster,
    request,
    rivals,
    old @roster,
    level,
  )
  proof if rivals.is_empty() and not may_restore {
    holds_stay(old @service, old @roster, @service, @roster, @held)
  }

  settle(edit @service, edit @flags, edit @held, @roster, rivals, may_restore)
}

// Unsubscribes, and says who was restored.
pub fn Network.unsubscribe_and_report(edit self, listener: Device, group: Group) -> Changes {
  spec mine = Subscription { listener, group }

  claim terminates
  claim not @roster.has(mine)
    and every source: Device { not @service.wants(listener, group, source) }
  claim @is_true_report(result, old self, mine) and result.put_on_hold.is_empty()
  claim @keeps_others(old self, mine) and @service.keeps_wiring_of(old @service)
  claim every feed: Feed { @service.rate(feed) == (old @service).rate(feed) }
  claim @only_affects(result, old self, mine)

  own = Subscription { listener, group }
  may_restore = @may_restore(:subscribe(own, :only([])))
  _ = admit(edit @service, edit @flags, @roster, :subscribe(own, :only([])), firm) catch _ {
    panic("freeing bandwidth can't overload a cable")
  }

  @held.swap_remove(own)
  @roster.swap_remove(own)
  proof if not may_restore {
    holds_stay(old @service, old @roster, @service, @roster, @held)
  }

  settle(edit @service, edit @flags, edit @held, @roster, Set(), may_restore)
}

// Changes a capacity, and says who was put on hold and who was restored.
pub fn Network.set_capacity_and_report(edit self, link: Link, capacity: Rate) -> Changes
    fails CableFull {
  claim terminates
  claim if fails { @differs_only_in_flags(old self) }
  claim if fails CableFull(full) {
    (full.link == link or full.link == link.reversed())
      and @service.fabric.is_true_refusal(
        full,
        Resize { link, capacity },
        other => @service.least_load(:resize(Resize { link, capacity }), other, @roster, firm),
      )
  }

  // It's refused just if it's less than one direction needs, and the refusal has the greater need.
  spec ahead = firm_load(old @service, old @roster, link)
  spec back = firm_load(old @service, old @roster, link.reversed())

  claim fails == (capacity < max(ahead, back))
  claim if fails CableFull(full) {
    full.needed == max(ahead, back)
      and full.link == if back > ahead { link.reversed() } else { link }
  }

  // CableFull's words go by this.
  claim if fails CableFull(full) { full.reserved > full.capacity }

  claim every other: Link {
    is_changed = succeeds and (other == link or other == link.reversed())
    @service.fabric.ledger.capacity(other)
      == if is_changed { capacity } else { (old @service).fabric.ledger.capacity(other) }
  }

  claim if succeeds {
    @is_true_report(result, old self, none) and @only_affects(result, old self, none)
  }

  claim if max((old @service).traffic(link), (old @service).traffic(link.reversed())) <= capacity {
    succeeds and result.put_on_hold.is_empty()
  }

  claim @keeps_others(old self, none)
    and identical(@service.fabric.tree, (old @service).fabric.tree)
  claim every feed: Feed { @service.rate(feed) == (old @service).rate(feed) }

  request = Request.resize(Resize { link, capacity })
  may_restore = @may_restore(request)
  rivals = admit(edit @service, edit @flags, @roster, request, firm) catch full {
    proof a_refused_capacity_has_the_firm_load(@service, @roster, Resize { link, capacity })
    fail full
  }

  proof the_firm_load_is_carried(old @service, @service, @roster)
  proof rivals_leave_only_their_betters(
    old @service,
    @service,
    @roster,
    request,
    rivals,
    old @roster,
    firm,
  )
  proof if rivals.is_empty() and not may_restore {
    holds_stay(old @service, old @roster, @service, @roster, @held)
  }

  settle(edit @service, edit @flags, edit @held, @roster, rivals, may_restore)
}

// Whether a device's subscription to a group is absent, served or on hold, and its priority.
pub fn Network.standing(self, listener: Device, group: Group) -> Standing {
  subscription = Subscription { listener, group }
  if @held.has(subscription) { return :on_hold(@roster[subscription].priority) }
  if @service.serves(listener, group) {
    :served(@roster.get(subscription)?.priority)
  } else {
    :absent
  }
}

// The subscriptions that are on hold, in rank order.
pub fn Network.on_hold(self) -> List<Subscription> {
  claim every other: Subscription { result.has(other) == @held.has(other) }
  claim is_in_rank_order(@roster, result)

  in_rank_order(@roster, @held)
}

// A cable that restoring a subscription now would overload, or none if it isn't on hold.
pub fn Network.why_on_hold(self, listener: Device, group: Group) -> CableFull? {
  spec mine = Subscription { listener, group }

  claim (result is not none) == @held.has(mine)
  claim if result is some(full) {
    @roster.get(mine) is some(terms)
      and @service.fabric.is_true_refusal(
        full,
        none,
        link => @service.load_after(:subscribe(mine, terms.sources), link, _ => false),
      )
  }

  subscription = Subscription { listener, group }
  if not @held.has(subscription) { return none }
  @service.check(:subscribe(subscription, @roster[subscription].sources)) catch full { return full }

  prove false  // So a hold always has a reason.
  panic("a subscription that fits is never left on hold")
}

// The sources that a device has been granted in a group: those on the air that it has asked for.
pub fn Network.granted(self, listener: Device, group: Group) -> List<Device> {
  claim result == @service.granted(listener, group)

  @service.granted(listener, group)
}

// The ports by which a switch sends a feed's packets on, found by one lookup.
pub fn Network.forward(self, switch: Switch, feed: Feed) -> PortMask {
  claim never allocates
  claim terminates
  claim result == @service.forward(switch, feed)

  @service.forward(switch, feed)
}

// Simulates one packet, by following the switches' port masks from its source.
pub fn Network.send(self, feed: Feed) -> Delivery {
  claim terminates
  claim result == @service.send(feed)
  claim every listener: Device {
    result.receivers.has(listener) == @service.gets(listener, feed)
  }

  @service.send(feed)
}

// The link that leaves a switch by a port, or none if nothing is plugged in there.
pub fn Network.link_at(self, switch: Switch, port: Port) -> Link? {
  claim result == @service.link_at(switch, port)

  @service.link_at(switch, port)
}

// The device that a link leads to, or none if it leads to a switch.
pub fn Network.device_at_end(self, link: Link) -> Device? { @service.device_at_end(link) }

// The switch that a link leads to, or none if it leads to a device.
pub fn Network.switch_at_end(self, link: Link) -> Switch? {
  claim result == @service.switch_at_end(link)

  @service.switch_at_end(link)
}

pub fn Network.load(self, link: Link) -> Load {
  claim result == @service.load(link)

  @service.load(link)
}

pub fn Network.name(self, device: Device) -> Str { @service.name(device) }

fn Network.is_repeat(self, own: Subscription, sources: Sources, level: Level) -> Bool {
  claim result == @has_asked_for(own, sources, level)

  if (@roster.get(own)?.priority else firm) != level { return false }
  if @held.has(own) {
    return Filter(own.listener, @roster[own].sources).agrees_with(Filter(own.listener, sources))
  }

  present = @service.filter(own.listener, own.group) else return false
  present.agrees_with(Filter(own.listener, sources))
}

// Whether a request could let one on hold fit, if it set nobody aside.
fn Network.may_restore(self, request: Request) -> Bool {
  not @held.is_empty() and @service.frees_room(request)
}

// Ends every change. It puts back each rival that fits, and then restores each that was already on
// hold and fits. The rest are left on hold. None of those fitted before the change, so they aren't
// tried unless it has freed some room.
fn settle(
  edit service: Service,
  edit flags: Flags,
  edit held: Set<Subscription>,
  roster: Roster,
  rivals: Set<Subscription>,
  may_restore: Bool,
) -> Changes {
  proved require may_restore
    or not rivals.is_empty()
    or every other in held { is_blocked(service, roster, other, _ => false) }
  proved require has_no_ties(roster) and every rival in rivals { not held.has(rival) }
  proved require is_in_step(service, roster, other => held.has(other) or rivals.has(other))
  proved require leaves_only_their_betters(service, roster, rivals)
  claim terminates
  claim is_in_step(service, roster, other => held.has(other))
  claim keeps_all_but_holds(service, old service, roster)
  claim every other in held { is_blocked(service, roster, other, _ => false) }
  claim every other in held { (old held).has(other) or rivals.has(other) }
  claim every other: Subscription {
    result.put_on_hold.has(other) == (held.has(other) and rivals.has(other))
      and result.restored.has(other) == ((old held).has(other) and not held.has(other))
  }

  claim is_in_rank_order(roster, result.put_on_hold) and is_in_rank_order(roster, result.restored)
  claim every rival in result.put_on_hold { is_outranked(service, roster, rival) }
  claim if rivals.is_empty() { result.put_on_hold.is_empty() }

  if rivals.is_empty() and not may_restore { return Changes { put_on_hold: [], restored: [] } }

  set_aside = in_rank_order(roster, rivals)
  waiting = in_rank_order(roster, held)
  line = set_aside + waiting
  held.add_all(rivals)
  serve_in_turn(edit service, edit held, roster, line)
  for other in line {
    if not held.has(other) { flags.plant_for(service, other, roster[other].priority) }
  }

  prove every at, other in line {
    if held.has(other) { is_blocked(service, roster, other, _ => false) }
  } by {
    a_hold_carries_over(
      roster,
      other,
      service,
      later => is_in_line_from(line, at, later),
      service,
      _ => false,
    )
  }

  prove every at, rival in set_aside {
    if held.has(rival) { is_outranked(service, roster, rival) }
  } by {
    prove line[at] == rival
    prove every other: Subscription {
      if line.has(other) and not is_in_line_from(line, at, other) {
        rivals.has(other) and outranks(roster, other, rival)
      }
    }

    a_rival_is_held_by_its_betters(
      old service,
      service,
      roster,
      rivals,
      rival,
      later => is_in_line_from(line, at, later),
    )
  }

  Changes {
    put_on_hold: set_aside.filter(rival => held.has(rival)),
    restored: waiting.filter(other => not held.has(other)),
  }
}

// Serves each subscription in the line that fits beside those before it, and takes it off hold.
fn serve_in_turn(
  edit service: Service,
  edit held: Set<Subscription>,
  roster: Roster,
  line: [Subscription],
) {
  proved require line.all_distinct(other => other) and every other in line { held.has(other) }
  proved require is_in_step(service, roster, other => held.has(other))
  claim is_in_step(service, roster, other => held.has(other))
  claim keeps_all_but_holds(service, old service, roster)
  claim every other in held { (old held).has(other) }
  claim every at, other in line {
    if held.has(other) {
      is_blocked(service, roster, other, later => is_in_line_from(line, at, later))
    }
  }

  for done, next in line {
    invariant is_in_step(service, roster, other => held.has(other))
    invariant keeps_all_but_holds(service, old service, roster)
    invariant every other in held { (old held).has(other) }
    invariant every at in done..line.size { held.has(line[at]) }
    invariant every at in 0..done {
      if held.has(line[at]) {
        is_blocked(service, roster, line[at], later => is_in_line_from(line, at, later))
      }
    }

    spec before = service
    if serve(edit service, roster, next) {
      held.swap_remove(next)
      prove every at in 0..done {
        if held.has(line[at]) {
          is_blocked(service, roster, line[at], later => is_in_line_from(line, at, later))
        }
      } by {
        a_hold_carries_over(
          roster,
          line[at],
          before,
          later => is_in_line_from(line, at, later),
          service,
          later => is_in_line_from(line, at, later),
        )
      }
    } else {
      proof a_hold_carries_over(
        roster,
        next,
        service,
        _ => false,
        service,
        later => is_in_line_from(line, done, later),
      )
    }
  }
}

// Serves a subscription if it fits, and returns whether it did.
fn serve(edit service: Service, roster: Roster, subscription: Subscription) -> Bool {
  proved require roster.has(subscription)
    and service.fabric.tree.is_device(subscription.listener.node)
  claim if result {
    service.has_granted(
      old service,
      :subscribe(subscription, roster[subscription].sources),
      _ => false,
    )
  } else {
    identical(service, old service) and is_blocked(service, roster, subscription, _ => false)
  }

  _ = service.grant(:subscribe(subscription, roster[subscription].sources)) catch _ { return false }
  true
}

// The roster says that this listener wants this feed, whether it's served or not.
spec fn is_asked(roster: Roster, listener: Device, feed: Feed) -> Bool {
  roster.get(Subscription { listener, group: feed.group }) is some(terms)
    and feed.source != listener
    and asks_for(terms.sources, feed.source)
}

// The subscription is there, served or on hold, with this priority and for just these sources. They
// count whether or not they're on the air, or even plugged in.
spec fn Network.has_asked_for(self, own: Subscription, sources: Sources, level: Int) -> Bool {
  opaque

  Subscription { listener, group } = own
  wants_newcomers: Bool? = if @held.has(own) and @roster.get(own) is some(terms) {
    terms.sources is not :only(_)
  } else {
    @service.filter(listener, group)?.wants_by_default
  }

  level_of(@roster, own) == level
    and wants_newcomers == (sources is not :only(_))
    and every source: Device {
      (@service.wants(listener, group, source)
          or is_asked(@roster, listener, Feed { source, group }))
        == (source != listener and asks_for(sources, source))
    }
}

// A subscription with a priority is served nothing while it's off, and otherwise all that it asked.
spec fn is_in_step(service: Service, roster: Roster, is_off: fn(Subscription) -> Bool) -> Bool {
  (every other: Subscription {
    if is_off(other) { roster.has(other) }
  })
    and (every other, _ in roster { service.fabric.tree.is_device(other.listener.node) })
    and every listener: Device {
      every feed: Feed {
        subscription = Subscription { listener, group: feed.group }
        if roster.has(subscription) {
          service.wants(listener, feed.group, feed.source)
            == (not is_off(subscription) and is_asked(roster, listener, feed))
        }
      }
    }
}

// The wiring, the feeds and the firm subscriptions are as they were.
spec fn keeps_all_but_holds(service: Service, before: Service, roster: Roster) -> Bool {
  service.keeps_wiring_of(before)
    and (every feed: Feed { service.rate(feed) == before.rate(feed) })
    and every listener: Device {
      every feed: Feed {
        roster.has(Subscription { listener, group: feed.group })
          or service.wants(listener, feed.group, feed.source)
            == before.wants(listener, feed.group, feed.source)
      }
    }
}

// Serving it would overload a link, even with these set aside.
spec fn is_blocked(
  service: Service,
  roster: Roster,
  subscription: Subscription,
  is_aside: fn(Subscription) -> Bool,
) -> Bool {
  roster.get(subscription) is some(terms)
    and not service.has_room_for(:subscribe(subscription, terms.sources), is_aside)
}

// It can't fit beside just the served ones that rank above it.
spec fn is_outranked(service: Service, roster: Roster, subscription: Subscription) -> Bool {
  is_blocked(service, roster, subscription, other => not outranks(roster, other, subscription))
}

// What a link would carry if only the firm subscriptions were served.
spec fn firm_load(service: Service, roster: Roster, link: Link) -> Int {
  opaque

  service.feeds.keys().sum(feed => firm_use(service, roster, link, feed))
}

spec fn firm_use(service: Service, roster: Roster, link: Link, feed: Feed) -> Int {
  if service.is_firmly_needed(link, feed, roster) { service.rate(feed) } else { 0 }
}

// No subscription has changed, apart from `own` and from going on or off hold.
spec fn Network.keeps_others(self, before: Network, own: Subscription?) -> Bool {
  (every other: Subscription {
    other == own or identical(@roster.get(other), before.roster.get(other))
  })
    and every listener: Device {
      every feed: Feed {
        other = Subscription { listener, group: feed.group }
        other == own
          or @roster.has(other)
          or @service.wants(listener, feed.group, feed.source)
            == before.service.wants(listener, feed.group, feed.source)
      }
    }
}

// The changes list just the others that went on or off hold, and those that went on had to.
spec fn Network.is_true_report(
  self,
  changes: Changes,
  before: Network,
  own: Subscription?,
) -> Bool {
  is_in_rank_order(@roster, changes.put_on_hold)
    and is_in_rank_order(@roster, changes.restored)
    and (every rival in changes.put_on_hold { is_outranked(@service, @roster, rival) })
    and every other: Subscription {
      changes.put_on_hold.has(other) == (@held.has(other) and not before.held.has(other))
        and changes.restored.has(other)
          == (other != own and before.held.has(other) and not @held.has(other))
    }
}

// Every other listener gets what it got, unless the changes say why not.
spec fn Network.only_affects(self, changes: Changes, before: Network, own: Subscription?) -> Bool {
  every listener: Device {
    every feed: Feed {
      other = Subscription { listener, group: feed.group }
      did_get = before.service.gets(listener, feed)
      other == own
        or @service.gets(listener, feed) == did_get
        or if did_get { changes.put_on_hold.has(other) } else { changes.restored.has(other) }
    }
  }
}

// A refusal may refresh flags, and that's all.
spec fn Network.differs_only_in_flags(self, before: Network) -> Bool {
  identical(self, Network { ..before, flags: @flags })
}
