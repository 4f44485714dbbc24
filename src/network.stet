// The calls that users make. This decides which subscriptions are served and which are on hold. The
// methods that just pass a call on have their claims in service.stet.
import ./bandwidth { Load, Rate }
import ./fabric { CableFull, Stream }
import ./forwarding { Feed, Group, Subscription }
import ./ports { Port, PortMask }
import ./priorities { Changes, Priority, Roster, Standing, Terms, in_rank_order, is_below }
import ./service { Delivery, Request, Service }
import ./sources { Sources }
import ./tree { Device, Link, NoFreePort, Switch }

// The service knows nothing of a subscription while it's on hold.
pub type Network {
  service: Service,
  roster: Roster = Map(),
  held: Set<Subscription> = Set(),
  turns: Int = 0,
}

// Makes a network of one switch.
pub fn Network.new(root_name: Str) -> Network { Network { service: Service(root_name) } }

pub fn Network.root(self) -> Switch { @service.root() }

// Plugs a switch into the parent's next port, by a cable that carries `capacity` in each direction.
pub fn Network.add_switch(edit self, name: Str, parent: Switch, capacity: Rate) -> Switch
    fails NoFreePort {
  @service.add_switch(name, parent, capacity)
}

// Plugs in a device in the same way. It may send, listen or do both.
pub fn Network.add_device(edit self, name: Str, parent: Switch, capacity: Rate) -> Device
    fails NoFreePort {
  @service.add_device(name, parent, capacity)
}

// Puts a feed on the air, or changes its rate. It has to fit on the source's own cable, and on the
// way to every firm subscription that wants it. Any other may be put on hold.
pub fn Network.announce(edit self, feed: Feed, rate: Rate) fails CableFull {
  _ = @announce_and_report(feed, rate)
}

// Takes a feed off the air, if it's on. Its listeners stay subscribed, and get it if it comes back.
pub fn Network.withdraw(edit self, feed: Feed) { _ = @withdraw_and_report(feed) }

// Subscribes a device to a group, in place of any subscription that it had to that group. Bandwidth
// that the old one gives up is available to the new one, and lower priorities are put on hold if
// they're in its way. If it's refused, the old one stays. With no priority, it's firm.
pub fn Network.subscribe(
  edit self,
  listener: Device,
  group: Group,
  sources: Sources = :all,
  priority: Priority? = none,
) fails CableFull {
  _ = @subscribe_and_report(listener, group, sources, priority)
}

// Ends a device's subscription to a group, if it has one, whether it's served or on hold.
pub fn Network.unsubscribe(edit self, listener: Device, group: Group) {
  _ = @unsubscribe_and_report(listener, group)
}

// Announces, and says who was put on hold and who was restored. The four calls above return nothing
// because even an `ignorable` result would stop some of their callers from building.
pub fn Network.announce_and_report(edit self, feed: Feed, rate: Rate) -> Changes fails CableFull {
  rivals = admit(edit @service, @roster, :announce(Stream { feed, rate }), none)
  if not @roster.is_empty() { @service.flag_audience(feed, other => @roster.has(other)) }
  settle(edit @service, edit @held, @roster, rivals)
}

// Withdraws, and says who was restored.
pub fn Network.withdraw_and_report(edit self, feed: Feed) -> Changes {
  @service.withdraw(feed)
  settle(edit @service, edit @held, @roster, Set())
}

// Subscribes, and says who else was put on hold and who was restored.
pub fn Network.subscribe_and_report(
  edit self,
  listener: Device,
  group: Group,
  sources: Sources = :all,
  priority: Priority? = none,
) -> Changes fails CableFull {
  own = Subscription { listener, group }
  rivals = admit(edit @service, @roster, :subscribe(own, sources), priority)
  @held.swap_remove(own)
  if priority is some(given) and @service.serves(listener, group) {
    @turns += 1
    @roster.put(own, Terms { sources, priority: given, turn: @turns })
    @service.flag_subscription(listener, group)
  } else {
    @roster.swap_remove(own)
  }

  settle(edit @service, edit @held, @roster, rivals)
}

// Unsubscribes, and says who was restored.
pub fn Network.unsubscribe_and_report(edit self, listener: Device, group: Group) -> Changes {
  own = Subscription { listener, group }
  @service.unsubscribe(listener, group)
  @held.swap_remove(own)
  @roster.swap_remove(own)
  settle(edit @service, edit @held, @roster, Set())
}

// Whether a device's subscription to a group is absent, served or on hold, and its priority.
pub fn Network.standing(self, listener: Device, group: Group) -> Standing {
  subscription = Subscription { listener, group }
  if @held.has(subscription) { return :on_hold(@roster[subscription].priority) }
  if @service.serves(listener, group) {
    :served(@roster.get(subscription)?.priority)
  } else {
    :absent
  }
}

// The subscriptions that are on hold, in rank order.
pub fn Network.on_hold(self) -> List<Subscription> { in_rank_order(@roster, @held) }

// A cable that restoring a subscription now would overload, or none if it isn't on hold.
pub fn Network.why_on_hold(self, listener: Device, group: Group) -> CableFull? {
  subscription = Subscription { listener, group }
  if not @held.has(subscription) { return none }
  @service.check(:subscribe(subscription, @roster[subscription].sources)) catch full { return full }

  panic("a subscription that fits is never left on hold")
}

// The sources that a device has been granted in a group: those on the air that it has asked for.
pub fn Network.granted(self, listener: Device, group: Group) -> List<Device> {
  @service.granted(listener, group)
}

// The ports by which a switch sends a feed's packets on, found by one lookup.
pub fn Network.forward(self, switch: Switch, feed: Feed) -> PortMask {
  claim never allocates
  claim terminates

  @service.forward(switch, feed)
}

// Simulates one packet, by following the switches' port masks from its source.
pub fn Network.send(self, feed: Feed) -> Delivery { @service.send(feed) }

// The link that leaves a switch by a port, or none if nothing is plugged in there.
pub fn Network.link_at(self, switch: Switch, port: Port) -> Link? { @service.link_at(switch, port) }

// The device that a link leads to, or none if it leads to a switch.
pub fn Network.device_at_end(self, link: Link) -> Device? { @service.device_at_end(link) }

// The switch that a link leads to, or none if it leads to a device.
pub fn Network.switch_at_end(self, link: Link) -> Switch? { @service.switch_at_end(link) }

pub fn Network.load(self, link: Link) -> Load { @service.load(link) }

pub fn Network.name(self, device: Device) -> Str { @service.name(device) }

// Grants a request, and returns the lower priorities that it had to set aside.
fn admit(
  edit service: Service,
  roster: Roster,
  request: Request,
  priority: Priority?,
) -> Set<Subscription> fails CableFull {
  service.grant(request) catch full {
    if roster.is_empty() { fail full }
    return service.grant_over(
      request,
      other => not request.is_for(other) and is_below(roster, other, priority),
    )
  }

  Set()
}

// Ends every change. It puts back each rival that fits, and then restores each that was already on
// hold and fits. The rest are left on hold.
fn settle(
  edit service: Service,
  edit held: Set<Subscription>,
  roster: Roster,
  rivals: Set<Subscription>,
) -> Changes {
  set_aside = in_rank_order(roster, rivals)
  waiting = in_rank_order(roster, held)
  held.add_all(rivals)
  for next in set_aside + waiting {
    service.grant(:subscribe(next, roster[next].sources)) catch _ { continue }
    service.flag_subscription(next.listener, next.group)
    held.swap_remove(next)
  }

  Changes {
    put_on_hold: set_aside.filter(rival => held.has(rival)),
    restored: waiting.filter(other => not held.has(other)),
  }
}
