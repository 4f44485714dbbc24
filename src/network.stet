// The calls that users make. Those that just pass a call on have their claims in service.stet.
import ./bandwidth { Load, Rate }
import ./fabric { CableFull }
import ./forwarding { Feed, Group, Subscription }
import ./ports { Port, PortMask }
import ./priorities { Priority, Standing, Terms }
import ./service { Delivery, Service }
import ./sources { Sources }
import ./tree { Device, Link, NoFreePort, Switch }

// A firm subscription has no terms, since it never has to be ranked or asked for again.
pub type Network { service: Service, terms: Map<Subscription, Terms> = Map() }

// Makes a network of one switch.
pub fn Network.new(root_name: Str) -> Network { Network { service: Service(root_name) } }

pub fn Network.root(self) -> Switch { @service.root() }

// Plugs a switch into the parent's next port, by a cable that carries `capacity` in each direction.
pub fn Network.add_switch(edit self, name: Str, parent: Switch, capacity: Rate) -> Switch
    fails NoFreePort {
  @service.add_switch(name, parent, capacity)
}

// Plugs in a device in the same way. It may send, listen or do both.
pub fn Network.add_device(edit self, name: Str, parent: Switch, capacity: Rate) -> Device
    fails NoFreePort {
  @service.add_device(name, parent, capacity)
}

// Puts a feed on the air, or changes its rate. It has to fit on the source's own cable, and on the
// way to everyone whose subscription wants it.
pub fn Network.announce(edit self, feed: Feed, rate: Rate) fails CableFull {
  @service.announce(feed, rate)
}

// Takes a feed off the air, if it's on. Its listeners stay subscribed, and get it if it comes back.
pub fn Network.withdraw(edit self, feed: Feed) { @service.withdraw(feed) }

// Subscribes a device to a group, in place of any subscription that it had to that group. Bandwidth
// that the old one gives up is available to the new one. If it's refused, the old one stays.
pub fn Network.subscribe(
  edit self,
  listener: Device,
  group: Group,
  sources: Sources = :all,
  priority: Priority? = none,
) fails CableFull {
  subscription = Subscription { listener, group }
  @service.subscribe(listener, group, sources)
  if priority is some(given) and @service.serves(listener, group) {
    @terms.put(subscription, Terms { sources, priority: given })
  } else {
    @terms.swap_remove(subscription)
  }
}

// Ends a device's subscription to a group, if it has one.
pub fn Network.unsubscribe(edit self, listener: Device, group: Group) {
  @service.unsubscribe(listener, group)
  @terms.swap_remove(Subscription { listener, group })
}

// Whether a device has a subscription to a group, and its priority, which is none if it's firm.
pub fn Network.standing(self, listener: Device, group: Group) -> Standing {
  priority = @terms.get(Subscription { listener, group })?.priority
  if @service.serves(listener, group) { :served(priority) } else { :absent }
}

// The sources that a device has been granted in a group: those on the air that it has asked for.
pub fn Network.granted(self, listener: Device, group: Group) -> List<Device> {
  @service.granted(listener, group)
}

// The ports by which a switch sends a feed's packets on, found by one lookup.
pub fn Network.forward(self, switch: Switch, feed: Feed) -> PortMask {
  claim never allocates
  claim terminates

  @service.forward(switch, feed)
}

// Simulates one packet, by following the switches' port masks from its source.
pub fn Network.send(self, feed: Feed) -> Delivery { @service.send(feed) }

// The link that leaves a switch by a port, or none if nothing is plugged in there.
pub fn Network.link_at(self, switch: Switch, port: Port) -> Link? { @service.link_at(switch, port) }

// The device that a link leads to, or none if it leads to a switch.
pub fn Network.device_at_end(self, link: Link) -> Device? { @service.device_at_end(link) }

// The switch that a link leads to, or none if it leads to a device.
pub fn Network.switch_at_end(self, link: Link) -> Switch? { @service.switch_at_end(link) }

pub fn Network.load(self, link: Link) -> Load { @service.load(link) }

pub fn Network.name(self, device: Device) -> Str { @service.name(device) }
