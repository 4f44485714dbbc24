// The promises that span several of a user's calls. Each is proved for every network. Those that
// are about one call are in src/network.stet and src/service.stet.
import ./stagecast { Device, Feed, Group, Network, Sources }

pub proof fn each_listener_gets_exactly_what_it_was_granted(
  net: Network,
  listener: Device,
  feed: Feed,
) {
  claim if net.send(feed) returns delivery {
    delivery.receivers.has(listener) == net.granted(listener, feed.group).has(feed.source)
  }
}

pub fn leaving_interrupts_nobody_else(
  edit net: Network,
  leaver: Device,
  group: Group,
  other: Device,
  feed: Feed,
) -> Bool {
  claim result

  did_receive = net.send(feed).receivers.has(other)
  net.unsubscribe(leaver, group)
  (other == leaver and feed.group == group) or net.send(feed).receivers.has(other) == did_receive
}

// This holds whether the subscription is granted or refused.
pub fn subscribing_interrupts_nobody_else(
  edit net: Network,
  listener: Device,
  group: Group,
  sources: Sources,
  other: Device,
  feed: Feed,
) -> Bool {
  claim result

  did_receive = net.send(feed).receivers.has(other)
  net.subscribe(listener, group, sources) catch _ {}
  (other == listener and feed.group == group) or net.send(feed).receivers.has(other) == did_receive
}

// A listener can always narrow its subscription, however full the cables are.
pub fn asking_for_less_is_never_refused(
  edit net: Network,
  listener: Device,
  group: Group,
  kept: List<Device>,
) -> Bool {
  claim result

  granted = net.granted(listener, group)
  is_less = kept.all(source => granted.has(source))
  net.subscribe(listener, group, :only(kept)) catch _ { return not is_less }
  true
}
