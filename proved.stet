// The spec's promises, in terms of the calls that a user makes. Each is proved for every network.
import ./stagecast { Device, Feed, Group, Network, Sources }

pub proof fn each_listener_gets_exactly_what_it_was_granted(
  net: Network,
  listener: Device,
  feed: Feed,
) {
  claim if net.send(feed) returns delivery {
    delivery.receivers.has(listener) == net.granted(listener, feed.group).has(feed.source)
  }
}

pub fn leaving_interrupts_nobody_else(
  edit net: Network,
  leaver: Device,
  group: Group,
  other: Device,
  feed: Feed,
) -> Bool {
  claim result

  did_receive = net.send(feed).receivers.has(other)
  net.unsubscribe(leaver, group)
  other == leaver or net.send(feed).receivers.has(other) == did_receive
}

// This holds whether the subscription is granted or refused.
pub fn subscribing_interrupts_nobody_else(
  edit net: Network,
  listener: Device,
  group: Group,
  sources: Sources,
  other: Device,
  feed: Feed,
) -> Bool {
  claim result

  did_receive = net.send(feed).receivers.has(other)
  net.subscribe(listener, group, sources) catch _ {}
  other == listener or net.send(feed).receivers.has(other) == did_receive
}
