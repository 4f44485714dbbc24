// The promises that span several of a user's calls. Each is proved for every network. Those that
// are about one call are in src/network.stet and src/service.stet. That a refusal changes no later
// answer needs the network's private parts, so it's in src/proofs/later_answers.stet.
import ./stagecast {
  CableFull, Device, Feed, Group, Link, Network, Priority, Rate, Sources, Subscription,
}

pub proof fn each_listener_gets_exactly_what_it_was_granted(
  net: Network,
  listener: Device,
  feed: Feed,
) {
  claim if net.send(feed) returns delivery {
    delivery.receivers.has(listener) == net.granted(listener, feed.group).has(feed.source)
  }
}

// Nobody loses a packet, and only a subscription that's restored gains one.
pub fn leaving_interrupts_nobody_else(
  edit net: Network,
  leaver: Device,
  group: Group,
  other: Device,
  feed: Feed,
) -> Bool {
  claim result

  theirs = Subscription { listener: other, group: feed.group }
  did_receive = net.send(feed).receivers.has(other)
  changes = net.unsubscribe_and_report(leaver, group)
  (other == leaver and feed.group == group)
    or net.send(feed).receivers.has(other) == did_receive
    or (not did_receive and changes.restored.has(theirs))
}

// This holds whether the subscription is granted or refused. Only a lower priority can lose a
// packet, by being put on hold, and only a subscription that's restored gains one.
pub fn subscribing_interrupts_only_lower_priorities(
  edit net: Network,
  listener: Device,
  group: Group,
  sources: Sources,
  priority: Priority?,
  other: Device,
  feed: Feed,
) -> Bool {
  claim result

  theirs = Subscription { listener: other, group: feed.group }
  is_lower = net.standing(other, feed.group) is :served(some(lower))
    and (priority is none or (priority is some(given) and lower < given))
  did_receive = net.send(feed).receivers.has(other)
  changes = net.subscribe_and_report(listener, group, sources, priority) catch _ {
    return net.send(feed).receivers.has(other) == did_receive
  }

  (other == listener and feed.group == group)
    or net.send(feed).receivers.has(other) == did_receive
    or (did_receive and is_lower and changes.put_on_hold.has(theirs))
    or (not did_receive and changes.restored.has(theirs))
}

pub proof fn a_subscription_on_hold_gets_nothing(net: Network, listener: Device, group: Group) {
  claim (net.standing(listener, group) is :on_hold(_))
    == net.on_hold().has(Subscription { listener, group })
  claim if net.standing(listener, group) is :on_hold(_) {
    every source: Device { not net.granted(listener, group).has(source) }
  }
}

// A listener can always narrow its subscription, however full the cables are, and nobody goes on
// hold.
pub fn asking_for_less_is_never_refused(
  edit net: Network,
  listener: Device,
  group: Group,
  kept: List<Device>,
  priority: Priority?,
) -> Bool {
  claim result

  granted = net.granted(listener, group)
  is_less = kept.all(source => granted.has(source))
  changes = net.subscribe_and_report(listener, group, :only(kept), priority) catch _ {
    return not is_less
  }

  not is_less or changes.put_on_hold.is_empty()
}

// A cable can always be made faster, or given the same capacity again, and nobody loses a packet.
pub fn raising_a_capacity_interrupts_nobody(
  edit net: Network,
  link: Link,
  capacity: Rate,
  listener: Device,
  feed: Feed,
) -> Bool {
  claim result

  is_lower = capacity < net.load(link).capacity
  did_receive = net.send(feed).receivers.has(listener)
  changes = net.set_capacity_and_report(link, capacity) catch _ { return is_lower }
  is_lower
    or (changes.put_on_hold.is_empty()
      and (not did_receive or net.send(feed).receivers.has(listener)))
}

// However thin the cable is to be, and whether that's granted or refused.
pub fn no_capacity_interrupts_a_firm_subscription(
  edit net: Network,
  link: Link,
  capacity: Rate,
  listener: Device,
  feed: Feed,
) -> Bool {
  claim result

  is_firm = net.standing(listener, feed.group) == :served(none)
  did_receive = net.send(feed).receivers.has(listener)
  _ = net.set_capacity_and_report(link, capacity) catch _ {}
  not is_firm or net.send(feed).receivers.has(listener) == did_receive
}

// After a capacity is refused, any other is granted just if it's at least what was given as needed.
pub fn a_refused_capacity_gives_the_least_that_would_do(
  edit net: Network,
  link: Link,
  first: Rate,
  second: Rate,
) -> Bool {
  claim result

  _ = net.set_capacity_and_report(link, first) catch full {
    _ = net.set_capacity_and_report(link, second) catch _ { return second < full.needed }
    return second >= full.needed
  }

  true
}

// The calls that return nothing do just what those that report do, so the same claims hold of them.
pub fn reporting_makes_no_difference(
  net: Network,
  feed: Feed,
  rate: Rate,
  listener: Device,
  sources: Sources,
  priority: Priority?,
  link: Link,
  call: Int,
) -> ProofOnly<Bool> {
  claim result

  var silent = copy net, reporting = copy net, refusals = List<CableFull>()
  match call {
    0 => {
      silent.announce(feed, rate) catch full { refusals.push(full) }
      _ = reporting.announce_and_report(feed, rate) catch full { refusals.push(full) }
    }
    1 => {
      silent.subscribe(listener, feed.group, sources, priority) catch full { refusals.push(full) }
      _ = reporting.subscribe_and_report(listener, feed.group, sources, priority) catch full {
        refusals.push(full)
      }
    }
    2 => {
      silent.withdraw(feed)
      _ = reporting.withdraw_and_report(feed)
    }
    3 => {
      silent.set_capacity(link, rate) catch full { refusals.push(full) }
      _ = reporting.set_capacity_and_report(link, rate) catch full { refusals.push(full) }
    }
    else => {
      silent.unsubscribe(listener, feed.group)
      _ = reporting.unsubscribe_and_report(listener, feed.group)
    }
  }

  proof_only(
    identical(silent, reporting)
      and (refusals.is_empty() or (refusals.size == 2 and refusals[0] == refusals[1]))
  )
}
