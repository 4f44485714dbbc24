// Why two networks that differ only in their flags' levels answer a change alike, and stay alike.
part of network

// A claim can't make a call that edits its arguments, so this holds what a change leaves.
data Changed { net: Network, settlement: Settlement? = none, refusal: CableFull? = none }

fn changed(take net: Network, request: Request, level: Level, is_repeat: Bool) -> Changed {
  proved require net.may_be_asked(request, level, is_repeat)

  settlement = net.change(request, level, is_repeat) catch refusal {
    return Changed { net, refusal }
  }

  Changed { net, settlement }
}

// The flags are in the order that admitting the request left, followed by its own routes and then
// those of the subscriptions that were served.
spec fn Network.has_planted_since(
  self,
  before: Network,
  request: Request,
  level: Level,
  served: [Subscription],
) -> Bool {
  if not before.may_be_asked(request, level, false) { return false }
  admission = admitted(before.service, before.flags, before.roster, request, level)
  every link: Link {
    granted =
      order_after_request(admission.flags.order(link), link, admission.service, request, @roster)
    @flags.order(link) == order_after_serving(granted, link, @service, served)
  }
}

spec fn order_after_request(
  order: [Feed],
  link: Link,
  service: Service,
  request: Request,
  roster: Roster,
) -> [Feed] {
  opaque

  match request {
    :announce(stream) => order_after_announcing(order, link, service, stream.feed, roster)
    :subscribe(own, _) if roster.has(own) => order_after_granting(order, link, service, own)
    else => order
  }
}

proof fn like_networks_change_alike(
  net: Network,
  twin: Network,
  request: Request,
  level: Level,
  is_repeat: Bool,
) {
  require net.is_like(twin)
  claim if net.may_be_asked(request, level, is_repeat)
      and changed(net, request, level, is_repeat) returns first
      and changed(twin, request, level, is_repeat) returns second {
    first.net.is_like(second.net)
      and first.settlement == second.settlement
      and first.refusal == second.refusal
  }

  if not net.may_be_asked(request, level, is_repeat) { return }
  levels_change_no_admission(net.service, net.flags, twin.flags, net.roster, request, level)
  if changed(net, request, level, is_repeat) returns first
      and changed(twin, request, level, is_repeat) returns second {
    prove first.settlement == second.settlement and first.refusal == second.refusal
    prove identical(first.net.service, second.net.service)
    prove identical(first.net.roster, second.net.roster)

    // After the admission, nothing but the planting sees the flags.
    prove identical(first.net.held, second.net.held) and first.net.turns == second.net.turns
    prove first.net.flags.have_order_of(second.net.flags)
  }
}
