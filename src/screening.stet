// Refuses an announcement without planning all of its routes, where that's quick to tell.
//
// A refusal mustn't take time by the subscriptions that won't give way. Other requests meet that as
// they are, since a subscription only plans its own routes, and a capacity plans none. But an
// announcement plans a route to each of its listeners, and they may all be behind the full cable.
part proofs/screening

import ./bandwidth { Overload }
import ./fabric { CableFull, Stream, a_route_runs_from_cable_to_cable, totals_compare }
import ./flags { Flags, flags_lead_all_the_way }
import ./forwarding { Feed, Subscription }
import ./priorities { Roster, firm, level_of }
import ./service { Request, Service }
import ./tree { Device, Link }

// Trying only an eighth adds little to an announcement that fits. If the full link comes later,
// planning all of the routes costs only a few times more than getting to it would.
const listeners_per_try = 8

// The links are tried in the order of the announcement's plan. If nobody can give way on the first
// that's too full, the plan would be refused there too, with the same figures.
internal fn screen(service: Service, edit flags: Flags, roster: Roster, stream: Stream)
    fails CableFull {
  proved require service.fabric.has_source_of(stream) and flags.cover(service, roster)
  claim terminates
  claim flags.cover(service, roster) and flags.have_order_of(old flags)
  claim if stream.rate <= service.rate(stream.feed) { succeeds }
  claim if fails CableFull(full) {
    service.fabric.is_true_refusal(
      full,
      none,
      link => service.least_load(:announce(stream), link, roster, firm),
    )
  }

  overload = first_firm_overload(service, roster, stream) else return
  if flags.refresh_link(service, roster, overload.link) { return }
  proof an_unflagged_link_loses_nothing(service, stream, flags, roster, overload)
  fail service.fabric.explain(overload, none)
}

// Tries the source's own cable, and then the routes of its first few firm listeners.
fn first_firm_overload(service: Service, roster: Roster, stream: Stream) -> Overload? {
  proved require service.fabric.has_source_of(stream)
  claim terminates
  claim if result is some(overload) {
    service.is_firmly_needed(overload.link, stream.feed, roster)
      and is_overload_of(overload, service, stream)
      and stream.rate > service.rate(stream.feed)
  }

  Feed { source, group } = stream.feed
  rise = stream.rate - (service.stream(stream.feed)?.rate else 0)
  if rise <= 0 { return none }
  if overload_on(source.uplink(), service, stream, rise) is some(overload) { return overload }
  listeners = try service.listeners_to(group)
  var seen = Set.of([source.uplink()])

  // The plan takes the audience in the order of all the group's listeners, so those are walked, and
  // sorting out just the audience is part of the cost to avoid. But the number of tries goes by the
  // candidates, whom the plan would have to ask anyway, so it doesn't grow with the rest of the
  // group.
  for at in 0..listeners.candidate_count(source).ceil_div(listeners_per_try) {
    invariant seen.has(source.uplink())

    listener = listeners.filters.key_at(at)
    is_firm_audience =
      listeners.filters[listener].wants(source) and not roster.has(Subscription { listener, group })
    if not is_firm_audience { continue }

    prove service.wants(listener, stream.feed.group, stream.feed.source)
    proof a_route_runs_from_cable_to_cable(service.fabric, stream.feed, listener)
    var link = listener.downlink()
    while seen.add(link) {
      decreases service.fabric.tree.rank(link)
      invariant service.fabric.is_on_route(link, stream.feed, listener)
        and seen.has(source.uplink())

      if overload_on(link, service, stream, rise) is some(overload) { return overload }
      link = service.fabric.upstream_of(link, stream.feed)
    }
  }

  none
}

// A link that carries the feed already only needs room for the rise in its rate.
fn overload_on(link: Link, service: Service, stream: Stream, rise: Int) -> Overload? {
  proved require rise == stream.rate - service.rate(stream.feed)
  claim if result is some(overload) {
    overload.link == link and is_overload_of(overload, service, stream)
  }

  extra = if service.fabric.carries(link, stream.feed) { rise } else { stream.rate }
  service.fabric.ledger.overload(link, extra, none)
}
