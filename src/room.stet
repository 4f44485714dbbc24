// Grants a request, and makes room for it if it has to by ending the lower priorities in its way.
part proofs/admissions, proofs/room

import ./fabric { Branches, CableFull, Stream, totals_compare }
import ./flags { Flags, flags_outlast_cuts }
import ./forwarding { Feed, Subscription }
import ./priorities { Level, Roster, firm, level_of }
import ./rivals { Search }
import ./screening { screen }
import ./service { Request, Service }
import ./tree { Device, Link }

// Returns the rivals that it had to set aside. The caller has to flag any routes that are new.
internal inline fn admit(
  edit service: Service,
  edit flags: Flags,
  roster: Roster,
  request: Request,
  level: Level,
) -> List<Subscription> fails CableFull {
  proved require service.knows_sender_of(request) and flags.cover(service, roster)
  proved require request is :subscribe(_, _) or level == firm
  claim terminates
  claim if fails {
    identical(service, old service)
      and flags.cover(service, roster)
      and flags.have_order_of(old flags)
  }

  claim if fails CableFull(full) {
    service.fabric.is_true_refusal(
      full,
      request.resizing(),
      link => service.least_load(request, link, roster, level),
    )
  }

  claim if succeeds {
    service.has_granted(old service, request, other => result.has(other))
      and flags.cover_all_but(
        service,
        roster,
        (listener, feed) => not (old service).gets(listener, feed),
      )
  }

  claim if succeeds {
    result.is_empty() or (old service).are_rivals(result, request, roster, level)
  }

  claim if (old service).adds_nothing(request) { succeeds and result.is_empty() }

  if request is :announce(stream) { screen(service, edit flags, roster, stream) }
  grant(edit service, edit flags, proof_only(roster), request) catch full {
    if roster.is_empty() {
      proof with_no_priorities_nobody_gives_way(service, request, roster, level)
      fail full
    }

    return grant_over_rivals(edit service, edit flags, roster, request, level)
  }

  []
}

// Grants a request that fits as it is, and drops the flags of any branches that it cuts.
inline fn grant(
  edit service: Service,
  edit flags: Flags,
  roster: ProofOnly<Roster>,
  request: Request,
) fails CableFull {
  proved require service.knows_sender_of(request) and flags.cover(service, roster)
  claim if (old service).has_room_for(request, _ => false) { succeeds }
  claim if succeeds {
    flags.cover_all_but(service, roster, (listener, feed) => not (old service).gets(listener, feed))
  }

  cuts = service.grant(request)
  flags.drop(service.fabric, cuts)
  proof flags_outlast_cuts(old service, old flags, service, flags, roster, cuts)
}

// Grants a request that doesn't fit, by first ending its rivals. Returns those.
fn grant_over_rivals(
  edit service: Service,
  edit flags: Flags,
  roster: Roster,
  request: Request,
  level: Level,
) -> List<Subscription> fails CableFull {
  proved require service.knows_sender_of(request) and flags.cover(service, roster)
  claim if succeeds {
    service.has_granted(old service, request, other => result.has(other))
      and flags.cover_all_but(
        service,
        roster,
        (listener, feed) => not (old service).gets(listener, feed),
      )
  }

  rivals = Search(service, roster, request, level).run(edit flags)
  cuts = set_aside(edit service, rivals)
  flags.drop(service.fabric, cuts)
  proof flags_outlast_cuts(old service, old flags, service, flags, roster, cuts)
  proof without_its_rivals_a_request_fits(old service, service, request, rivals, roster, level)
  spec cleared = service
  grant(edit service, edit flags, proof_only(roster), request) catch _ {
    prove false  // So a request is always refused before anything has been set aside.
    panic("a request fits once its rivals are set aside")
  }

  // With this, the claim above takes the prover a short search and not a long one.
  proof setting_aside_and_granting_add_up(old service, cleared, service, request, rivals)
  rivals
}

// Ends these subscriptions, and returns the branches that only they needed.
fn set_aside(edit service: Service, rivals: [Subscription]) -> Branches {
  claim terminates
  claim has_set_aside(service, old service, other => rivals.has(other))
  claim service.has_only_lost(old service, result)

  var cuts = Branches()
  for done, rival in rivals {
    invariant has_set_aside(service, old service, other => rivals[..done].has(other))
    invariant service.has_only_lost(old service, cuts)

    cuts += service.grant(:subscribe(rival, :only([]))) catch _ {
      prove false  // So ending a subscription is never refused.
      panic("freeing bandwidth can't overload a cable")
    }
  }

  cuts
}
