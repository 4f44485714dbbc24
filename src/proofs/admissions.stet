// Why the levels of the flags change nothing about an admission, apart from those levels.
part of room

// A claim can't make a call that edits its arguments, so the three functions below return what such
// a call leaves.
internal data Admission {
  service: Service,
  flags: Flags,
  rivals: List<Subscription> = [],
  refusal: CableFull? = none,
}

internal fn admitted(
  take service: Service,
  take flags: Flags,
  roster: Roster,
  request: Request,
  level: Level,
) -> Admission {
  proved require service.knows_sender_of(request) and flags.cover(service, roster)
  proved require request is :subscribe(_, _) or level == firm

  rivals = admit(edit service, edit flags, roster, request, level) catch refusal {
    return Admission { service, flags, refusal }
  }

  Admission { service, flags, rivals }
}

fn screened(take service: Service, take flags: Flags, roster: Roster, stream: Stream) -> Admission {
  proved require service.fabric.has_source_of(stream) and flags.cover(service, roster)

  screen(service, edit flags, roster, stream) catch refusal {
    return Admission { service, flags, refusal }
  }

  Admission { service, flags }
}

fn granted_over_rivals(
  take service: Service,
  take flags: Flags,
  roster: Roster,
  request: Request,
  level: Level,
) -> Admission {
  proved require service.knows_sender_of(request) and flags.cover(service, roster)

  rivals = grant_over_rivals(edit service, edit flags, roster, request, level) catch refusal {
    return Admission { service, flags, refusal }
  }

  Admission { service, flags, rivals }
}

internal spec fn Admission.is_like(self, other: Admission) -> Bool {
  identical(@service, other.service)
    and @flags.have_order_of(other.flags)
    and @rivals == other.rivals
    and @refusal == other.refusal
}

internal proof fn levels_change_no_admission(
  service: Service,
  flags: Flags,
  other: Flags,
  roster: Roster,
  request: Request,
  level: Level,
) {
  require service.knows_sender_of(request), request is :subscribe(_, _) or level == firm
  require flags.cover(service, roster), other.cover(service, roster), flags.have_order_of(other)
  claim if admitted(service, flags, roster, request, level) returns first
      and admitted(service, other, roster, request, level) returns second {
    first.is_like(second)
  }

  :announce(stream) = request else {
    levels_change_no_rivals(service, flags, other, roster, request, level)
    return
  }

  if screened(service, flags, roster, stream) returns first
      and screened(service, other, roster, stream) returns second {
    prove first.is_like(second)
    levels_change_no_rivals(service, first.flags, second.flags, roster, request, level)
  }
}

proof fn levels_change_no_rivals(
  service: Service,
  flags: Flags,
  other: Flags,
  roster: Roster,
  request: Request,
  level: Level,
) {
  require service.knows_sender_of(request)
  require flags.cover(service, roster), other.cover(service, roster), flags.have_order_of(other)
  claim if granted_over_rivals(service, flags, roster, request, level) returns first
      and granted_over_rivals(service, other, roster, request, level) returns second {
    first.is_like(second)
  }
}
