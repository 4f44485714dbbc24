// The one path that every change takes, and the terms that the public calls' claims are made in.
part of network

// Grants a request, setting aside any lower priorities in its way, and then settles who's on hold.
fn Network.change(edit self, request: Request, level: Level, is_repeat: Bool = false) -> Settlement
    fails CableFull {
  spec own = request.subscription()

  proved require @may_be_asked(request, level, is_repeat)
  claim terminates
  claim if fails { @is_like(old self) }
  claim if fails CableFull(full) {
    @service.fabric.is_true_refusal(
      full,
      request.resizing(),
      link => @service.least_load(request, link, @roster, level),
    )
  }

  claim if succeeds { @service.has_wiring_and_rates_after(old @service, request) }
  claim if succeeds {
    @keeps_others(old self, own) and @is_true_report(result.changes, old self, own)
  }

  claim if succeeds {
    every rival in result.changes.put_on_hold { level_of(@roster, rival) < level }
  }

  claim if (old @service).adds_nothing(request) {
    succeeds and result.changes.put_on_hold.is_empty()
  }

  claim if succeeds and request is :subscribe(subscription, sources) {
    @has_enrolled(old self, subscription, sources, level, is_repeat)
  }

  claim if succeeds { @has_planted_since(old self, request, level, result.served) }

  may_restore = not @held.is_empty() and @service.frees_room(request)
  rivals = admit(edit @service, edit @flags, @roster, request, level)
  match request {
    :announce(stream) => @flags.plant_for_audience(@service, stream.feed, @roster)
    :subscribe(subscription, sources) => {
      @held.swap_remove(subscription)
      if Priority.of(level) is some(priority)
          and @service.serves(subscription.listener, subscription.group) {
        @turns += 1
        turn = if is_repeat { @roster[subscription].turn } else { @turns }
        @roster.put(subscription, Terms { sources, priority, turn })
        @flags.plant_for(@service, subscription, priority)
      } else {
        @roster.swap_remove(subscription)
      }
    }
    :withdraw(_) | :resize(_) => {}
  }

  proof rivals_leave_only_their_betters(
    old @service,
    @service,
    @roster,
    request,
    rivals,
    old @roster,
    level,
  )
  proof if rivals.is_empty() and not may_restore {
    holds_stay(old @service, old @roster, @service, @roster, @held)
  }

  spec unsettled = @service
  settlement = settle(edit @service, edit @held, @roster, rivals, may_restore)
  proof flags_outlast_new_routes(unsettled, @service, @roster, @flags, settlement.served)
  @flags.plant_for_each(@service, settlement.served, @roster)
  settlement
}

// Makes a change that only gives something up.
fn Network.release(edit self, request: Request) -> Changes {
  proved require request is :withdraw(_)
    or (request is :subscribe(_, sources) and sources == :only([]))

  settlement = @change(request, firm) catch _ {
    prove false  // So withdrawing or leaving never gets here.
    panic("freeing bandwidth can't overload a cable")
  }

  settlement.changes
}

// A repeat of a served subscription is no change at all.
fn Network.enroll(edit self, own: Subscription, sources: Sources, level: Level) -> Changes
    fails CableFull {
  proved require @service.fabric.tree.is_device(own.listener.node)

  is_repeat = @is_repeat(own, sources, level)
  if is_repeat and not @held.has(own) { return Changes { put_on_hold: [], restored: [] } }

  proof if @held.has(own) { a_hold_asks_for_something(@service, @roster, own) }
  @change(:subscribe(own, sources), level, is_repeat).changes
}

fn Network.is_repeat(self, own: Subscription, sources: Sources, level: Level) -> Bool {
  claim result == @has_asked_for(own, sources, level)

  if (@roster.get(own)?.priority else firm) != level { return false }
  if @held.has(own) {
    return Filter(own.listener, @roster[own].sources).agrees_with(Filter(own.listener, sources))
  }

  present = @service.filter(own.listener, own.group) else return false
  present.agrees_with(Filter(own.listener, sources))
}

// Only a subscription can be below `firm`, and only a repeat of one on hold gets as far as a
// change.
spec fn Network.may_be_asked(self, request: Request, level: Level, is_repeat: Bool) -> Bool {
  @service.knows_sender_of(request)
    and if request is :subscribe(own, _) {
      not is_repeat or (@held.has(own) and level_of(@roster, own) == level)
    } else {
      level == firm and not is_repeat
    }
}

// All that may differ is the levels of some flags, and proofs/later_answers.stet shows that no
// answer depends on those.
spec fn Network.is_like(self, other: Network) -> Bool {
  identical(self, Network { ..other, flags: @flags }) and @flags.have_order_of(other.flags)
}

// The subscription is there, served or on hold, with this priority and for just these sources. They
// count whether or not they're on the air, or even plugged in.
spec fn Network.has_asked_for(self, own: Subscription, sources: Sources, level: Int) -> Bool {
  opaque

  Subscription { listener, group } = own
  wants_newcomers: Bool? = if @held.has(own) and @roster.get(own) is some(terms) {
    terms.sources is not :only(_)
  } else {
    @service.filter(listener, group)?.wants_by_default
  }

  level_of(@roster, own) == level
    and wants_newcomers == (sources is not :only(_))
    and every source: Device {
      (@service.wants(listener, group, source)
          or is_asked(@roster, listener, Feed { source, group }))
        == (source != listener and asks_for(sources, source))
    }
}

// The subscription is served all that it asked for. Unless that's nothing, it has this level, and
// is the newest of that level unless it's a repeat, which keeps its turn.
spec fn Network.has_enrolled(
  self,
  before: Network,
  own: Subscription,
  sources: Sources,
  level: Int,
  is_repeat: Bool,
) -> Bool {
  Subscription { listener, group } = own
  not @held.has(own)
    and (every source: Device {
      @service.wants(listener, group, source) == (source != listener and asks_for(sources, source))
    })
    and (level < firm or not @roster.has(own))
    and if any source: Device { @service.wants(listener, group, source) } {
      level_of(@roster, own) == level
        and if is_repeat {
          @roster.get(own)?.turn == before.roster.get(own)?.turn
        } else {
          every other, _ in @roster {
            if other != own and level_of(@roster, other) == level { outranks(@roster, other, own) }
          }
        }
    } else {
      true
    }
}

// No subscription has changed, apart from `own` and from going on or off hold.
spec fn Network.keeps_others(self, before: Network, own: Subscription?) -> Bool {
  (every other: Subscription {
    other == own or identical(@roster.get(other), before.roster.get(other))
  })
    and every listener: Device {
      every feed: Feed {
        other = Subscription { listener, group: feed.group }
        other == own
          or @roster.has(other)
          or @service.wants(listener, feed.group, feed.source)
            == before.service.wants(listener, feed.group, feed.source)
      }
    }
}

// The changes list just the others that went on or off hold, and those that went on had to.
spec fn Network.is_true_report(
  self,
  changes: Changes,
  before: Network,
  own: Subscription?,
) -> Bool {
  is_in_rank_order(@roster, changes.put_on_hold)
    and is_in_rank_order(@roster, changes.restored)
    and (every rival in changes.put_on_hold { is_outranked(@service, @roster, rival) })
    and every other: Subscription {
      changes.put_on_hold.has(other) == (@held.has(other) and not before.held.has(other))
        and changes.restored.has(other)
          == (other != own and before.held.has(other) and not @held.has(other))
    }
}

// Every other listener gets what it got, unless the changes say why not.
spec fn Network.only_affects(self, changes: Changes, before: Network, own: Subscription?) -> Bool {
  every listener: Device {
    every feed: Feed {
      other = Subscription { listener, group: feed.group }
      did_get = before.service.gets(listener, feed)
      other == own
        or @service.gets(listener, feed) == did_get
        or if did_get { changes.put_on_hold.has(other) } else { changes.restored.has(other) }
    }
  }
}

// What a link would carry if only the firm subscriptions were served.
spec fn firm_load(service: Service, roster: Roster, link: Link) -> Int {
  opaque

  service.feeds.keys().sum(feed => firm_use(service, roster, link, feed))
}

spec fn firm_use(service: Service, roster: Roster, link: Link, feed: Feed) -> Int {
  if service.is_firmly_needed(link, feed, roster) { service.rate(feed) } else { 0 }
}
