// The one path that every change takes.
part of network

// Grants a request, setting aside any lower priorities in its way. Then it records the request's
// terms and flags its routes, and lastly settles who's on hold.
fn Network.change(edit self, request: Request, level: Level, is_repeat: Bool = false) -> Settlement
    fails CableFull {
  spec own = request.subscription()

  proved require @may_be_asked(request, level, is_repeat)
  claim terminates
  claim if fails { @is_like(old self) }
  claim if fails CableFull(full) {
    @service.fabric.is_true_refusal(
      full,
      request.resizing(),
      link => @service.least_load(request, link, @roster, level),
    )
  }

  claim if succeeds { @service.has_wiring_and_rates_after(old @service, request) }
  claim if succeeds {
    @keeps_others(old self, own) and @is_true_report(result.changes, old self, own)
  }

  claim if succeeds {
    every rival in result.changes.put_on_hold { level_of(@roster, rival) < level }
  }

  claim if (old @service).adds_nothing(request) {
    succeeds and result.changes.put_on_hold.is_empty()
  }

  claim if succeeds and request is :subscribe(subscription, sources) {
    @has_subscribed(old self, subscription, sources, level, is_repeat)
  }

  claim if succeeds { @has_planted_since(old self, request, level, result.served) }

  may_restore = not @held.is_empty() and @service.frees_room(request)
  rivals = admit(edit @service, edit @flags, @roster, request, level)
  match request {
    :announce(stream) => @flags.plant_for_audience(@service, stream.feed, @roster)
    :subscribe(subscription, sources) => {
      @held.swap_remove(subscription)
      if Priority.of(level) is some(priority)
          and @service.serves(subscription.listener, subscription.group) {
        @turns += 1
        turn = if is_repeat { @roster[subscription].turn } else { @turns }
        @roster.put(subscription, Terms { sources, priority, turn })
        @flags.plant_for(@service, subscription, priority)
      } else {
        @roster.swap_remove(subscription)
      }
    }
    :withdraw(_) | :resize(_) => {}
  }

  proof rivals_leave_only_their_betters(
    old @service,
    @service,
    @roster,
    request,
    rivals,
    old @roster,
    level,
  )
  proof if rivals.is_empty() and not may_restore {
    holds_stay(old @service, old @roster, @service, @roster, @held)
  }

  spec unsettled = @service
  settlement = settle(edit @service, edit @held, @roster, rivals, may_restore)
  proof flags_outlast_new_routes(unsettled, @service, @roster, @flags, settlement.served)
  @flags.plant_for_each(@service, settlement.served, @roster)
  settlement
}

// Makes a change that only gives something up.
fn Network.release(edit self, request: Request) -> Changes {
  proved require request is :withdraw(_)
    or (request is :subscribe(_, sources) and sources == :only([]))

  settlement = @change(request, firm) catch _ {
    prove false  // So withdrawing or leaving never gets here.
    panic("freeing bandwidth can't overload a cable")
  }

  settlement.changes
}

// A repeat of a served subscription is no change at all.
fn Network.subscribe_at(edit self, own: Subscription, sources: Sources, level: Level) -> Changes
    fails CableFull {
  proved require @service.fabric.tree.is_device(own.listener.node)

  is_repeat = @is_repeat(own, sources, level)
  if is_repeat and not @held.has(own) { return Changes { put_on_hold: [], restored: [] } }

  proof if @held.has(own) { a_hold_asks_for_something(@service, @roster, own) }
  @change(:subscribe(own, sources), level, is_repeat).changes
}

fn Network.is_repeat(self, own: Subscription, sources: Sources, level: Level) -> Bool {
  claim result == @has_asked_for(own, sources, level)

  if (@roster.get(own)?.priority else firm) != level { return false }
  if @held.has(own) {
    return Filter(own.listener, @roster[own].sources).agrees_with(Filter(own.listener, sources))
  }

  present = @service.filter(own.listener, own.group) else return false
  present.agrees_with(Filter(own.listener, sources))
}
