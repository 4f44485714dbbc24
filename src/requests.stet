// What can be asked of the service, and how each request becomes one plan for the fabric.
part of service

// Leaving a group is subscribing to none of its sources.
internal type Request =
  | announce(Stream)
  | withdraw(Feed)
  | subscribe(Subscription, Sources)
  | resize(Resize)

internal fn Request.is_for(self, subscription: Subscription) -> Bool {
  self is :subscribe(own, _) and own == subscription
}

// Grants a request if it fits beside all that's served. Returns the branches that it cut.
internal fn Service.grant(edit self, request: Request) -> Branches fails CableFull {
  proved require @knows_sender_of(request)
  claim terminates
  claim if fails { identical(self, old self) }
  claim if fails CableFull(full) {
    @fabric.is_true_refusal(
      full,
      request.resizing(),
      link => @load_after(request, link, _ => false),
    )
  }

  claim if succeeds {
    @has_granted(old self, request, _ => false) and @has_only_lost(old self, result)
  }

  claim if (old self).adds_nothing(request) { succeeds }

  proof a_request_that_adds_nothing_fits(self, request, _ => false)
  plan = match request {
    :announce(stream) => {
      planned = @plan_announcement(stream, @audience(stream.feed))
      @fabric.apply(planned)
      @streams.get_or_insert(stream.feed.group, Map()).put(stream.feed.source, stream)
      planned
    }
    :withdraw(feed) => {
      if @stream(feed) is none { return [] }
      planned = @plan_withdrawal(feed)
      @fabric.apply(planned)
      forget_stream(edit @streams, feed)
      planned
    }
    :subscribe(own, sources) => {
      if not sources.named().all(source => @fabric.tree.is_device(source.node)) {
        panic("a subscription names a source that isn't a device of this network")
      }

      filter = Filter(own.listener, sources)
      planned = @plan_subscription(own, proof_only(sources), filter)
      @fabric.apply(planned)
      keep_filter(edit @listeners, own, filter)
      planned
    }
    :resize(resize) => {
      planned = @plan_resizing(resize)
      @fabric.apply(planned)
      planned
    }
  }

  @feeds = proof_only((old self).feeds_after(request))
  prove @has_granted(old self, request, _ => false)
  prove every link: Link {
    every feed: Feed {
      @needs(link, feed) == (old self).would_need(request, link, feed, _ => false)
        and @usage(link, feed) == (old self).would_use(request, link, feed, _ => false)
    }
  }

  plan.into_cuts()
}

// Fails as `grant` would, without making any change.
internal fn Service.check(self, request: Request) fails CableFull {
  proved require @knows_sender_of(request)
  claim succeeds == @has_room_for(request, _ => false)
  claim if fails CableFull(full) {
    @fabric.is_true_refusal(
      full,
      request.resizing(),
      link => @load_after(request, link, _ => false),
    )
  }

  @fabric.check(@plan(request, Roster(), firm))
}

// Whether a request would lower a rate, give up a feed that's being delivered, or raise a capacity.
internal fn Service.frees_room(self, request: Request) -> Bool {
  claim result or @takes_nothing_away(request)

  match request {
    :announce(stream) => @stream(stream.feed) is some(present) and stream.rate < present.rate
    :withdraw(feed) => @stream(feed) is not none
    :subscribe(own, sources) =>
      @drops_a_feed(own.listener, own.group, Filter(own.listener, sources))
    :resize(Resize { link, capacity }) => capacity > @load(link).capacity
  }
}

fn Service.drops_a_feed(self, listener: Device, group: Group, after: Filter) -> Bool {
  claim result or every source: Device {
    if @gets(listener, Feed { source, group }) { after.wants(source) }
  }

  before = @filter(listener, group) else return false
  streams = @streams.get(group) else return false
  sources = before.differences(after) else streams.keys()
  sources.any(source => streams.has(source) and before.wants(source) and not after.wants(source))
}

// A refusal names the plan's first full cable, so the listeners below `level` are planned last.
internal fn Service.plan(self, request: Request, roster: Roster, level: Level) -> Plan {
  proved require @knows_sender_of(request)
  claim @is_plan_for(result, request)

  match request {
    :announce(stream) => {
      group = stream.feed.group
      audience = @audience(stream.feed)
        .sorted_by(listener => is_below(roster, Subscription { listener, group }, level))
      @plan_announcement(stream, audience)
    }
    :withdraw(feed) => @plan_withdrawal(feed)
    :subscribe(own, sources) =>
      @plan_subscription(own, proof_only(sources), Filter(own.listener, sources))
    :resize(resize) => @plan_resizing(resize)
  }
}

// Plans a stream's branches, in place of any that its feed has at another rate.
fn Service.plan_announcement(self, stream: Stream, audience: [Device]) -> Plan {
  spec feed = stream.feed

  proved require @fabric.has_source_of(stream)
  proved require every listener: Device {
    audience.has(listener) == @wants(listener, feed.group, feed.source)
  }

  claim @is_plan_for(result, :announce(stream))

  proof a_feed_reaches_those_who_want_it(self, feed)
  var plan = Plan()
  @fabric.plan_start(edit plan, stream, audience)
  if @stream(stream.feed) is some(replaced) { @fabric.plan_stop(edit plan, replaced) }
  proof a_plan_books_what_it_routes(self, plan, :announce(stream))
  plan
}

fn Service.plan_withdrawal(self, feed: Feed) -> Plan {
  claim @is_plan_for(result, :withdraw(feed))

  proof a_feed_reaches_those_who_want_it(self, feed)
  var plan = Plan()
  if @stream(feed) is some(stream) { @fabric.plan_stop(edit plan, stream) }
  proof a_plan_books_what_it_routes(self, plan, :withdraw(feed))
  plan
}

// Plans a join for each source that a listener's new filter gains, and a leave for each it loses.
fn Service.plan_subscription(
  self,
  own: Subscription,
  sources: ProofOnly<Sources>,
  after: Filter,
) -> Plan {
  spec request = Request.subscribe(own, sources)

  proved require @knows_sender_of(request)
  proved require every source: Device {
    after.wants(source) == @would_want(request, own.listener, Feed { source, group: own.group })
  }

  claim @is_plan_for(result, request) by { a_plan_books_what_it_routes(self, result, request) }

  Subscription { listener, group } = own
  var plan = Plan()
  streams = @streams.get(group) else return plan
  nothing = Filter.nothing(listener)
  before = @filter(listener, group) else nothing

  changed = before.differences(after) else streams.keys()
  for done, source in changed {
    invariant plan.resize is none
    invariant every feed: Feed {
      if feed.group == group and changed[..done].has(feed.source) {
        @is_routed_by(plan, request, feed)
      } else {
        plan.ignores(feed)
      }
    }

    prove not changed[..done].has(source)
    proof a_feed_reaches_those_who_want_it(self, Feed { source, group })
    stream = streams.get(source) else continue
    match (before.wants(source), after.wants(source)) {
      (false, true) => @fabric.plan_join(edit plan, stream, listener)
      (true, false) => @fabric.plan_leave(edit plan, stream, listener)
      (false, false) | (true, true) => {}
    }
  }

  plan
}

fn Service.plan_resizing(self, resize: Resize) -> Plan {
  claim @is_plan_for(result, :resize(resize)) by {
    a_plan_books_what_it_routes(self, result, :resize(resize))
  }

  Plan.resizing(resize)
}

fn forget_stream(edit groups: Map<Group, Map<Device, Stream>>, feed: Feed) {
  edit streams = groups[feed.group]
  streams.swap_remove(feed.source)
  if streams.is_empty() { groups.swap_remove(feed.group) }
}

fn keep_filter(edit groups: Map<Group, Listeners>, own: Subscription, take filter: Filter) {
  edit listeners = groups.get_or_insert(own.group, Listeners())
  listeners.keep(own.listener, filter)
  if listeners.filters.is_empty() { groups.swap_remove(own.group) }
}
