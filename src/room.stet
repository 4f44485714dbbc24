// Requests that may end other subscriptions to make room, and the flags that they go by.
part of service

// What may not fit.
internal type Request = announce(Stream) | subscribe(Subscription, Sources)

internal fn Request.is_for(self, subscription: Subscription) -> Bool {
  self is :subscribe(own, _) and own == subscription
}

internal fn Service.grant(edit self, request: Request) fails CableFull {
  match request {
    :announce(stream) => @announce(stream.feed, stream.rate)
    :subscribe(own, sources) => @subscribe(own.listener, own.group, sources)
  }
}

// Fails as `grant` would, without making any change.
internal fn Service.check(self, request: Request) fails CableFull {
  @fabric.check(@plan(request, _ => false))
}

// Grants a request that doesn't fit, by ending those in its way that give way. Returns those.
internal fn Service.grant_over(
  edit self,
  request: Request,
  gives_way: pure fn(Subscription) -> Bool,
) -> Set<Subscription> fails CableFull {
  rivals = @rivals(request, gives_way)
  for rival in rivals { @unsubscribe(rival.listener, rival.group) }
  @grant(request) catch _ { panic("a request fits once its rivals are set aside") }
  rivals
}

// The subscriptions that give way and would be behind a cable that the request overloads. Any other
// that gave way would fit when it was put back, so it needn't be set aside at all. This fails if a
// cable is too full even without them, and changes nothing, so a refusal has nothing to undo.
fn Service.rivals(
  self,
  request: Request,
  gives_way: pure fn(Subscription) -> Bool,
) -> Set<Subscription> fails CableFull {
  plan = @plan(request, gives_way)
  preview = Preview(plan)
  var rivals = Set<Subscription>(), eased = copy plan
  for feed, full in @fabric.suspects(preview) {
    var staying = List<Device>()
    for listener in @fabric.listeners_past(preview, feed, full) {
      subscription = Subscription { listener, group: feed.group }
      if gives_way(subscription) { rivals.add(subscription) } else { staying.push(listener) }
    }

    @fabric.plan_prune(edit eased, @stream_after(request, feed), full, staying)
  }

  @fabric.check(eased)
  rivals
}

fn Service.plan(self, request: Request, gives_way: pure fn(Subscription) -> Bool) -> Plan {
  match request {
    :subscribe(own, sources) =>
      @plan_subscription(own.listener, own.group, Filter(own.listener, sources))
    :announce(stream) => {
      // A refusal names the plan's first full cable, so those who won't be set aside go first.
      group = stream.feed.group
      audience =
        @audience(stream.feed).sorted_by(listener => gives_way(Subscription { listener, group }))
      @plan_announcement(stream, audience)
    }
  }
}

fn Service.stream_after(self, request: Request, feed: Feed) -> Stream {
  if request is :announce(stream) and stream.feed == feed { return stream }
  @stream(feed) else panic("only a feed that's on the air has branches")
}

// A subscription can only be found as a rival if its routes are flagged.
internal fn Service.flag_subscription(edit self, listener: Device, group: Group) {
  for source in @granted(listener, group) { @flag_route(Feed { source, group }, listener) }
}

internal fn Service.flag_audience(edit self, feed: Feed, gives_way: pure fn(Subscription) -> Bool) {
  for listener in @audience(feed) {
    if gives_way(Subscription { listener, group: feed.group }) { @flag_route(feed, listener) }
  }
}

fn Service.flag_route(edit self, feed: Feed, listener: Device) {
  stream = @stream(feed) else panic("only a feed that's on the air has routes")
  @fabric.flag_route(stream, listener)
}
