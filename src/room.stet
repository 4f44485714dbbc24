// Requests that may end other subscriptions to make room, and the flags that they go by.
part of service

// Announces a feed, and ends those in its way that give way. Returns the ones that it ended.
internal fn Service.announce_over(
  edit self,
  feed: Feed,
  rate: Rate,
  gives_way: pure fn(Subscription) -> Bool,
) -> Set<Subscription> fails CableFull {
  rivals = @rivals_of_feed(Stream { feed, rate }, gives_way)
  @set_aside(rivals)
  @announce(feed, rate) catch _ { panic("a feed fits once its rivals are set aside") }
  rivals
}

// Subscribes in the same way.
internal fn Service.subscribe_over(
  edit self,
  listener: Device,
  group: Group,
  sources: Sources,
  gives_way: pure fn(Subscription) -> Bool,
) -> Set<Subscription> fails CableFull {
  plan = @plan_subscription(listener, group, Filter(listener, sources))
  rivals = @fabric.rivals(plan, feed => @live_stream(feed), gives_way)
  @set_aside(rivals)
  @subscribe(listener, group, sources) catch _ {
    panic("a subscription fits once its rivals are set aside")
  }

  rivals
}

fn Service.rivals_of_feed(
  self,
  stream: Stream,
  gives_way: pure fn(Subscription) -> Bool,
) -> Set<Subscription> fails CableFull {
  // A refusal names the plan's first full cable, so those who won't be set aside go first.
  audience = @audience(stream.feed)
    .sorted_by(listener => gives_way(Subscription { listener, group: stream.feed.group }))
  plan = @plan_announcement(stream, audience)
  @fabric.rivals(
    plan,
    feed => if feed == stream.feed { stream } else { @live_stream(feed) },
    gives_way,
  )
}

fn Service.live_stream(self, feed: Feed) -> Stream {
  @stream(feed) else panic("only a feed that's on the air has branches")
}

fn Service.set_aside(edit self, rivals: Set<Subscription>) {
  for rival in rivals { @unsubscribe(rival.listener, rival.group) }
}

// Fails as `subscribe` would, without making any change.
internal fn Service.check_subscription(self, listener: Device, group: Group, sources: Sources)
    fails CableFull {
  @fabric.check(@plan_subscription(listener, group, Filter(listener, sources)))
}

// A subscription can only be found as a rival if its routes are flagged.
internal fn Service.flag_subscription(edit self, listener: Device, group: Group) {
  for source in @granted(listener, group) {
    stream = @live_stream(Feed { source, group })
    @fabric.flag_route(stream, listener)
  }
}

internal fn Service.flag_audience(edit self, feed: Feed, gives_way: pure fn(Subscription) -> Bool) {
  stream = @live_stream(feed)
  for listener in @audience(feed) {
    if gives_way(Subscription { listener, group: feed.group }) {
      @fabric.flag_route(stream, listener)
    }
  }
}
