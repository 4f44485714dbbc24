test "a group is forgotten once its last source and listener have gone" {
  var service = Service("core")
  feed = Feed { source: service.add_device("camera", service.root(), 10), group: Group(1) }
  monitor = service.add_device("monitor", service.root(), 10)
  _ = service.grant(:announce(Stream { feed, rate: 5 }))
  _ = service.grant(:subscribe(Subscription { listener: monitor, group: feed.group }, :all))

  for group in [feed.group, Group(2)] {
    _ = service.grant(:subscribe(Subscription { listener: monitor, group }, :only([])))
  }

  _ = service.grant(:withdraw(feed))
  expect service.streams.is_empty() and service.listeners.is_empty()
}
