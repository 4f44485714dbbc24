test "a group is forgotten once its last source and listener have gone" {
  var service = Service("core")
  feed = Feed { source: service.add_device("camera", service.root(), 10), group: Group(1) }
  monitor = service.add_device("monitor", service.root(), 10)
  service.announce(feed, 5)
  service.subscribe(monitor, feed.group)

  service.unsubscribe(monitor, feed.group)
  service.unsubscribe(monitor, Group(2))
  service.withdraw(feed)
  expect service.streams.is_empty() and service.listeners.is_empty()
}
