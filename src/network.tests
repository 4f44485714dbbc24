test "a group is forgotten once its last source and listener have gone" {
  var net = Network("core")
  feed = Feed { source: net.add_device("camera", net.root(), 10), group: Group(1) }
  monitor = net.add_device("monitor", net.root(), 10)
  net.announce(feed, 5)
  net.subscribe(monitor, feed.group)

  net.unsubscribe(monitor, feed.group)
  net.unsubscribe(monitor, Group(2))
  net.withdraw(feed)
  expect net.streams.is_empty() and net.listeners.is_empty()
}
