import ./priorities { Terms }

test "a group is forgotten once its last source and listener have gone" {
  var service = Service("core")
  feed = Feed { source: service.add_device("camera", service.root(), 10), group: Group(1) }
  monitor = service.add_device("monitor", service.root(), 10)
  service.grant(:announce(Stream { feed, rate: 5 }))
  service.grant(:subscribe(Subscription { listener: monitor, group: feed.group }, :all))

  for group in [feed.group, Group(2)] {
    service.grant(:subscribe(Subscription { listener: monitor, group }, :only([])))
  }

  service.grant(:withdraw(feed))
  expect service.streams.is_empty() and service.listeners.is_empty()
}

test "a request's rivals are those behind a full cable, and a feed stays for any who won't go" {
  var service = Service("core")
  camera = service.add_device("camera", tree.root, 100)
  near = service.add_device("near", tree.root, 100)
  wings = service.add_switch("wings", tree.root, 100)
  left = service.add_device("left", wings, 100)
  right = service.add_device("right", wings, 100)
  desk = service.add_device("desk", wings, 100)
  service.grant(:announce(Stream { feed: Feed { source: camera, group: Group(1) }, rate: 60 }))
  var roster = Roster()
  for turn, listener in [near, left, right] {
    terms = Terms { sources: :all, priority: turn + 1, turn }
    roster.put(Subscription { listener, group: Group(1) }, terms)
    service.grant(:subscribe(Subscription { listener, group: Group(1) }, :all))
    service.flag_subscription(listener, Group(1), roster)
  }

  service.grant(:subscribe(Subscription { listener: desk, group: Group(2) }, :all))
  request = Request.announce(Stream { feed: Feed { source: near, group: Group(2) }, rate: 41 })
  var roomy = copy service
  rivals = roomy.grant_over(request, roster, firm)
  expect rivals.map(rival => rival.listener) == [left, right]

  expect service.grant_over(request, roster, 3) fails CableFull {
    to: "wings",
    reserved: 60,
    needed: 101,
    ..,
  }
}
