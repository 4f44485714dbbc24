import ./fabric { Stream }
import ./forwarding { Group }
import ./priorities { Terms }

test "a request's rivals are those behind a full cable, and a feed stays for any who won't go" {
  var service = Service("core"), flags = Flags()
  camera = service.add_device("camera", tree.root, 100)
  near = service.add_device("near", tree.root, 100)
  wings = service.add_switch("wings", tree.root, 100)
  left = service.add_device("left", wings, 100)
  right = service.add_device("right", wings, 100)
  desk = service.add_device("desk", wings, 100)
  _ = service.grant(:announce(Stream { feed: Feed { source: camera, group: Group(1) }, rate: 60 }))

  var roster = Roster()
  for turn, listener in [near, left, right] {
    terms = Terms { sources: :all, priority: turn + 1, turn }
    roster.put(Subscription { listener, group: Group(1) }, terms)
    _ = service.grant(:subscribe(Subscription { listener, group: Group(1) }, :all))
    flags.plant_for(service, Subscription { listener, group: Group(1) }, terms.priority)
  }

  _ = service.grant(:subscribe(Subscription { listener: desk, group: Group(2) }, :all))
  request = Request.announce(Stream { feed: Feed { source: near, group: Group(2) }, rate: 41 })
  var roomy = copy service, its_flags = copy flags
  rivals = grant_over_rivals(edit roomy, edit its_flags, roster, request, firm)
  expect rivals.map(rival => rival.listener) == [left, right]

  expect grant_over_rivals(edit service, edit flags, roster, request, 3) fails CableFull {
    to: "wings",
    reserved: 60,
    needed: 101,
    ..,
  }
}
