import ./fabric { Stream }
import ./forwarding { Group }
import ./priorities { Terms }

const group = Group(1)

// The camera and `near` are plugged into the root, and `left` and `right` are behind the trunk.
type Wings {
  service: Service,
  flags: Flags = Flags(),
  feed: Feed,
  trunk: Link,
  near: Device,
  left: Device,
  right: Device,
}

fn Wings.new() -> Wings {
  var service = Service("core")
  feed = Feed { source: service.add_device("camera", root, 100), group }
  wings = service.add_switch("wings", root, 100)
  near = service.add_device("near", root, 100)
  left = service.add_device("left", wings, 100)
  right = service.add_device("right", wings, 100)
  trunk = wings.downlink() else panic("only the root has no parent")
  _ = service.grant(:announce(Stream { feed, rate: 60 }))
  Wings { service, feed, trunk, near, left, right }
}

fn Wings.grant(edit self, request: service.Request) {
  cuts = @service.grant(request)
  @flags.drop(@service.fabric, cuts)
}

fn Wings.serve(edit self, listener: Device, priority: Priority?) {
  @grant(:subscribe(Subscription { listener, group }, :all))
  if priority is some(given) {
    @flags.plant_for(@service, Subscription { listener, group }, given)
  }
}

fn Wings.flagged(self) -> List<Link> {
  @service.send(@feed).crossed.filter(link => @flags.feeds_below(link, firm) == [@feed])
}

test "a route's flags outlast a change of rate, and go with their branches" {
  var w = Wings()
  w.serve(w.left, 1)
  w.serve(w.right, none)
  w.grant(:announce(Stream { feed: w.feed, rate: 70 }))
  expect w.flagged() == [w.feed.source.uplink(), w.trunk, w.left.downlink()]

  w.grant(:subscribe(Subscription { listener: w.left, group }, :only([])))
  expect w.flags.feeds_below(w.left.downlink(), firm).is_empty()
  expect w.flagged() == [w.feed.source.uplink(), w.trunk]

  w.grant(:withdraw(w.feed))
  expect w.flags.links.is_empty()
}

test "flags are only refreshed where they lead to nobody who's lower" {
  var w = Wings()
  w.serve(w.near, 3)
  w.serve(w.left, 1)
  links = [w.feed.source.uplink(), w.near.downlink(), w.trunk, w.left.downlink()]
  expect links.map(link => Int(w.flags.level(link, w.feed))) == [1, 3, 1, 1]

  // The one on the left has since become firm.
  near = Subscription { listener: w.near, group }
  roster = Map.of_pairs([(near, Terms { sources: :all, priority: 3, turn: 1 })])
  w.flags.refresh(w.service, roster, w.feed, Set.of([links[0]]), 5)
  expect links.map(link => Int(w.flags.level(link, w.feed))) == [1, 3, 5, 5]
}

test "a flag that's refreshed to firm keeps its place among its link's flags" {
  var w = Wings()
  later = Feed { source: w.near, group }
  w.grant(:announce(Stream { feed: later, rate: 10 }))
  w.serve(w.left, 1)
  expect not w.flags.refresh_link(w.service, Roster(), w.trunk)
  expect w.flags.feeds_below(w.trunk, firm).is_empty()
  expect w.flags.in_order(w.trunk, Set.of([later, w.feed])) == [w.feed, later]
}
