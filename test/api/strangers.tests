// Uses a switch or a device with a network that it didn't come from.
import sim
import stagecast { Device, Feed, Network }
import tasks
import ../helpers/house { House, picture }

// The house's parts are numbered as they're added: 1 is the booth, 3 a camera, and 10 is unused.
fn device_of_another_network(number: Int) -> Device {
  var other = Network("other")
  for _ in 1..number { _ = other.add_device("filler", other.root(), 1) }
  other.add_device("stranger", other.root(), 1)
}

// If this were let through, the stranger's leaving would cut the trunk, and M's picture.
test "a device can't subscribe where its number is a switch's, or may yet become one" {
  sim.allow_panics(1)
  stranger = device_of_another_network(each(1, 10))
  expect tasks.isolated(() => {
    var h = House.silent()
    h.net.subscribe(h.m, picture)
    h.net.subscribe(stranger, picture)
  }) fails tasks.StopReport { reason: :panic, .. }
}

test "a device can't announce a feed where its number is a switch's" {
  sim.allow_panics(1)
  feed = Feed { source: device_of_another_network(1), group: picture }
  expect tasks.isolated(() => {
    var h = House.silent()
    h.net.announce(feed, 1)
  }) fails tasks.StopReport { reason: :panic, .. }
}

test "nothing can be plugged into a switch where its number is a device's" {
  sim.allow_panics(1)
  var other = Network("other"), stranger = other.root()
  for _ in 0..3 { stranger = other.add_switch("stranger", stranger, 1) }
  expect tasks.isolated(() => {
    var h = House.silent()
    _ = h.net.add_device("lamp", stranger, 1)
  }) fails tasks.StopReport { reason: :panic, .. }
}

// If this were let through, M would get the picture of whatever is plugged in next.
test "a subscription can't name a source whose number is a switch's, or is unused" {
  sim.allow_panics(1)
  stranger = device_of_another_network(each(10, 1))
  is_wanted = each(true, false)
  expect tasks.isolated(() => {
    var h = House.silent()
    named: List<Device> = [h.a, stranger]
    h.net.subscribe(h.m, picture, if is_wanted { :only(named) } else { :all_but(named) })
  }) fails tasks.StopReport { reason: :panic, .. }
}

test "a cable whose number is unused can't be given a capacity" {
  sim.allow_panics(1)
  link = device_of_another_network(10).downlink()
  expect tasks.isolated(() => {
    var h = House.silent()
    h.net.set_capacity(link, 1)
  }) fails tasks.StopReport { reason: :panic, .. }
}
