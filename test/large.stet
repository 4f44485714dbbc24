// Tries the shapes that would show up recursion or quadratic work: a very deep tree, a group with
// very many sources, and very many subscriptions that give way at once.
import stagecast { Device, Feed, Group, Network, Switch }
import ./helpers/verify { verify }

const size = 100_000
const group = Group(1)

// One camera is at the far end of a chain of switches, each of which has a listener.
fn long_chain() {
  var net = Network("first"), last = net.root(), listeners = List<Device>()
  for n in 0..size {
    listeners.push(net.add_device("monitor {n}", last, 1))
    last = net.add_switch("switch {n}", last, 1)
  }

  feed = Feed { source: net.add_device("camera", last, 1), group }
  for listener in listeners[..size / 2] { net.subscribe(listener, group) }
  net.announce(feed, 1)
  for listener in listeners[size / 2..] { net.subscribe(listener, group) }
  verify(net.send(feed).receivers == listeners.reversed(), "every monitor gets one copy")

  for listener in listeners[1..] { net.unsubscribe(listener, group) }
  verify(net.send(feed).receivers == [listeners[0]], "the farthest monitor keeps its picture")

  net.unsubscribe(listeners[0], group)
  verify(net.send(feed).crossed.size == 1, "the whole chain is pruned")
}

// Microphones fill all 63 spare ports of each switch, and a mixer listens to each and then to all.
fn many_sources() {
  var net = Network("core"), switches: List<Switch> = [net.root()], feeds = List<Feed>()
  mixer = net.add_device("mixer", net.root(), size)
  for n in 0..63 * 64 {
    switches.push(net.add_switch("switch {n}", switches[n / 63], size))
  }

  for n in 0..size {
    feeds.push(Feed { source: net.add_device("microphone {n}", switches[64 + n / 63], 1), group })
  }

  for feed in feeds { net.announce(feed, 1) }
  for feed in feeds {
    net.subscribe(mixer, group, :only([feed.source]))
    verify(net.load(mixer.downlink()).reserved == 1, "the mixer gets one microphone at a time")
  }

  net.subscribe(mixer, group)
  verify(feeds.all(feed => net.send(feed).receivers == [mixer]), "the mixer gets them all")

  for feed in feeds { net.withdraw(feed) }
  verify(net.load(mixer.downlink()).reserved == 0, "the bandwidth is freed")
}

// A rise in rate overloads every cable of a chain, and the monitor at its far end gives way.
fn full_chain() {
  var net = Network("first"), last = net.root()
  monitor = net.add_device("monitor", last, 1)
  for n in 0..size { last = net.add_switch("switch {n}", last, 1) }

  feed = Feed { source: net.add_device("camera", last, 2), group }
  net.announce(feed, 1)
  net.subscribe(monitor, group, priority: 1)
  net.announce(feed, 2)
  verify(net.send(feed).crossed.size == 1, "the whole chain is freed")

  net.announce(feed, 1)
  verify(net.send(feed).receivers == [monitor], "the monitor comes back")
}

// A whole house of screens is behind one trunk, which the desk needs.
fn many_holds() {
  var net = Network("core")
  var switches: List<Switch> = [net.add_switch("house", net.root(), 1)]
  desk = net.add_device("desk", switches[0], 1)
  for n in 0..size / 50 {
    switches.push(net.add_switch("switch {n}", switches[n / 10], 1))
  }

  lights = Feed { source: net.add_device("console", net.root(), 1), group: Group(2) }
  net.announce(lights, 1)
  net.announce(Feed { source: net.add_device("camera", net.root(), 1), group }, 1)
  for n in 0..size {
    screen = net.add_device("screen {n}", switches[1 + n / 50], 1)
    net.subscribe(screen, group, priority: 1 + n % 7)
  }

  held = net.subscribe_and_report(desk, lights.group).put_on_hold
  verify(held.size == size and net.on_hold() == held, "every screen goes on hold")
  verify(net.unsubscribe_and_report(desk, lights.group).restored == held, "they all come back")
}

// Half of a trunk is lent out. Behind it is a chain of switches, each with a monitor, and at its
// far end is a speaker of a lower priority.
fn lent_trunk() {
  var net = Network("core"), last = net.add_switch("first", net.root(), 2)
  trunk = last.downlink() else panic("only the root has no parent")
  picture = Feed { source: net.add_device("camera", net.root(), 1), group }
  sound = Feed { source: net.add_device("mixer", net.root(), 1), group: Group(2) }
  for feed in [picture, sound] { net.announce(feed, 1) }
  for n in 0..size {
    net.subscribe(net.add_device("monitor {n}", last, 1), picture.group, priority: 2)
    last = net.add_switch("switch {n}", last, 2)
  }

  net.subscribe(net.add_device("speaker", last, 1), sound.group, priority: 1)
  held = net.set_capacity_and_report(trunk, 1).put_on_hold
  verify(held.size == 1 and net.send(picture).receivers.size == size, "only the speaker gives way")
  verify(net.set_capacity_and_report(trunk, 2).restored == held, "the speaker comes back")
}

fn main() {
  long_chain()
  many_sources()
  full_chain()
  many_holds()
  lent_trunk()
}
