// A technical rehearsal, in which two cameras and a lighting desk share the booth's one cable.
import stagecast { Feed, Group, Network }

const megabit = 1_000_000
const gigabit = 1000 * megabit
const lighting = Group(1)
const picture = Group(2)

fn show(net: Network, feed: Feed) {
  names = net.send(feed).receivers.map(device => copy net.name(device))
  audience = if names.is_empty() { "nobody" } else { names.join(", ") }
  Console.print("  {net.name(feed.source)} reaches {audience}")
}

fn main() {
  var net = Network("stage")
  booth = net.add_switch("booth", net.root(), gigabit)
  dimmers = net.add_device("dimmers", net.root(), 100 * megabit)
  pit_camera = net.add_device("pit camera", net.root(), gigabit)
  wide_camera = net.add_device("wide camera", net.root(), gigabit)
  desk = net.add_device("lighting desk", booth, 100 * megabit)
  director = net.add_device("director", booth, gigabit)
  caller = net.add_device("caller", booth, gigabit)

  levels = Feed { source: desk, group: lighting }
  pit = Feed { source: pit_camera, group: picture }
  wide = Feed { source: wide_camera, group: picture }
  net.announce(levels, 2 * megabit)
  net.announce(pit, 600 * megabit)
  net.announce(wide, 600 * megabit)

  Console.print("The dimmers follow the desk, and the booth watches the conductor.")
  net.subscribe(dimmers, lighting)
  net.subscribe(director, picture, :only([pit_camera]))
  net.subscribe(caller, picture, :all_but([wide_camera]))
  for feed in [levels, pit, wide] { show(net, feed) }

  Console.print("The lighting desk asks for a picture.")
  net.subscribe(desk, picture, :only([pit_camera])) catch full { Console.print("  {full}") }

  Console.print("The director wants the wide shot instead.")
  net.subscribe(director, picture, :only([wide_camera])) catch full { Console.print("  {full}") }

  Console.print("The caller leaves.")
  net.unsubscribe(caller, picture)
  show(net, pit)

  Console.print("The director tries again.")
  net.subscribe(director, picture, :only([wide_camera]))
  for feed in [levels, pit, wide] { show(net, feed) }
  Console.print("  the booth forwards the wide shot on ports {net.forward(booth, wide).list()}")
}
