// Times each call on a network that's far larger than an opera house's.
import random { Rng }
import stagecast { Device, Feed, Group, Network, Switch }

const switch_count = 256
const devices_per_switch = 40
const group_count = 4096
const sources_per_group = 4
const subscription_count = 200_000
const packet_count = 4_000_000

const capacity = 100_000_000_000
const rate = 1_000_000

fn time_each<T, E>(label: Str, items: [T], call: fn(T) fails E) fails E {
  start = Clock.monotonic()
  for item in items { call(item) }
  nanoseconds = (Clock.monotonic() - start).float_seconds() * 1e9 / F64(items.size)
  Console.print("{label.pad_end(24)} {nanoseconds.to_fixed(1).pad_start(9)} ns")
}

fn pick<T: Plain>(edit rng: Rng, items: [T]) -> T { items[rng.below(items.size)] }

fn main() {
  var net = Network("core"), rng = random.new(1)
  var switches: List<Switch> = [net.root()], devices = List<Device>()
  for n in 1..switch_count {
    switches.push(net.add_switch("switch {n}", switches[(n - 1) / 8], capacity))
  }

  for n in 0..switch_count * devices_per_switch {
    devices.push(net.add_device("device {n}", switches[n / devices_per_switch], capacity))
  }

  groups = List.filled_by(group_count, n => Group(u32(n)))
  feeds = groups.flat_map(group => {
    List.filled_by(sources_per_group, _ => Feed { source: pick(edit rng, devices), group })
  })

  subscriptions =
    List.filled_by(subscription_count, _ => (pick(edit rng, devices), pick(edit rng, groups)))
  packets = List.filled_by(packet_count, _ => (pick(edit rng, switches), pick(edit rng, feeds)))

  time_each("announce", feeds, feed => net.announce(feed, rate))
  time_each("subscribe", subscriptions, ((device, group)) => net.subscribe(device, group))
  time_each("change a rate", feeds, feed => net.announce(feed, 2 * rate))

  // The count is printed so that the compiler can't drop the lookups.
  var copies = 0
  time_each("forward, at one switch", packets, ((_, feed)) => {
    copies += net.forward(net.root(), feed).bits.count_ones()
  })

  time_each("forward, at any switch", packets, ((switch, feed)) => {
    copies += net.forward(switch, feed).bits.count_ones()
  })

  time_each("send", feeds, feed => { copies += net.send(feed).crossed.size })
  time_each("unsubscribe", subscriptions, ((device, group)) => net.unsubscribe(device, group))
  time_each("withdraw", feeds, feed => net.withdraw(feed))
  Console.print("{copies.with_commas()} copies of packets were made")

  for feed in feeds { net.announce(feed, rate) }
  time_each("subscribe at a priority", subscriptions, ((device, group)) => {
    net.subscribe(device, group, priority: 1)
  })

  // This feed fills its listener's cable, so all of that device's subscriptions have to give way.
  flood = Feed { source: net.add_device("flood", net.root(), capacity), group: Group(group_count) }
  net.announce(flood, capacity)
  victims = List.filled_by(1000, _ => devices[rng.below(devices_per_switch)])
  time_each("displace and restore", victims, device => {
    net.subscribe(device, flood.group)
    net.unsubscribe(device, flood.group)
  })

  time_each("shrink and regrow", victims, device => {
    net.set_capacity(device.downlink(), max(1, net.load(device.uplink()).reserved))
    net.set_capacity(device.downlink(), capacity)
  })
}
