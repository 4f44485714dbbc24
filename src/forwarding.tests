import random
import ./tree { Node }

fn feed(source: u32, group: u32) -> Feed {
  Feed { source: Device { node: Node(source) }, group: Group(group) }
}

test "feeds that share a source or a group have their own ports" {
  var table = Table()
  table.open(feed(1, 2), 0)
  table.open(feed(1, 2), 63)
  table.open(feed(2, 1), 5)
  table.open(feed(1, u32.max_value()), 7)

  expect table.ports(feed(1, 2)).list() == [0, 63]
  expect table.ports(feed(2, 1)).list() == [5]
  expect table.ports(feed(1, u32.max_value())).list() == [7]
  expect table.ports(feed(2, 2)).is_empty()
}

test "closing a feed doesn't hide those that collided with it, past the table's end" {
  slots = List.filled(16, Slot {})
  colliding = List
    .filled_by(1000, n => feed(1, u32(n)))
    .filter(candidate => home_slot(slots.size, key_of(candidate)) == 15)

  var table = Table()
  for port in 0..4 { table.open(colliding[port], port) }
  expect table.slots.size == slots.size

  closed = each(0..4)
  table.close(colliding[closed], closed)
  for port in 0..4 {
    expect table.ports(colliding[port]).has(port) == (port != closed)
  }
}

test "a table agrees with a set of open ports" (seed: u32) {
  var rng = random.new(seed), table = Table(), model = Set<(Feed, Port)>()
  feeds = List.filled_by(1 + rng.below(80), n => feed(u32(n), u32(rng.below(1000))))
  for _ in 0..400 {
    chosen = feeds[rng.below(feeds.size)]
    port = rng.below(2)
    if rng.below(2) == 0 {
      table.open(chosen, port)
      model.add((chosen, port))
    } else {
      table.close(chosen, port)
      model.swap_remove((chosen, port))
    }
  }

  found = feeds.flat_map(known => table.ports(known).map(port => (known, port)))
  expect Set.of(found) == model
  expect table.feed_count == feeds.count(known => not table.ports(known).is_empty())
}

test "a steady turnover of feeds needs no more memory" {
  var table = Table()
  for n in 0..1000 {
    table.open(feed(1, u32(n)), 3)
    table.close(feed(1, u32(n)), 3)
  }

  expect table.slots.size == 4
}

// No claim says anything about the hash, and a table would still be right with a useless one.
test "a lookup takes few steps, even if sources and groups are numbered in a pattern" {
  source_count = each(1, 64, 4096)
  spacing = 1 << each(0..=20)
  var table = Table()
  for n in 0..4096 {
    table.open(feed(u32(n % source_count * spacing), u32(n / source_count * spacing)), 0)
  }

  size = table.slots.size
  var detours = List<Int>()
  for at, slot in table.slots {
    if not slot.is_vacant() { detours.push(distance(size, home_slot(size, slot.key), at)) }
  }

  expect detours.sum() < detours.size / 4 and detours.all(steps => steps < 32)
}
