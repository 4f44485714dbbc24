// Makes random requests of a Network and of the model, and compares the two.
import random { Rng }
import ../helpers/model { Member, top_priority }
import ../helpers/rig { Rig, random_capacity, random_repeat, random_request }

test "a network agrees with the model through a random rehearsal" (seed: u32) {
  set_time_limit(120s)
  _ = rehearse(seed, [0, 1], [top_priority], 50)
}

test "a network agrees with the model when subscriptions have priorities" (seed: u32) {
  set_time_limit(120s)
  _ = rehearse(seed, [0, 1], [1, 2, 2, 7, top_priority], 50)
}

test "a network agrees with the model through long rehearsals with many holds" {
  set_time_limit(120s)
  rigs = List.filled_by(
    12,
    seed => rehearse(u32(seed), [0, 1, 2], [1, 2, 3, 4, 5, 6, 7, top_priority], 300),
  )

  // They have to have reached what they're here for.
  expect rigs.sum(rig => rig.hold_count) >= 100 and rigs.sum(rig => rig.restored_count) >= 50
}

test "a network agrees with the model when its capacities are changed" (seed: u32) {
  set_time_limit(120s)
  priorities: List<Int> = if seed % 4 == 0 { [top_priority] } else { [1, 2, 2, 7, top_priority] }
  _ = rehearse(seed, [0, 1], priorities, 40, changes_capacities: true)
}

test "a network agrees with the model through long rehearsals that change many capacities" {
  set_time_limit(120s)
  priorities = [1, 2, 3, 4, 5, 6, 7, top_priority]
  capacity_changes = List
    .filled_by(
      24,
      seed => rehearse(u32(seed), [0, 1, 2], priorities, 300, changes_capacities: true),
    )
    .flat_map(rig => rig.capacity_changes)

  // They have to have reached what they're here for.
  granted = capacity_changes.filter_map(changes => changes)
  expect capacity_changes.size - granted.size >= 50
  expect granted.count(changes => changes.put_on_hold.size > 1) >= 10
  expect granted.count(changes => changes.restored.size > 1) >= 10
}

fn rehearse(
  seed: u32,
  groups: [Int],
  priorities: [Int],
  length: Int,
  changes_capacities: Bool = false,
) -> Rig {
  var rng = random.new(seed), rig = Rig(groups)
  for _ in 0..rng.below(6) { rig.plug_in(edit rng, is_device: false) }
  for _ in 0..2 + rng.below(4) { rig.plug_in(edit rng, is_device: true) }

  for _ in 0..length {
    if rng.below(20) == 0 {
      is_device = rng.below(2) == 0
      rig.plug_in(edit rng, is_device)
    }

    rig.ask_both(random_request(edit rng, rig.devices.keys(), rig.groups, priorities))
    rig.expect_agreement()
    if rng.below(4) == 0 and random_repeat(edit rng, rig.model) is some(repeat) {
      rig.ask_both(repeat)
      rig.expect_agreement()
    }

    if changes_capacities and rng.below(2) == 0 {
      rig.ask_both(random_capacity(edit rng, rig.links.keys()))
      rig.expect_agreement()
    }
  }

  rig
}

// The model is too slow for many seeds at this size. It judges every request, but the whole network
// is only compared with it after each hundred.
test "a network agrees with the model when its ports are all in use and its tables are large" {
  set_time_limit(120s)
  var rng = random.new(each(0..3))
  var rig = Rig([0, 1, 1 << 8, 1 << 16, 1 << 24, 1 << 31, 0xe000_0001, 0xffff_ffff])
  rig.fill_three_switches(edit rng)
  on_last_port = Member { device: rig.model.cables.size, group: 0xffff_ffff }
  for _ in 0..8 {
    for _ in 0..100 {
      rig.ask_both(random_request(edit rng, rig.devices.keys(), rig.groups, [top_priority]))
    }

    // A random request may have undone this.
    rig.ask_both(:subscribe(on_last_port, :everyone, top_priority))
    rig.expect_agreement()
  }

  // The rehearsal has to have reached what it's here for.
  var feeds = rig.model.rates.keys(), listeners = rig.model.wishes.keys()
  expect rig.refusal_count >= 20
  for _, switch in rig.switches {
    masks = feeds.map(feed => rig.net.forward(switch, rig.feed(feed)))
    expect masks.count(mask => not mask.is_empty()) > 128
    expect masks.any(mask => mask.has(63))
  }

  rng.shuffle(edit listeners)
  for listener in listeners[..listeners.size / 2] { rig.ask_both(:leave(listener)) }
  rig.expect_agreement()

  rng.shuffle(edit feeds)
  for batch in feeds.chunks(100) {
    for feed in batch { rig.ask_both(:withdraw(feed)) }
    rig.expect_agreement()
  }
}

// Makes a chain in which each switch hangs from its parent's last port.
fn Rig.fill_three_switches(edit self, edit rng: Rng) {
  for depth in 0..3 {
    parent = @switches.key_at(depth)
    for _ in @model.neighbors(parent).size..63 {
      @add_node(parent, 100 + rng.below(400), is_device: true)
    }

    @add_node(parent, 400, is_device: depth == 2)
  }
}
