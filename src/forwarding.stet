// One node's forwarding table, from a packet's source and group to the ports that it leaves by.
//
// It's a hash table with linear probing. A slot holds its key beside its mask, so most lookups
// touch one cache line.
import ./ports { Port, PortMask }
import ./tree { Device }

// Any number that the devices agree on, such as an IPv4 multicast address.
pub type Group = distinct u32

// What one device sends to one group.
pub data Feed { source: Device, group: Group }

// What one device takes from one group.
pub data Subscription { listener: Device, group: Group }

// A slot with no ports is vacant, whatever its key.
type Slot { key: u64 = 0, ports: PortMask = PortMask {} }

// With three slots in four vacant, a search seldom needs a second step, which is a branch that the
// processor can't predict.
const min_slots_per_feed = 4

// This is well above the minimum, so that a feed that comes and goes can't keep resizing a table.
const max_slots_per_feed = 16

internal type Table { slots: List<Slot>, feed_count: Size = 0 } where slots.size.is_power_of_two()
  claim has_unique_keys(@slots) and is_searchable(@slots)
  claim @feed_count == entry_count(@slots) and @feed_count * min_slots_per_feed <= @slots.size
  // Its size goes by the feeds that it has now, however many it once had.
  claim @slots.size < (@feed_count + 1) * max_slots_per_feed

// What a table holds, wherever in its slots that may be.
internal spec fn Table.is_open(self, feed: Feed, port: Port) -> Bool {
  opaque

  holds(@slots, key_of(feed), port)
}

internal fn Table.new() -> Table {
  claim every feed: Feed {
    every port: Port { not result.is_open(feed, port) }
  }

  Table { slots: [Slot {}] }
}

// The mask is empty for a feed that the table doesn't have.
internal fn Table.ports(self, feed: Feed) -> PortMask {
  claim every port: Port { result.has(port) == @is_open(feed, port) }
  claim terminates

  @slots[find_slot(@slots, key_of(feed))].ports
}

internal fn Table.open(edit self, feed: Feed, port: Port) {
  claim every other: Feed {
    every exit: Port {
      @is_open(other, exit) == ((old self).is_open(other, exit) or (other == feed and exit == port))
    }
  }

  key = key_of(feed)
  var at = find_slot(@slots, key)
  if @slots[at].is_vacant() {
    prove every exit: Port { not holds(@slots, key, exit) }
    @feed_count += 1
    while @feed_count * min_slots_per_feed > @slots.size {
      decreases @feed_count * min_slots_per_feed - @slots.size
      invariant entry_count(@slots) == old @feed_count and @slots[at].is_vacant()
      invariant holds_the_same(@slots, old @slots) and is_slot_for(@slots, key, at)

      @slots = resized(@slots, 2 * @slots.size)
      at = find_slot(@slots, key)
      prove @slots[at].is_vacant() or holds(@slots, key, @slots[at].ports.bits.trailing_zeros())
    }
  }

  @slots[at] = Slot { key, ports: @slots[at].ports.including(port) }
}

internal fn Table.close(edit self, feed: Feed, port: Port) {
  claim every other: Feed {
    every exit: Port {
      @is_open(other, exit) == ((old self).is_open(other, exit) and (other != feed or exit != port))
    }
  }

  at = find_slot(@slots, key_of(feed))
  if @slots[at].is_vacant() { return }

  @slots[at].ports = @slots[at].ports.excluding(port)
  if @slots[at].is_vacant() {
    @feed_count -= 1
    close_gap(edit @slots, at)
    if @slots.size >= (@feed_count + 1) * max_slots_per_feed {
      @slots = resized(@slots, @slots.size / 2)
    }
  }
}

fn Slot.is_vacant(self) -> Bool { @ports.is_empty() }

fn key_of(feed: Feed) -> u64 { (u64(u32(feed.group)) << 32) | u32(feed.source.node) }

// Groups and devices are numbered in runs. Folding the product's two halves together lets every bit
// of both reach the low bits, and the second round breaks up the pattern that the first leaves.
fn hash(key: u64) -> u64 {
  fold(fold(key, 0x9e37_79b9_7f4a_7c15), 0xbf58_476d_1ce4_e5b9)
}

fn fold(a: u64, b: u64) -> u64 { (a *% b) ^ a.mul_high(b) }

// Where the search for a key starts.
fn home_slot(size: Size, key: u64) -> Size {
  require size > 0

  Int(hash(key) & u64(size - 1))
}

fn next_slot(size: Size, at: Size) -> Size {
  require at < size
  claim result < size
  claim if size.is_power_of_two() {
    result == if at + 1 == size { 0 } else { at + 1 }
  }

  (at + 1) & (size - 1)
}

// How many steps a search takes from one slot to another.
fn distance(size: Size, from: Size, to: Size) -> Int {
  proved require size.is_power_of_two() and from < size and to < size
  claim result == if from <= to { to - from } else { size + to - from }

  (size + to - from) & (size - 1)
}

// The slot that has the key, or else the vacant one where it belongs.
fn find_slot(slots: [Slot], key: u64) -> Size {
  require slots.size > 0
  proved require slots.size.is_power_of_two() and is_searchable(slots)
  proved require entry_count(slots) < slots.size
  claim terminates
  claim result < slots.size
  claim is_slot_for(slots, key, result)

  spec vacancy = slots.find_where(slot => slot.is_vacant()) else 0
  prove slots[vacancy].is_vacant()
  var at = home_slot(slots.size, key)
  while (slots[at].key != key) & (not slots[at].is_vacant()) {
    decreases if at <= vacancy { vacancy - at } else { slots.size + vacancy - at }
    invariant 0 <= at < slots.size
    invariant every passed in 0..slots.size {
      if is_between(home_slot(slots.size, key), passed, at) {
        not slots[passed].is_vacant() and slots[passed].key != key
      }
    }

    at = next_slot(slots.size, at)
  }

  at
}

fn resized(slots: [Slot], size: Size) -> List<Slot> {
  proved require size.is_power_of_two() and has_unique_keys(slots) and entry_count(slots) < size
  claim result.size == size and has_unique_keys(result) and is_searchable(result)
  claim holds_the_same(result, slots) and entry_count(result) == entry_count(slots)

  var fresh = List.filled(size, Slot {})
  for done, slot in slots {
    // Each entry goes in the first vacant slot from its home, so a search will find it.
    invariant has_unique_keys(fresh) and is_searchable(fresh)
    invariant holds_the_same(fresh, slots[..done])
    invariant every moved in fresh {
      moved.is_vacant() or every later in done..slots.size {
        slots[later].is_vacant() or slots[later].key != moved.key
      }
    }

    invariant entry_count(fresh) == entry_count(slots[..done])

    if not slot.is_vacant() { fresh[find_slot(fresh, slot.key)] = slot }
  }

  fresh
}

// A search stops at a vacant slot, so this moves back the entries that a new gap would hide.
fn close_gap(edit slots: [Slot], vacated: Size) {
  proved require slots.size.is_power_of_two() and has_unique_keys(slots)
  proved require is_searchable_across(slots, vacated) and entry_count(slots) + 1 < slots.size
  claim has_unique_keys(slots) and is_searchable(slots) and holds_the_same(slots, old slots)
  claim entry_count(slots) == entry_count(old slots)

  // The gap moves, but the loop stops at this other vacant slot at the latest.
  spec filled = slots.with_item_at(vacated, Slot { ports: PortMask { bits: 1 } })
  spec vacancy = filled.find_where(slot => slot.is_vacant()) else 0
  prove entry_count(filled) < filled.size
  prove filled[vacancy].is_vacant()
  var gap = vacated, at = next_slot(slots.size, vacated)
  while not slots[at].is_vacant() {
    decreases if at <= vacancy { vacancy - at } else { slots.size + vacancy - at }
    invariant vacancy != gap and slots[vacancy].is_vacant()
    invariant 0 <= at < slots.size and is_searchable_across(slots, gap)
    invariant has_unique_keys(slots) and holds_the_same(slots, old slots)
    invariant entry_count(slots) == entry_count(old slots)

    // The gap hides none of the entries that have been passed over.
    invariant every kept in 0..slots.size {
      if kept != gap and (at == gap or is_between(gap, kept, at)) {
        not is_between(home_slot(slots.size, slots[kept].key), gap, kept)
      }
    }

    if distance(slots.size, home_slot(slots.size, slots[at].key), at)
        >= distance(slots.size, gap, at) {
      slots.swap(gap, at)
      gap = at
    }

    at = next_slot(slots.size, at)
  }
}

spec fn holds(slots: [Slot], key: u64, port: Port) -> Bool {
  any slot in slots { slot.key == key and slot.ports.has(port) }
}

spec fn holds_the_same(slots: [Slot], others: [Slot]) -> Bool {
  every key: u64 {
    every port: Port { holds(slots, key, port) == holds(others, key, port) }
  }
}

spec fn entry_count(slots: [Slot]) -> Int { slots.count(slot => not slot.is_vacant()) }

spec fn has_unique_keys(slots: [Slot]) -> Bool {
  every i, a in slots {
    every j, b in slots { i == j or a.is_vacant() or b.is_vacant() or a.key != b.key }
  }
}

// Whether a search that starts at `from` passes `at` before it gets to `to`. It may wrap around.
spec fn is_between(from: Int, at: Int, to: Int) -> Bool {
  if from <= to { from <= at < to } else { from <= at or at < to }
}

// No vacant slot lies on the way to an entry from its home.
spec fn is_searchable(slots: [Slot]) -> Bool {
  every at, slot in slots {
    every passed, other in slots {
      slot.is_vacant()
        or not other.is_vacant()
        or not is_between(home_slot(slots.size, slot.key), passed, at)
    }
  }
}

// The same, apart from one vacant slot.
spec fn is_searchable_across(slots: [Slot], gap: Int) -> Bool {
  0 <= gap < slots.size and slots[gap].is_vacant() and every at, slot in slots {
    every passed, other in slots {
      passed == gap
        or slot.is_vacant()
        or not other.is_vacant()
        or not is_between(home_slot(slots.size, slot.key), passed, at)
    }
  }
}

// A search for the key gets to this slot and stops there, and it only finds it vacant if no slot
// has the key.
spec fn is_slot_for(slots: [Slot], key: u64, at: Int) -> Bool {
  0 <= at < slots.size
    and (every passed, other in slots {
      not other.is_vacant() or not is_between(home_slot(slots.size, key), passed, at)
    })
    and if slots[at].is_vacant() {
      every slot in slots { slot.is_vacant() or slot.key != key }
    } else {
      slots[at].key == key
    }
}
