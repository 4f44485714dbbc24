// One node's forwarding table, from a packet's source and group to the ports that it leaves by.
//
// It's a hash table with linear probing. A slot holds its key beside its mask, so most lookups
// touch one cache line.
import ./ports { Port, PortMask }
import ./tree { Device }

// Any number that the devices agree on, such as an IPv4 multicast address.
pub type Group = distinct u32

// What one device sends to one group.
pub data Feed { source: Device, group: Group }

// A slot with no ports is vacant, whatever its key.
type Slot { key: u64 = 0, ports: PortMask = PortMask {} }

// With three slots in four vacant, a search seldom needs a second step, which is a branch that the
// processor can't predict.
const min_slots_per_feed = 4

internal type Table { slots: List<Slot>, feed_count: Size = 0 } where slots.size.is_power_of_two()

internal fn Table.new() -> Table { Table { slots: [Slot {}] } }

// The mask is empty for a feed that the table doesn't have.
internal fn Table.ports(self, feed: Feed) -> PortMask {
  @slots[find_slot(@slots, key_of(feed))].ports
}

internal fn Table.open(edit self, feed: Feed, port: Port) {
  key = key_of(feed)
  var at = find_slot(@slots, key)
  if @slots[at].is_vacant() {
    @feed_count += 1
    while @feed_count * min_slots_per_feed > @slots.size {
      @slots = doubled(@slots)
      at = find_slot(@slots, key)
    }
  }

  @slots[at] = Slot { key, ports: @slots[at].ports.including(port) }
}

internal fn Table.close(edit self, feed: Feed, port: Port) {
  at = find_slot(@slots, key_of(feed))
  if @slots[at].is_vacant() { return }

  @slots[at].ports = @slots[at].ports.excluding(port)
  if @slots[at].is_vacant() {
    @feed_count -= 1
    close_gap(edit @slots, at)
  }
}

fn Slot.is_vacant(self) -> Bool { @ports.is_empty() }

fn key_of(feed: Feed) -> u64 { (u64(u32(feed.group)) << 32) | u32(feed.source.node) }

// Groups and devices are numbered in runs. Folding the product's two halves together lets every bit
// of both reach the low bits, and the second round breaks up the pattern that the first leaves.
fn hash(key: u64) -> u64 {
  fold(fold(key, 0x9e37_79b9_7f4a_7c15), 0xbf58_476d_1ce4_e5b9)
}

fn fold(a: u64, b: u64) -> u64 { (a *% b) ^ a.mul_high(b) }

// Where the search for a key starts.
fn home_slot(slots: [Slot], key: u64) -> Size {
  require slots.size > 0

  Int(hash(key) & u64(slots.size - 1))
}

// The slot that has the key, or else the vacant one where it belongs.
fn find_slot(slots: [Slot], key: u64) -> Size {
  require slots.size > 0
  claim result < slots.size

  var at = home_slot(slots, key)
  while (slots[at].key != key) & (not slots[at].is_vacant()) { at = (at + 1) & (slots.size - 1) }
  at
}

fn doubled(slots: [Slot]) -> List<Slot> {
  var larger = List.filled(2 * slots.size, Slot {})
  for slot in slots {
    if not slot.is_vacant() { larger[find_slot(larger, slot.key)] = slot }
  }

  larger
}

// A search stops at a vacant slot, so this moves back the entries that a new gap would hide.
fn close_gap(edit slots: [Slot], vacated: Size) {
  wrap = slots.size - 1
  var gap = vacated, at = (vacated + 1) & wrap
  while not slots[at].is_vacant() {
    steps_from_home = (at - home_slot(slots, slots[at].key)) & wrap
    steps_from_gap = (at - gap) & wrap
    if steps_from_home >= steps_from_gap {
      slots.swap(gap, at)
      gap = at
    }

    at = (at + 1) & wrap
  }
}
