// How much each link can carry, and how much of that is reserved.
import ./tree { Link }

// Bits per second.
pub type Rate = Int where it > 0

pub type Load { pub readonly capacity: Rate, pub readonly reserved: Int = 0 }
  claim @reserved <= @capacity

// How much more each link should carry, or less if it's negative. Several Rates may not fit an Int.
internal type Demands = Map<Link, i128>

// A new capacity for both directions of a link's cable.
internal data Resize { link: Link, capacity: Rate }

// `needed` is all that the link would have had to carry.
internal data Overload { link: Link, needed: i128 }

internal type Ledger { loads: List<Load> }

internal fn Ledger.new() -> Ledger { Ledger { loads: [] } }

// Adds the two links of the cable that the tree has just gained.
internal fn Ledger.add_cable(edit self, capacity: Rate) {
  claim @has_gained_a_cable(old self, capacity)

  @loads.grow_by(2, Load { capacity })
}

internal fn Ledger.load(self, link: Link) -> Load {
  claim result.capacity == @capacity(link) and result.reserved == @reserved(link)

  @loads[link.index]
}

internal fn Ledger.resized_capacity(self, link: Link, resize: Resize?) -> Rate {
  claim result == @capacity_after(link, resize)

  if resize is some(cable) and (link == cable.link or link == cable.link.reversed()) {
    cable.capacity
  } else {
    @load(link).capacity
  }
}

// Meets all of the demands or none of them, and fails as `check` does. A link that's resized has to
// have a demand, even if that's 0.
internal fn Ledger.adjust(edit self, demands: Demands, resize: Resize? = none) fails Overload {
  proved require has_resized_links(demands, resize)
  claim fails == any link, extra in demands { (old self).is_overloaded_by(link, extra, resize) }
  claim if fails { identical(self, old self) }

  claim if fails Overload { link, .. } {
    demands.get(link) is some(extra) and @is_overloaded_by(link, extra, resize)
  }

  claim if fails Overload { link, needed } {
    needed == @reserved(link) + (demands.get(link) else 0)
      and is_fuller_direction(link, needed, @needed(link.reversed(), demands), resize)
  }

  claim @link_count() == (old self).link_count()

  claim if succeeds {
    every link, _ in demands { link.index < @link_count() }
  }

  claim if succeeds {
    every link: Link {
      @has_grown_by(old self, link, demands.get(link) else 0, resize)
    }
  }

  @check(demands, resize)
  for link, extra in demands {
    capacity = @resized_capacity(link, resize)
    edit load = @loads[link.index]
    load = Load { capacity, reserved: Int(load.reserved + extra) }
  }
}

// Fails with the first of the demands that doesn't fit, or with a resized cable's fuller direction.
internal fn Ledger.check(self, demands: Demands, resize: Resize?) fails Overload {
  proved require has_resized_links(demands, resize)
  claim fails == any link, extra in demands { @is_overloaded_by(link, extra, resize) }
  claim if succeeds {
    every link, _ in demands { link.index < @link_count() }
  }

  claim if fails Overload { link, needed } {
    demands.get(link) is some(extra)
      and @is_overloaded_by(link, extra, resize)
      and needed == @reserved(link) + extra
      and is_fuller_direction(link, needed, @needed(link.reversed(), demands), resize)
  }

  claim if fails Overload { link, .. } and resize is none {
    demands.position(link) is some(at)
      and every earlier in demands.keys()[..at] { @needed(earlier, demands) <= @capacity(earlier) }
  }

  if resize is some(Resize { link, capacity }) {
    ahead = @load(link).reserved + demands[link]
    back = @load(link.reversed()).reserved + demands[link.reversed()]
    if back > max(ahead, capacity) { fail Overload { link: link.reversed(), needed: back } }
    if ahead > capacity { fail Overload { link, needed: ahead } }
  }

  for link, extra in demands {
    if @overload(link, extra, resize) is some(overload) { fail overload }
  }
}

// What a link would have to carry with this much more, or none if that fits.
internal fn Ledger.overload(self, link: Link, extra: i128, resize: Resize?) -> Overload? {
  claim (result is none) == (@reserved(link) + extra <= @capacity_after(link, resize))
  claim if result is some(overload) {
    overload.link == link and overload.needed == @reserved(link) + extra
  }

  needed = @load(link).reserved + extra
  if needed > @resized_capacity(link, resize) { Overload { link, needed } } else { none }
}

spec fn Ledger.is_overloaded_by(self, link: Link, extra: i128, resize: Resize?) -> Bool {
  @loads.get(link.index) is some(load) and extra > @capacity_after(link, resize) - load.reserved
}

spec fn Ledger.needed(self, link: Link, demands: Demands) -> Int {
  @reserved(link) + (demands.get(link) else 0)
}

// If the link is being resized, it needs more than the way back, or as much and is the one named.
internal spec fn is_fuller_direction(link: Link, needed: Int, back: Int, resize: Resize?) -> Bool {
  cable = resize else return true
  if link == cable.link { needed >= back } else { link != cable.link.reversed() or needed > back }
}

internal spec fn has_resized_links(demands: Demands, resize: Resize?) -> Bool {
  if resize is some(cable) {
    demands.has(cable.link) and demands.has(cable.link.reversed())
  } else {
    true
  }
}

// Writes a rate in the largest unit that it reaches. It isn't rounded, since a cable that's over by
// one bit would then seem to have room.
internal fn rate_text(bits: i128) -> Text {
  for (prefix, digits) in [("G", 9), ("M", 6), ("k", 3)] {
    unit = 10.pow(digits)
    if bits >= unit {
      number = "{bits / unit}.{Int(bits % unit).zero_pad(digits)}"
      return "{number.without_trailing_zeros()} {prefix}bit/s"
    }
  }

  "{bits} bit/s"
}

spec fn Ledger.has_grown_by(
  self,
  before: Ledger,
  link: Link,
  extra: i128,
  resize: Resize?,
) -> Bool {
  earlier = before.loads.get(link.index) else return true
  @loads.get(link.index) is some(now)
    and now.capacity == before.capacity_after(link, resize)
    and now.reserved == earlier.reserved + extra
}

internal spec fn Ledger.link_count(self) -> Int { @loads.size }

internal spec fn Ledger.capacity(self, link: Link) -> Int {
  if @loads.get(link.index) is some(load) { load.capacity } else { 0 }
}

internal spec fn Ledger.capacity_after(self, link: Link, resize: Resize?) -> Int {
  if resize is some(cable) and (link == cable.link or link == cable.link.reversed()) {
    cable.capacity
  } else {
    @capacity(link)
  }
}

internal spec fn Ledger.is_symmetric(self) -> Bool {
  opaque

  every link: Link { @capacity(link) == @capacity(link.reversed()) }
}

internal spec fn Ledger.reserved(self, link: Link) -> Int {
  @loads.get(link.index)?.reserved else 0
}

internal spec fn Ledger.has_gained_a_cable(self, before: Ledger, capacity: Rate) -> Bool {
  @link_count() == before.link_count() + 2 and every link: Link {
    is_new = before.link_count() <= link.index < @link_count()
    @reserved(link) == before.reserved(link)
      and @capacity(link) == if is_new { capacity } else { before.capacity(link) }
  }
}
