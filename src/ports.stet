// A switch's ports, and sets of them that fit in one word.

pub const port_count = 64

pub type Port = Int where 0 <= it < port_count

// Port n is in the set if bit n is 1. A `for` visits the ports from the lowest up.
pub data PortMask { bits: u64 = 0 }

pub fn PortMask.has(self, port: Port) -> Bool { ((@bits >> port) & 1) == 1 }

pub fn PortMask.is_empty(self) -> Bool {
  claim result == every port: Port { not @has(port) }

  @bits == 0
}

pub fn PortMask.including(self, port: Port) -> PortMask {
  claim every other: Port { result.has(other) == (@has(other) or other == port) }

  PortMask { bits: @bits | (u64(1) << port) }
}

pub fn PortMask.excluding(self, port: Port) -> PortMask {
  claim every other: Port { result.has(other) == (@has(other) and other != port) }

  PortMask { bits: @bits & ~(u64(1) << port) }
}

pub PortMask is Iterator {
  fn next(edit self) -> Port? {
    claim if result is some(port) {
      (old self).has(port) and self == (old self).excluding(port)
    } else {
      (old self).is_empty()
    }

    if @bits == 0 { return none }
    lowest = @bits.trailing_zeros()
    @bits &= @bits - 1
    lowest
  }
}
