test "a mask reaches the first and the last port" {
  mask = PortMask {}.including(63).including(0)
  expect mask.bits == 0x8000_0000_0000_0001
  expect mask.list() == [0, 63]
  expect not mask.excluding(0).is_empty()
  expect mask.excluding(0).excluding(63).is_empty()
}

test "a loop visits each port of a mask once, in order" (mask: PortMask) {
  var visited = List<Int>(), expected = List<Int>()
  for port in mask { visited.push(port) }
  for port in 0..port_count {
    if mask.has(port) { expected.push(port) }
  }

  expect visited == expected
}
