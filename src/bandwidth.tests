const down = Link { index: 0 }
const up = Link { index: 1 }

fn one_cable(capacity: Rate) -> Ledger {
  var ledger = Ledger()
  ledger.add_cable(capacity)
  ledger
}

fn demands(going_down: i128, going_up: i128) -> Demands {
  Map.of_pairs([(down, going_down), (up, going_up)])
}

test "each direction of a cable can be filled to the last bit" {
  var ledger = one_cable(100)
  ledger.adjust(demands(100, 100))
  expect ledger.adjust(demands(1, 0)) fails Overload { needed: 101, .. }

  ledger.adjust(demands(-30, 0))
  expect ledger.load(down).reserved == 70 and ledger.load(up).reserved == 100
}

test "nothing is reserved if a later demand doesn't fit" {
  var ledger = one_cable(100)
  expect ledger.adjust(demands(60, 101)) fails Overload { link: Link { index: 1 }, needed: 101 }
  expect ledger == one_cable(100)
}

test "a rate is written exactly, in a readable unit" {
  expect rate_text(999) == "999 bit/s"
  expect rate_text(1000) == "1 kbit/s"
  expect rate_text(100_000_000) == "100 Mbit/s"
  expect rate_text(1_200_000_000) == "1.2 Gbit/s"
  expect rate_text(1_000_000_001) == "1.000000001 Gbit/s"
  expect rate_text(2 * i128(Int.max_value())) == "18446744073.709551614 Gbit/s"
}
