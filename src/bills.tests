import ./helpers { list_of, named, prefix, record, unnamed }

// Birch has a block inside Acme's, and Acme has one inside that.
fn sample() -> Tally {
  var tally = Tally.new()
  tally.add_list(list_of([
    named("10.1.2.0/25", "acme"),
    named("10.1.2.0/24", "birch"),
    named("10.1.0.0/16", "acme"),
    unnamed("10.0.0.0/8"),
  ]))
  tally.add_record(record("10.1.2.1", 1))
  tally.add_record(record("10.1.2.200", 20))
  tally.add_record(record("10.1.9.9", 300))
  tally.add_record(record("10.9.9.9", 4000))
  tally.add_record(record("::1", 50_000))
  tally
}

test "a block inside another customer's is only charged to its own" {
  expect by_customer(sample()) == CustomerBill {
    rows: [
      CustomerRow { customer: "acme", bytes: 301 },
      CustomerRow { customer: "birch", bytes: 20 },
    ],
    unassigned: 4000,
    unmatched: 50_000,
  }

  expect by_block(sample()) == BlockBill {
    rows: [
      BlockRow { customer: "acme", prefix: prefix("10.1.0.0/16"), bytes: 300 },
      BlockRow { customer: "acme", prefix: prefix("10.1.2.0/25"), bytes: 1 },
      BlockRow { customer: "birch", prefix: prefix("10.1.2.0/24"), bytes: 20 },
      BlockRow { customer: none, prefix: prefix("10.0.0.0/8"), bytes: 4000 },
    ],
    unmatched: 50_000,
  }
}

test "a customer whose last prefix is withdrawn has no row" {
  var tally = sample()
  tally.withdraw(prefix("10.1.2.0/24"))
  expect by_customer(tally).rows == [CustomerRow { customer: "acme", bytes: 321 }]
}

test "with no prefixes, a bill has only the unmatched bytes" {
  var tally = Tally.new()
  tally.add_record(record("::", 7))
  expect by_block(tally) == BlockBill { rows: [], unmatched: 7 }
  expect by_customer(tally) == CustomerBill { rows: [], unassigned: 0, unmatched: 7 }
}

test "one customer may have the largest total" {
  var tally = Tally.new()
  tally.add_list(list_of([named("::/0", "acme"), named("0.0.0.0/0", "acme")]))
  tally.add_record(record("::", Int.max_value() - 1))
  tally.add_record(record("0.0.0.0", 1))
  expect by_customer(tally).rows == [CustomerRow { customer: "acme", bytes: Int.max_value() }]
}
