// Bills for direct bytes, so that a block inside another is only charged to one customer.

pub module

part proofs/bills

import ./customers { Name }
import ./prefixes { Address, Prefix }
import ./rollups { Tally }
import ./traffic { Record }

// A listed prefix's direct bytes, and the customer that it belongs to, or none if it's unassigned.
pub data BlockRow { customer: Name?, prefix: Prefix, bytes: Int }

pub data BlockBill { rows: List<BlockRow>, unmatched: Int }

pub data CustomerRow { customer: Name, bytes: Int }

pub data CustomerBill { rows: List<CustomerRow>, unassigned: Int, unmatched: Int }

// Has a row for each listed prefix. They go by customer, with the unassigned last, and then by
// address.
pub fn by_block(tally: Tally) -> BlockBill {
  claim never panics except ["deep recursion"]

  // Each listed prefix has one row, with its own customer and direct bytes.
  claim every row in result.rows { row.is_true_of(tally) }
  claim every prefix: Prefix {
    if tally.lists(prefix) { has_row(result.rows, prefix) }
  }

  claim result.rows.strictly_sorted(row_precedes)

  // A customer is charged for just the records whose longest named prefix is theirs.
  claim every customer: Name? {
    subtotal(result.rows, customer) == tally.bytes_charged_to(customer)
  } by {
    rows_charge_payers(tally, result.rows, customer)
  }

  // No byte is lost, or charged twice.
  claim result.unmatched == tally.bytes_owned_by(none)
  claim result.rows.sum(row => row.bytes) + result.unmatched == tally.total() by {
    rows_add_up(tally, result.rows)
  }

  var rows = tally.prefixes().map(prefix => block_row(tally, prefix))
  prove every prefix: Prefix {
    if tally.lists(prefix) { has_row(rows, prefix) }
  }

  rows.sort_with((a, b) => is_billed_before(a.customer, b.customer))
  prove rows.strictly_sorted(row_precedes)
  BlockBill { rows, unmatched: tally.unmatched() }
}

pub spec fn BlockRow.is_true_of(self, tally: Tally) -> Bool {
  tally.lists(@prefix)
    and @customer == tally.customer(@prefix)
    and @bytes == tally.bytes_owned_by(@prefix)
}

pub spec fn has_row(rows: [BlockRow], prefix: Prefix) -> Bool {
  any row in rows { row.prefix == prefix }
}

pub spec fn row_precedes(a: BlockRow, b: BlockRow) -> Bool {
  if a.customer == b.customer { return a.prefix.starts_before_or_surrounds(b.prefix) }
  a.customer is some(first) and if b.customer is some(second) { first < second } else { true }
}

pub spec fn subtotal(rows: [BlockRow], customer: Name?) -> Int {
  rows.sum(row => if row.customer == customer { row.bytes } else { 0 })
}

fn block_row(tally: Tally, prefix: Prefix) -> BlockRow {
  proved require tally.lists(prefix)
  claim result.prefix == prefix and result.is_true_of(tally)

  bytes = tally.direct(prefix) else never
  BlockRow { customer: tally.customer_of(prefix), prefix, bytes }
}

fn is_billed_before(a: Name?, b: Name?) -> Bool {
  first = a else return false
  second = b else return true
  first < second
}

// Has a row for each customer that has a listed prefix, in ASCII order.
pub fn by_customer(tally: Tally) -> CustomerBill {
  claim never panics except ["deep recursion"]

  // Each customer has one row, and is charged for just the records whose longest named prefix is
  // theirs.
  claim every row in result.rows {
    tally.has_customer(row.customer) and row.bytes == tally.bytes_charged_to(row.customer)
  }

  claim every customer: Name {
    if tally.has_customer(customer) {
      any row in result.rows { row.customer == customer }
    }
  }

  claim result.rows.strictly_sorted((a, b) => a.customer < b.customer)

  // No byte is lost, or charged twice.
  claim result.unassigned == tally.bytes_charged_to(none)
  claim result.unmatched == tally.bytes_owned_by(none)
  claim result.rows.sum(row => row.bytes) + result.unassigned + result.unmatched == tally.total()

  blocks = by_block(tally)
  prove every row in blocks.rows { row.bytes >= 0 }
  prove blocks.rows.sum(row => row.bytes) <= Int.max_value()
  prove every name: Name { tally.has_customer(name) == bills_to(blocks.rows, name) } by {
    customers_have_blocks(tally, blocks.rows, name)
  }

  var totals = Map<Name, Int>(), unassigned = 0
  for at, row in blocks.rows {
    spec done = blocks.rows[..at]

    invariant every name: Name { totals.has(name) == bills_to(done, name) }
    invariant every name: Name { (totals.get(name) else 0) == subtotal(done, name) }
    invariant unassigned == subtotal(done, none)
    invariant totals.values().sum() + unassigned == done.sum(each => each.bytes)
    invariant totals.keys().strictly_sorted((a, b) => a < b)

    proof subtotal_fits(blocks.rows, at + 1, row.customer)
    if row.customer is some(name) {
      totals.get_or_insert(name, 0) += row.bytes
    } else {
      unassigned += row.bytes
    }
  }

  // A Map keeps the order that the blocks came in.
  rows = totals.map((customer, bytes) => CustomerRow { customer, bytes })
  CustomerBill { rows, unassigned, unmatched: blocks.unmatched }
}

// Each row of the bill by customer is the sum of that customer's blocks.
pub proof fn both_bills_agree(tally: Tally) {
  spec summary = by_customer(tally)
  spec blocks = by_block(tally)
  claim every row in summary.rows { row.bytes == subtotal(blocks.rows, row.customer) }
  claim summary.unassigned == subtotal(blocks.rows, none) and summary.unmatched == blocks.unmatched
}

// The customers' rows depend only on the records and the names. So adding or withdrawing prefixes
// that have no name changes no customer's bytes.
pub proof fn unnamed_prefixes_change_no_charge(a: Tally, b: Tally) {
  require is_permutation(a.records(), b.records())
  require every prefix: Prefix { a.named(prefix) == b.named(prefix) }

  claim by_customer(a).rows == by_customer(b).rows

  prove every name: Name { a.bytes_charged_to(name) == b.bytes_charged_to(name) } by {
    rollups.same_names_same_charge(a, b, name)
  }

  prove every name: Name { a.has_customer(name) == b.has_customer(name) }

  same_members_sorted(by_customer(a).rows, by_customer(b).rows, (x, y) => x.customer < y.customer)
}

// The order of the records and the list doesn't matter, and nor does anything that was added and
// withdrawn on the way.
pub proof fn same_input_same_bills(a: Tally, b: Tally) {
  require is_permutation(a.records(), b.records())
  require every prefix: Prefix { a.lists(prefix) == b.lists(prefix) }
  require every prefix: Prefix { a.named(prefix) == b.named(prefix) }

  claim by_block(a) == by_block(b) and by_customer(a) == by_customer(b)

  rows_carry_over(a, b, by_block(a).rows, by_block(b).rows)

  // Each has all of the other's rows, and both keep them in the same order.
  rows_carry_over(b, a, by_block(b).rows, by_block(a).rows)
  same_members_sorted(by_block(a).rows, by_block(b).rows, row_precedes)
  unnamed_prefixes_change_no_charge(a, b)
}

pub fn BlockBill.csv(self) -> Text {
  claim result.bytes
    == "customer,prefix,bytes\n".bytes
      + @rows.flat_map(row => row.line())
      + "(unmatched),,{@unmatched}\n".bytes

  var text: Text = "customer,prefix,bytes\n"
  for row in @rows {
    text.add("{row.customer else "(unassigned)"},{row.prefix},{row.bytes}\n")
  }

  text.add("(unmatched),,{@unmatched}\n")
  text
}

spec fn BlockRow.line(self) -> [u8] {
  if @customer is some(name) {
    "{name},{@prefix},{@bytes}\n".bytes
  } else {
    "(unassigned),{@prefix},{@bytes}\n".bytes
  }
}

pub fn CustomerBill.csv(self) -> Text {
  claim result.bytes
    == "customer,bytes\n".bytes
      + @rows.flat_map(row => "{row.customer},{row.bytes}\n".bytes)
      + "(unassigned),{@unassigned}\n(unmatched),{@unmatched}\n".bytes

  var text: Text = "customer,bytes\n"
  for row in @rows { text.add("{row.customer},{row.bytes}\n") }
  text.add("(unassigned),{@unassigned}\n(unmatched),{@unmatched}\n")
  text
}
