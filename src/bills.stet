// Bills for direct bytes, so that a block inside another is only charged to one customer.

pub module

import ./customers { Name }
import ./prefixes { Prefix }
import ./rollups { Tally }

// A listed prefix's direct bytes, and the customer that it belongs to, or none if it's unassigned.
pub data BlockRow { customer: Name?, prefix: Prefix, bytes: Int }

pub data BlockBill { rows: List<BlockRow>, unmatched: Int }

pub data CustomerRow { customer: Name, bytes: Int }

pub data CustomerBill { rows: List<CustomerRow>, unassigned: Int, unmatched: Int }

// Has a row for each listed prefix. They go by customer, with the unassigned last, and then by
// address.
pub fn by_block(tally: Tally) -> BlockBill {
  var rows = tally.prefixes().map(prefix => block_row(tally, prefix))
  rows.sort_with((a, b) => is_billed_before(a.customer, b.customer))
  BlockBill { rows, unmatched: tally.unmatched() }
}

fn block_row(tally: Tally, prefix: Prefix) -> BlockRow {
  proved require tally.lists(prefix)

  bytes = tally.direct(prefix) else never
  BlockRow { customer: tally.customer_of(prefix), prefix, bytes }
}

fn is_billed_before(a: Name?, b: Name?) -> Bool {
  first = a else return false
  second = b else return true
  first < second
}

// Has a row for each customer that has a listed prefix, in ASCII order.
pub fn by_customer(tally: Tally) -> CustomerBill {
  blocks = by_block(tally)
  var totals = Map<Name, Int>(), unassigned = 0
  for row in blocks.rows {
    if row.customer is some(name) {
      totals.get_or_insert(name, 0) += row.bytes
    } else {
      unassigned += row.bytes
    }
  }

  // A Map keeps the order that the blocks came in.
  rows = totals.map((customer, bytes) => CustomerRow { customer, bytes })
  CustomerBill { rows, unassigned, unmatched: blocks.unmatched }
}

pub fn BlockBill.csv(self) -> Text {
  var text: Text = "customer,prefix,bytes\n"
  for row in @rows {
    text.add("{row.customer else "(unassigned)"},{row.prefix},{row.bytes}\n")
  }

  text.add("(unmatched),,{@unmatched}\n")
  text
}

pub fn CustomerBill.csv(self) -> Text {
  var text: Text = "customer,bytes\n"
  for row in @rows { text.add("{row.customer},{row.bytes}\n") }
  text.add("(unassigned),{@unassigned}\n(unmatched),{@unmatched}\n")
  text
}
