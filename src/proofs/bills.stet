// The lemmas behind the claims in bills.stet.

part of bills

// Whether each listed prefix has just one row, which is true.
spec fn are_block_rows(tally: Tally, rows: [BlockRow]) -> Bool {
  rows.all_distinct(row => row.prefix)
    and (every row in rows { row.is_true_of(tally) })
    and every prefix: Prefix {
      if tally.lists(prefix) { has_row(rows, prefix) }
    }
}

spec fn bills_to(rows: [BlockRow], name: Name) -> Bool {
  any row in rows { row.customer == name }
}

// Each record is on just the row of its longest match, so any choice of rows has just the records
// whose longest match was chosen.
proof fn rows_hold_their_records(tally: Tally, rows: [BlockRow], is_chosen: fn(Prefix) -> Bool) {
  require are_block_rows(tally, rows)

  claim rows.sum(row => if is_chosen(row.prefix) { row.bytes } else { 0 })
    == tally.records()
      .sum(record => if tally.owner(record.address) is some(owner) and is_chosen(owner) {
        record.bytes
      } else {
        0
      })

  prove every record in tally.records() {
    rows.sum(row => share_of(tally, row, record, is_chosen))
      == if tally.owner(record.address) is some(owner) and is_chosen(owner) {
        record.bytes
      } else {
        0
      }
  } by {
    on_one_row_at_most(tally, rows, record, is_chosen)
  }

  sum_by_rows_or_columns(
    rows,
    tally.records(),
    (row, record) => share_of(tally, row, record, is_chosen),
    row => if is_chosen(row.prefix) { row.bytes } else { 0 },
    record => if tally.owner(record.address) is some(owner) and is_chosen(owner) {
      record.bytes
    } else {
      0
    },
  )
}

spec fn share_of(
  tally: Tally,
  row: BlockRow,
  record: Record,
  is_chosen: fn(Prefix) -> Bool,
) -> Int {
  if is_chosen(row.prefix) and tally.owner(record.address) == row.prefix { record.bytes } else { 0 }
}

proof fn on_one_row_at_most(
  tally: Tally,
  rows: [BlockRow],
  record: Record,
  is_chosen: fn(Prefix) -> Bool,
) {
  require rows.all_distinct(row => row.prefix)

  claim rows.sum(row => share_of(tally, row, record, is_chosen))
    == if tally.owner(record.address) is some(owner) and is_chosen(owner) and has_row(rows, owner) {
      record.bytes
    } else {
      0
    }

  if rows.size > 0 {
    on_one_row_at_most(tally, rows[..rows.size - 1], record, is_chosen)
  }
}

proof fn rows_add_up(tally: Tally, rows: [BlockRow]) {
  require are_block_rows(tally, rows)

  claim rows.sum(row => row.bytes) + tally.bytes_owned_by(none) == tally.total()

  rows_hold_their_records(tally, rows, _ => true)
}

proof fn rows_charge_payers(tally: Tally, rows: [BlockRow], customer: Name?) {
  require are_block_rows(tally, rows)

  claim subtotal(rows, customer) == tally.bytes_charged_to(customer)

  rows_hold_their_records(tally, rows, prefix => tally.customer(prefix) == customer)
  prove every record in tally.records() {
    tally.is_charged_to(record.address, customer)
      == (tally.owner(record.address) is some(owner) and tally.customer(owner) == customer)
  } by {
    rollups.payer_has_longest_match(tally, record.address)
  }
}

proof fn customers_have_blocks(tally: Tally, rows: [BlockRow], name: Name) {
  require every row in rows { row.is_true_of(tally) }
  require every prefix: Prefix {
    if tally.lists(prefix) { has_row(rows, prefix) }
  }

  claim tally.has_customer(name) == bills_to(rows, name)

  prove every prefix: Prefix {
    if tally.named(prefix) == name { bills_to(rows, name) }
  } by {
    rollups.own_name_comes_first(tally, prefix)
  }
}

proof fn subtotal_fits(rows: [BlockRow], count: Int, customer: Name?) {
  require 0 <= count <= rows.size, every row in rows { row.bytes >= 0 }

  claim 0 <= subtotal(rows[..count], customer) <= rows.sum(row => row.bytes)
}

proof fn rows_carry_over(a: Tally, b: Tally, ours: [BlockRow], theirs: [BlockRow]) {
  require is_permutation(a.records(), b.records())
  require every prefix: Prefix { a.lists(prefix) == b.lists(prefix) }
  require every prefix: Prefix { a.named(prefix) == b.named(prefix) }
  require are_block_rows(a, ours), are_block_rows(b, theirs)

  claim every row in ours { theirs.has(row) }

  prove every row in ours { theirs.has(row) } by {
    rollups.same_names_same_customer(a, b, row.prefix)
    rollups.same_owned_bytes(a, b, row.prefix)
  }
}
