// The lemmas behind the claims in rollups.stet and its other parts.

part of rollups

// All that `Tally.children` claims of its result.
spec fn are_children(tally: Tally, parent: Prefix?, children: [Subtotal]) -> Bool {
  are_sorted_and_disjoint(children)
    and (every child in children {
      tally.lists(child.prefix)
        and is_inside(child.prefix, parent)
        and child.bytes == record_bytes_in(tally.records(), child.prefix)
    })
    and every prefix: Prefix {
      if tally.lists(prefix) and is_inside(prefix, parent) {
        any child in children { child.prefix.covers(prefix) }
      }
    }
}

// The bytes that a prefix's children leave over are just those whose longest match it is.
proof fn children_leave_owned(tally: Tally, parent: Prefix?, children: [Subtotal]) {
  require if parent is some(prefix) { tally.lists(prefix) }
  require are_children(tally, parent, children)

  claim tally.bytes_owned_by(parent) + children.sum(child => child.bytes)
    == tally.records().sum(record => bytes_if_in(record, parent))

  children_hold_their_records(tally, parent, children)
  prove every record in tally.records() {
    bytes_if_in_any(record, children)
        + (if tally.owner(record.address) == parent { record.bytes } else { 0 })
      == bytes_if_in(record, parent)
  } by {
    if tally.owner(record.address) is some(owner) and parent is some(outer) {
      prefixes.compare(owner, outer)
    }
  }
}

// Children don't overlap, so their rollups add up to the records that are in any of them.
proof fn children_hold_their_records(tally: Tally, parent: Prefix?, children: [Subtotal]) {
  require are_children(tally, parent, children)

  spec records = tally.records()
  claim children.sum(child => child.bytes)
    == records.sum(record => bytes_if_in_any(record, children))

  prove every record in records {
    children.sum(child => bytes_if_in(record, child.prefix)) == bytes_if_in_any(record, children)
  } by {
    in_one_at_most(children, record)
  }

  sum_by_rows_or_columns(
    children,
    records,
    (child, record) => bytes_if_in(record, child.prefix),
    child => child.bytes,
    record => bytes_if_in_any(record, children),
  )
}

spec fn bytes_if_in_any(record: Record, children: [Subtotal]) -> Int {
  if any child in children { child.prefix.contains(record.address) } { record.bytes } else { 0 }
}

spec fn bytes_if_in(record: Record, prefix: Prefix?) -> Int {
  if prefix is some(outer) and not outer.contains(record.address) { 0 } else { record.bytes }
}

proof fn in_one_at_most(children: [Subtotal], record: Record) {
  require are_sorted_and_disjoint(children)

  claim children.sum(child => bytes_if_in(record, child.prefix))
    == bytes_if_in_any(record, children)

  if children.size > 0 { in_one_at_most(children[..children.size - 1], record) }
}

spec fn bytes_if_owned(tally: Tally, record: Record, prefix: Prefix) -> Int {
  if tally.owner(record.address) == prefix { record.bytes } else { 0 }
}

proof fn charged_per_mention(tally: Tally, billed: [Prefix], record: Record) {
  spec mentions = if tally.owner(record.address) is some(owner) {
    billed.count_of(owner)
  } else {
    0
  }

  claim billed.sum(prefix => bytes_if_owned(tally, record, prefix)) == mentions * record.bytes
}

spec fn is_withdrawal(before: Tally, after: Tally, gone: Prefix) -> Bool {
  before.lists(gone) and after.records() == before.records() and every prefix: Prefix {
    after.lists(prefix) == (before.lists(prefix) and prefix != gone)
  }
}

proof fn bytes_move_up(before: Tally, after: Tally, gone: Prefix, other: Prefix?) {
  require is_withdrawal(before, after, gone), other != gone

  spec is_heir = after.is_nearest_ancestor(other, gone)
  claim after.bytes_owned_by(other)
    == before.bytes_owned_by(other) + if is_heir { before.bytes_owned_by(gone) } else { 0 }

  prove every record in before.records() {
    (after.owner(record.address) == other)
      == (before.owner(record.address) == other
        or (is_heir and before.owner(record.address) == gone))
  } by {
    address_moves_up(before, after, gone, other, record.address)
  }
}

proof fn address_moves_up(
  before: Tally,
  after: Tally,
  gone: Prefix,
  other: Prefix?,
  address: Address,
) {
  require is_withdrawal(before, after, gone)

  claim if before.owner(address) == gone {
    (after.owner(address) == other) == after.is_nearest_ancestor(other, gone)
  } else {
    after.owner(address) == before.owner(address)
  }

  if after.owner(address) is some(heir) {
    prove before.lists(heir)
    if before.owner(address) is some(was) { prefixes.compare(heir, was) }
    if other is some(candidate) { prefixes.compare(heir, candidate) }
  }
}

internal proof fn same_owned_bytes(a: Tally, b: Tally, owner: Prefix?) {
  require is_permutation(a.records(), b.records())
  require every other: Prefix { a.lists(other) == b.lists(other) }

  claim a.bytes_owned_by(owner) == b.bytes_owned_by(owner)

  prove every address: Address { a.owner(address) == b.owner(address) } by {
    same_owner(a, b, address)
  }
}

proof fn same_owner(a: Tally, b: Tally, address: Address) {
  require every other: Prefix { a.lists(other) == b.lists(other) }

  claim a.owner(address) == b.owner(address)

  if a.owner(address) is some(in_a) and b.owner(address) is some(in_b) {
    prefixes.compare(in_a, in_b)
  }
}

proof fn same_unmatched_total(a: Tally, b: Tally, entry: Record) {
  require is_permutation(a.records(), b.records())
  require every other: Prefix { a.lists(other) == b.lists(other) }

  claim a.is_unmatched_total(entry) == b.is_unmatched_total(entry)

  same_owner(a, b, entry.address)
}

proof fn children_carry_over(
  a: Tally,
  b: Tally,
  parent: Prefix?,
  ours: [Subtotal],
  theirs: [Subtotal],
) {
  require is_permutation(a.records(), b.records())
  require every other: Prefix { a.lists(other) == b.lists(other) }
  require are_children(a, parent, ours), are_children(b, parent, theirs)

  claim every child in ours { theirs.has(child) }

  prove every child in ours { theirs.has(child) } by {
    if theirs.first_where(other => other.prefix.covers(child.prefix)) is some(other) {
      prove a.lists(other.prefix)
      if ours.first_where(outer => outer.prefix.covers(other.prefix)) is some(outer) {
        prove outer == child
        prefixes.compare(child.prefix, other.prefix)
      }
    }
  }
}

// Two rankings are the same if neither has an item that the other should have kept.
proof fn rankings_agree<T: Exact>(a: [T], b: [T], limit: Int, outranks: fn(T, T) -> Bool) {
  require a.size <= limit, a.strictly_sorted(outranks)
  require b.size <= limit, b.strictly_sorted(outranks)
  require every x in a { is_kept_or_beaten(b, limit, x, outranks) }
  require every y in b { is_kept_or_beaten(a, limit, y, outranks) }
  require every x in a {
    every y in b { not (outranks(x, y) and outranks(y, x)) }
  }

  claim identical(a, b)

  if a.size > 0 and b.size > 0 { rankings_agree(a[1..], b[1..], limit - 1, outranks) }
}

proof fn unmatched_totals_add_up(tally: Tally, entries: [Record]) {
  require entries.all_distinct(entry => entry.address)
  require every entry in entries { tally.is_unmatched_total(entry) }

  spec records = tally.records()
  spec shown = entries.sum(entry => entry.bytes)
  spec is_complete = every record in records {
    if tally.owner(record.address) is none { has_address(entries, record.address) }
  }

  claim shown <= tally.bytes_owned_by(none)
  claim if is_complete { shown == tally.bytes_owned_by(none) }

  sum_by_rows_or_columns(
    entries,
    records,
    (entry, record) => bytes_if_at(record, entry.address),
    entry => entry.bytes,
    record => entries.sum(entry => bytes_if_at(record, entry.address)),
  )
  prove every record in records {
    entries.sum(entry => bytes_if_at(record, entry.address))
      == if has_address(entries, record.address) { record.bytes } else { 0 }
  } by {
    at_one_at_most(entries, record)
  }
}

spec fn bytes_if_at(record: Record, address: Address) -> Int {
  if record.address == address { record.bytes } else { 0 }
}

proof fn at_one_at_most(entries: [Record], record: Record) {
  require entries.all_distinct(entry => entry.address)

  claim entries.sum(entry => bytes_if_at(record, entry.address))
    == if has_address(entries, record.address) { record.bytes } else { 0 }

  if entries.size > 0 { at_one_at_most(entries[..entries.size - 1], record) }
}

// If a sum of rollups fits in an Int, so does each step on the way to it.
proof fn running_sums_fit(subtotals: [Subtotal]) {
  require every subtotal in subtotals { subtotal.bytes >= 0 }

  claim every n in 0..=subtotals.size {
    0 <= subtotals[..n].sum(subtotal => subtotal.bytes) <= subtotals.sum(subtotal => subtotal.bytes)
  }
}
