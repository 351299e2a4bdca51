// The rules that tie a Tally's answers together, for every list of prefixes and of records.

part of rollups

// A prefix's rollup is its direct bytes plus its immediate children's rollups.
pub proof fn parent_is_sum_of_parts(tally: Tally, parent: Prefix) {
  require tally.lists(parent)

  claim tally.direct(parent) is some(direct)
    and tally.rollup(parent) == direct + tally.children(parent).sum(child => child.bytes)
}

// No prefix exceeds one that it's inside, however far up that is, and none exceeds the total.
pub proof fn child_never_exceeds_parent(tally: Tally, parent: Prefix, child: Prefix) {
  require parent.covers(child)

  claim 0 <= tally.rollup(child) <= tally.rollup(parent) <= tally.total()
}

// Nor do all the children of a prefix together, even if it isn't listed.
pub proof fn children_never_exceed_parent(tally: Tally, parent: Prefix) {
  claim 0 <= tally.children(parent).sum(child => child.bytes) <= tally.rollup(parent)

  children_hold_their_records(tally, parent, tally.children(parent))
}

// The top-level rollups and the unmatched bucket add up to the input.
pub proof fn no_byte_is_lost(tally: Tally) {
  claim tally.children(none).sum(child => child.bytes) + tally.unmatched()
    == tally.records().sum(record => record.bytes)
}

// Billing any distinct prefixes for their direct bytes never charges for more than was matched, and
// billing all of them charges for exactly that.
pub proof fn no_byte_is_billed_twice(tally: Tally, billed: [Prefix]) {
  require every prefix in billed { billed.count_of(prefix) == 1 }

  spec charged = billed.sum(prefix => tally.bytes_owned_by(prefix))
  spec is_complete = every prefix: Prefix {
    if tally.lists(prefix) { billed.has(prefix) }
  }

  claim charged + tally.unmatched() <= tally.total()
  claim if is_complete { charged + tally.unmatched() == tally.total() }

  sum_by_rows_or_columns(
    billed,
    tally.records(),
    (prefix, record) => bytes_if_owned(tally, record, prefix),
    prefix => tally.bytes_owned_by(prefix),
    record => billed.sum(prefix => bytes_if_owned(tally, record, prefix)),
  )
  prove every record in tally.records() {
    billed.sum(prefix => bytes_if_owned(tally, record, prefix))
      == if tally.owner(record.address) is some(owner) and billed.has(owner) {
        record.bytes
      } else {
        0
      }
  } by {
    charged_per_mention(tally, billed, record)
  }
}

// The answers depend only on which records and prefixes there are. Their order doesn't matter, and
// nor does anything that was added and withdrawn on the way.
pub proof fn same_input_same_answers(a: Tally, b: Tally, prefix: Prefix) {
  require is_permutation(a.records(), b.records())
  require every other: Prefix { a.lists(other) == b.lists(other) }

  claim a.total() == b.total() and a.rollup(prefix) == b.rollup(prefix)
  claim a.direct(prefix) == b.direct(prefix) and a.unmatched() == b.unmatched()

  // Each address has the same owner in both, whether that's a prefix or the unmatched bucket.
  same_owned_bytes(a, b, prefix)
  same_owned_bytes(a, b, none)
}

// The same goes for the children of any prefix, and for their ranking, down to the order of ties.
pub proof fn same_input_same_children(a: Tally, b: Tally, parent: Prefix?, limit: Size) {
  require is_permutation(a.records(), b.records())
  require every other: Prefix { a.lists(other) == b.lists(other) }

  claim a.children(parent) == b.children(parent)
  claim a.heaviest_children(parent, limit) == b.heaviest_children(parent, limit)

  // Each has all of the other's children, and both keep them in order of address.
  children_carry_over(a, b, parent, a.children(parent), b.children(parent))
  children_carry_over(b, a, parent, b.children(parent), a.children(parent))
  same_members_sorted(
    a.children(parent),
    b.children(parent),
    (x, y) => x.prefix.ends_before(y.prefix),
  )
}

// And for where each address's bytes go, and the list of the addresses that go nowhere.
pub proof fn same_input_same_addresses(a: Tally, b: Tally, address: Address, limit: Size) {
  require is_permutation(a.records(), b.records())
  require every other: Prefix { a.lists(other) == b.lists(other) }

  claim a.longest_match(address) == b.longest_match(address)
  claim a.heaviest_unmatched(limit) == b.heaviest_unmatched(limit)

  prove every entry: Record { a.is_unmatched_total(entry) == b.is_unmatched_total(entry) } by {
    same_unmatched_total(a, b, entry)
  }

  rankings_agree(a.heaviest_unmatched(limit), b.heaviest_unmatched(limit), limit, address_outranks)
}

// An address's bytes are charged to the customer that its longest match belongs to.
pub proof fn payer_has_longest_match(tally: Tally, address: Address) {
  claim tally.payer(address)
    == if tally.owner(address) is some(owner) { tally.customer(owner) } else { none }

  if tally.longest_named(address) is some(named) and tally.owner(address) is some(owner) {
    prove tally.lists(named) and named.covers(owner)
    if tally.nearest_named(owner) is some(nearest) { prefixes.compare(named, nearest) }
  }
}

// A prefix that has a name of its own belongs to that customer.
pub proof fn own_name_comes_first(tally: Tally, prefix: Prefix) {
  require tally.named(prefix) is not none

  claim tally.lists(prefix) and tally.customer(prefix) == tally.named(prefix)

  if tally.nearest_named(prefix) is some(nearest) { prefixes.compare(nearest, prefix) }
}

// Whose a prefix is depends only on the names.
pub proof fn same_names_same_customer(a: Tally, b: Tally, prefix: Prefix) {
  require every other: Prefix { a.named(other) == b.named(other) }

  claim a.customer(prefix) == b.customer(prefix)

  if a.nearest_named(prefix) is some(in_a) and b.nearest_named(prefix) is some(in_b) {
    prefixes.compare(in_a, in_b)
  }
}

// What a customer is charged depends only on the names and the records.
pub proof fn same_names_same_charge(a: Tally, b: Tally, name: Name) {
  require is_permutation(a.records(), b.records())
  require every other: Prefix { a.named(other) == b.named(other) }

  claim a.bytes_charged_to(name) == b.bytes_charged_to(name)

  prove every address: Address { a.payer(address) == b.payer(address) } by {
    if a.longest_named(address) is some(in_a) and b.longest_named(address) is some(in_b) {
      prefixes.compare(in_a, in_b)
    }
  }
}
