// Rolls flow records up into a list of prefixes. Start with `Tally.new()`.

pub module

// Once a record has been accepted, no sum in this module or those that it imports can overflow.
must only panic explicitly

part laws, proofs/rollups

import ./customers { Name, PrefixList }
import ./prefixes { Address, Prefix }
import ./traffic { Record, Traffic, has_address, record_bytes_at, record_bytes_in }
import ./trie { Trie, are_in_order, are_sorted, is_inside }

// A listed prefix, and its rollup in `bytes`.
pub type Subtotal = trie.Subtotal

pub data NotListed { prefix: Prefix }

// A list of prefixes, and the records that have been counted. They may be added in any order.
pub type Tally { traffic: Traffic, listed: Trie, names: Map<Prefix, Name> }
  // Each listed prefix has the bytes of just the records that are in it.
  claim every prefix: Prefix {
    if @listed.stored(prefix) is some(bytes) { bytes == record_bytes_in(@traffic.records, prefix) }
  }
  // Only a listed prefix has a name.
  claim every prefix, _ in @names { @listed.stored(prefix) is not none }

// Every record that has been counted, for claims. The program only keeps each address's total.
pub spec fn Tally.records(self) -> [Record] { @traffic.records }

pub spec fn Tally.lists(self, prefix: Prefix) -> Bool { @listed.stored(prefix) is not none }

pub spec fn Tally.named(self, prefix: Prefix) -> Name? { @names.get(prefix) }

pub spec fn Tally.has_customer(self, name: Name) -> Bool {
  any prefix: Prefix { @named(prefix) == name }
}

pub fn Tally.new() -> Tally {
  claim result.records().is_empty() and every prefix: Prefix { not result.lists(prefix) }

  Tally { traffic: Traffic.new(), listed: Trie.new(), names: Map() }
}

// Lists some prefixes, which get their share of the records so far. Listing one twice does nothing.
// Each call visits every address that's been seen, so pass all that you have at once.
pub fn Tally.add_prefixes(edit self, added: [Prefix]) {
  claim never panics except ["deep recursion"]
  claim every prefix: Prefix {
    @lists(prefix) == ((old self).lists(prefix) or added.has(prefix))
  }

  claim @records() == (old self).records()
  claim every prefix: Prefix { @named(prefix) == (old self).named(prefix) }

  counted = count_traffic(@traffic, added)
  for prefix in added { @listed.set(prefix, counted.get(prefix)) }
}

// Lists some prefixes as `add_prefixes` does, and gives them their names. It fails with Clash if
// one already has another name, and then nothing changes.
pub fn Tally.add_list(edit self, list: PrefixList) fails customers.Clash {
  claim never panics except ["deep recursion"]

  spec before = old self
  claim fails
    == any prefix, name in list.names { before.named(prefix) is some(earlier) and earlier != name }
  claim if fails { identical(self, before) }
  claim @records() == before.records()
  claim every prefix: Prefix {
    if succeeds {
      @lists(prefix) == (before.lists(prefix) or list.prefixes.has(prefix))
        and @named(prefix) == (before.named(prefix) else list.names.get(prefix))
    }
  }

  for prefix, name in list.names { customers.refuse_clash(@names, prefix, name) }
  @add_prefixes(list.prefixes)
  for prefix, name in list.names {
    invariant every other: Prefix {
      @names.get(other)
        == if list.names.has(other) and not _rest.has(other) {
          list.names.get(other)
        } else {
          before.named(other)
        }
    }

    @names[prefix] = name
  }
}

// Returns a trie of just these prefixes, with the traffic's bytes in each.
fn count_traffic(seen: Traffic, added: [Prefix]) -> Trie {
  claim every prefix in added {
    result.stored(prefix) is some(bytes) and bytes == record_bytes_in(seen.records, prefix)
  }

  var counted = Trie.new()
  for at, prefix in added {
    invariant every other in added[..at] { counted.stored(other) == 0 }
    invariant every other: Prefix { counted.stored(other) is none or counted.stored(other) == 0 }

    counted.set(prefix, 0)
  }

  for address, bytes in seen.by_address {
    invariant every prefix in added { counted.stored(prefix) is not none }
    invariant every prefix: Prefix {
      if counted.stored(prefix) is some(so_far) {
        so_far >= 0
          and so_far + traffic.entry_bytes_in(_rest.entry_list(), prefix)
            == record_bytes_in(seen.records, prefix)
      }
    }

    counted.count(address, bytes)
  }

  counted
}

// Takes a prefix off the list, and forgets its name. It fails with NotListed if it isn't there.
// The command withdraws before it has a Tally, which src/changes.stet proves comes to the same.
pub fn Tally.withdraw(edit self, prefix: Prefix) fails NotListed {
  claim never panics except ["deep recursion"]

  spec before = old self
  claim fails == not before.lists(prefix)
  claim every other: Prefix { @lists(other) == (before.lists(other) and other != prefix) }
  claim every other: Prefix {
    @named(other) == if other == prefix { none } else { before.named(other) }
  }

  // A rollup depends only on the records, so none changes.
  claim @records() == before.records()

  // Its direct bytes move to its nearest ancestor, or to the unmatched bucket, and no others move.
  claim every other: Prefix? {
    if succeeds and other != prefix {
      @bytes_owned_by(other)
        == before.bytes_owned_by(other)
          + if @is_nearest_ancestor(other, prefix) { before.bytes_owned_by(prefix) } else { 0 }
    }
  } by {
    if succeeds and other != prefix { bytes_move_up(before, self, prefix, other) }
  }

  if @listed.get(prefix) is none { fail NotListed { prefix } }
  @listed.set(prefix, none)
  @names.swap_remove(prefix)
}

// Whether `ancestor` is the smallest listed prefix around `prefix`, or is none and there isn't one.
pub spec fn Tally.is_nearest_ancestor(self, ancestor: Prefix?, prefix: Prefix) -> Bool {
  (if ancestor is some(nearest) { @lists(nearest) and nearest.surrounds(prefix) } else { true })
    and every other: Prefix {
      if @lists(other) and other.surrounds(prefix) {
        ancestor is some(nearest) and other.covers(nearest)
      }
    }
}

// Counts one record. It fails with TooManyBytes if the total wouldn't fit in an Int.
pub fn Tally.add_record(edit self, record: Record) fails traffic.TooManyBytes {
  claim never panics except ["deep recursion"]
  claim fails == ((old self).total() + record.bytes > Int.max_value())
  claim if fails {
    identical(self, old self)
  } else {
    @records() == (old self).records() + [record]
  }

  claim every prefix: Prefix { @lists(prefix) == (old self).lists(prefix) }
  claim every prefix: Prefix { @named(prefix) == (old self).named(prefix) }

  @traffic.add(record)
  @listed.count(record.address, record.bytes)
}

pub fn Tally.total(self) -> Int {
  claim result == @records().sum(record => record.bytes)

  @traffic.total
}

// Returns all the bytes in a prefix. If it isn't listed, this visits every address that's been
// seen, so use `rollups` for many.
pub fn Tally.rollup(self, prefix: Prefix) -> Int {
  claim never panics except ["deep recursion"]
  claim result == record_bytes_in(@records(), prefix)

  @listed.get(prefix) else @traffic.bytes_in(prefix)
}

// Returns the rollup of each of these prefixes, listed or not, in the same order. It visits every
// address once, however many are asked for.
pub fn Tally.rollups(self, asked: [Prefix]) -> List<Int> {
  claim never panics except ["deep recursion"]
  claim result.size == asked.size
  claim every at, prefix in asked { result[at] == record_bytes_in(@records(), prefix) }

  counted = count_traffic(@traffic, asked)
  asked.map(prefix => counted.get(prefix) else never)
}

// The prefix that an address's bytes belong to, or none if they're unmatched.
pub spec fn Tally.owner(self, address: Address) -> Prefix? { @listed.smallest(address) }

// Returns the longest listed prefix that contains the address, or none if there isn't one.
pub fn Tally.longest_match(self, address: Address) -> Prefix? {
  claim never panics except ["deep recursion"]
  claim result == @owner(address)
  claim if result is some(found) { @lists(found) and found.contains(address) }
  claim every other: Prefix {
    if @lists(other) and other.contains(address) {
      result is some(found) and (other == found or other.length < found.length)
    }
  } by {
    if @owner(address) is some(found) { prefixes.compare(other, found) }
  }

  @listed.find_smallest(address)
}

// Returns the listed prefixes in order of address, with the shorter first at the same address.
pub fn Tally.prefixes(self) -> List<Prefix> {
  claim never panics except ["deep recursion"]
  claim every prefix: Prefix { result.has(prefix) == @lists(prefix) }
  claim are_sorted(result)

  @listed.prefixes()
}

// Returns the name that this very prefix was given, if any.
pub fn Tally.name_of(self, prefix: Prefix) -> Name? {
  claim result == @named(prefix)

  @names.get(prefix)
}

// The longest named prefix that covers this one.
pub spec fn Tally.nearest_named(self, prefix: Prefix) -> Prefix? {
  claim if result is some(found) { @named(found) is not none and found.covers(prefix) }
  claim every outer: Prefix {
    if @named(outer) is not none and outer.covers(prefix) {
      result is some(found) and outer.length <= found.length
    }
  }

  @names.keys().filter(outer => outer.covers(prefix)).max_by(outer => outer.length)
}

pub spec fn Tally.customer(self, prefix: Prefix) -> Name? { @named(try @nearest_named(prefix)) }

// The longest named prefix that contains the address. Unnamed prefixes play no part in it.
pub spec fn Tally.longest_named(self, address: Address) -> Prefix? {
  claim if result is some(found) { @named(found) is not none and found.contains(address) }
  claim every other: Prefix {
    if @named(other) is not none and other.contains(address) {
      result is some(found) and other.length <= found.length
    }
  }

  @names.keys().filter(named => named.contains(address)).max_by(named => named.length)
}

pub spec fn Tally.payer(self, address: Address) -> Name? { @named(try @longest_named(address)) }

// The bytes of the records whose longest named prefix is this customer's. With none, it's those
// that are in a listed prefix but in no named one.
pub spec fn Tally.bytes_charged_to(self, customer: Name?) -> Int {
  @records().sum(record => if @is_charged_to(record.address, customer) { record.bytes } else { 0 })
}

pub spec fn Tally.is_charged_to(self, address: Address, customer: Name?) -> Bool {
  @payer(address) == customer and (customer is not none or @owner(address) is not none)
}

// Returns whose a prefix is, listed or not. That's the name of the longest named prefix that covers
// it, or none if it's unassigned.
pub fn Tally.customer_of(self, prefix: Prefix) -> Name? {
  claim never panics except ["deep recursion"]
  claim result == @customer(prefix)

  around = @listed.covering(prefix)
  for at, outer in around {
    invariant every inner in around[..at] { @named(inner) is none }

    if @names.get(outer) is some(name) {
      proof if @nearest_named(prefix) is some(nearest) { prefixes.compare(outer, nearest) }
      return name
    }
  }

  none
}

// Returns the immediate children of any prefix, listed or not, in order of address. With no parent,
// it returns the top-level prefixes.
pub fn Tally.children(self, parent: Prefix?) -> List<Subtotal> {
  claim never panics except ["deep recursion"]

  // Each is listed, is inside the parent and has its own rollup.
  claim every child in result {
    @lists(child.prefix)
      and is_inside(child.prefix, parent)
      and child.bytes == record_bytes_in(@records(), child.prefix)
  }

  // Every listed prefix inside the parent is one of them or is inside one, and they don't overlap.
  claim every prefix: Prefix {
    if @lists(prefix) and is_inside(prefix, parent) {
      any child in result { child.prefix.covers(prefix) }
    }
  }

  claim are_in_order(result)

  @listed.outermost(parent)
}

// The bytes of the records whose longest match is this prefix, or that have none.
pub spec fn Tally.bytes_owned_by(self, owner: Prefix?) -> Int {
  @records().sum(record => if @owner(record.address) == owner { record.bytes } else { 0 })
}

// Returns the bytes whose longest match is this prefix, or none if it isn't listed. These are the
// ones to bill, since nested prefixes' rollups share bytes. It takes a step for each child.
pub fn Tally.direct(self, prefix: Prefix) -> Int? {
  claim never panics except ["deep recursion"]
  claim (result is not none) == @lists(prefix)
  claim if result is some(bytes) { bytes == @bytes_owned_by(prefix) }

  all = try @listed.get(prefix)
  inside = @children(prefix)
  proof children_leave_owned(self, prefix, inside)
  proof running_sums_fit(inside)
  prove 0 <= inside.sum(child => child.bytes) <= all
  all - inside.sum(child => child.bytes)
}

// Returns the bytes that are outside every listed prefix.
pub fn Tally.unmatched(self) -> Int {
  claim never panics except ["deep recursion"]
  claim result == @bytes_owned_by(none)

  top_level = @children(none)
  proof children_leave_owned(self, none, top_level)
  proof running_sums_fit(top_level)
  prove every child in top_level { child.bytes >= 0 }
  prove 0 <= top_level.sum(child => child.bytes) <= @traffic.total
  @total() - top_level.sum(child => child.bytes)
}

// Returns at most `limit` of the parent's children, heaviest first. Ties are in order of address.
pub fn Tally.heaviest_children(self, parent: Prefix?, limit: Size) -> List<Subtotal> {
  claim never panics except ["deep recursion"]

  spec all = @children(parent)
  claim result.size == min(limit, all.size)
  claim every child in result { all.has(child) }
  claim every later in 0..result.size {
    every earlier in 0..later { result[earlier] != result[later] }
  }

  claim every at in 1..result.size { result[at - 1].bytes >= result[at].bytes }
  claim every child in all {
    result.has(child) or every kept in result { kept.bytes >= child.bytes }
  }

  // A tie goes to the lower address, both in the order and in which are left out.
  claim result.strictly_sorted(child_outranks)
  claim every child in all { is_kept_or_beaten(result, limit, child, child_outranks) }

  // With room for them all, none of their bytes is lost, and they can be added up safely.
  spec shown = result.sum(child => child.bytes)
  claim if limit >= all.size {
    shown == all.sum(child => child.bytes) and shown <= Int.max_value()
  }

  var ranked = @children(parent)
  proof children_hold_their_records(self, parent, ranked)
  prove ranked.sum(child => child.bytes) <= @traffic.total
  ranked.sort_with((a, b) => a.bytes > b.bytes)
  ranked.truncate(limit)
  ranked
}

pub spec fn child_outranks(a: Subtotal, b: Subtotal) -> Bool {
  a.bytes > b.bytes or (a.bytes == b.bytes and a.prefix.precedes(b.prefix))
}

// Whether an item is in a ranking, or else the ranking is full of items that outrank it.
pub spec fn is_kept_or_beaten<T: Exact>(
  ranked: [T],
  limit: Int,
  item: T,
  outranks: fn(T, T) -> Bool,
) -> Bool {
  ranked.has(item) or (ranked.size == limit and every kept in ranked { outranks(kept, item) })
}

// Returns at most `limit` of the addresses that are outside every listed prefix, each with its
// total, heaviest first. Ties are in order of address. This visits every address that's been seen.
pub fn Tally.heaviest_unmatched(self, limit: Size) -> List<Record> {
  claim never panics except ["deep recursion"]

  // Each is unmatched, has its own total and appears once.
  claim every entry in result { @is_unmatched_total(entry) }
  claim result.all_distinct(entry => entry.address)

  // They're in order of rank, and one is left out only if `limit` others outrank it.
  claim result.size <= limit and result.strictly_sorted(address_outranks)
  claim every entry: Record {
    if @is_unmatched_total(entry) { is_kept_or_beaten(result, limit, entry, address_outranks) }
  }

  // They never show more than the unmatched bucket, and with room to spare they show all of it.
  spec shown = result.sum(entry => entry.bytes)
  claim shown <= @bytes_owned_by(none)
      and (result.size == limit or shown == @bytes_owned_by(none)) by {
    unmatched_totals_add_up(self, result)
    prove every record in @records() {
      if result.size < limit and @owner(record.address) is none {
        has_address(result, record.address)
      }
    } by {
      if @traffic.by_address.get(record.address) is some(bytes) {
        prove @is_unmatched_total(Record { address: record.address, bytes })
      }
    }
  }

  var kept = Heap<Record>()
  for address, bytes in @traffic.by_address {
    invariant kept.size <= limit and is_heap(kept.items(), ranks_below)
    invariant every entry in kept.items() {
      @is_unmatched_total(entry) and not _rest.has(entry.address)
    }

    invariant kept.items().all_distinct(entry => entry.address)
    invariant every entry: Record {
      if @is_unmatched_total(entry) and not _rest.has(entry.address) {
        is_kept_or_beaten(kept.items(), limit, entry, address_outranks)
      }
    }

    candidate = Record { address, bytes }
    if kept.size == limit and kept.peek() is some(last) and ranks_below(candidate, last) {
      proof heap_root_is_minimum(kept.items(), ranks_below)
      continue
    }

    if @longest_match(address) is none { keep_best(edit kept, candidate, limit) }
  }

  var ranked = copy kept.unordered()
  ranked.sort_with((a, b) => ranks_below(b, a))
  ranked
}

// Adds a candidate, and then drops the lowest in rank if there are too many.
fn keep_best(edit kept: Heap<Record>, candidate: Record, limit: Size) {
  spec offered = (old kept).items() + [candidate]
  proved require kept.size <= limit and is_heap(kept.items(), ranks_below)
  proved require (kept.items() + [candidate]).all_distinct(entry => entry.address)
  claim kept.size == min(offered.size, limit) and is_heap(kept.items(), ranks_below)
  claim kept.items().all_distinct(entry => entry.address)
  claim every entry in kept.items() { offered.has(entry) }
  claim every entry in offered {
    is_kept_or_beaten(kept.items(), limit, entry, address_outranks)
  }

  // An address that had been beaten stays beaten.
  claim every entry: Record {
    if (old kept).size == limit
        and (every other in (old kept).items() { address_outranks(other, entry) }) {
      every other in kept.items() { address_outranks(other, entry) }
    }
  }

  kept.push(candidate, ranks_below)
  spec all = kept.items()
  proof permutation_distinct(all, offered, entry => entry.address)
  if kept.size > limit {
    _ = kept.pop(ranks_below)
    proof permutation_distinct(kept.items() + [all[0]], all, entry => entry.address)
    prove every i in 0..kept.size {
      (kept.items() + [all[0]])[i].address != (kept.items() + [all[0]])[kept.size].address
    }

    prove every other in kept.items() { address_outranks(other, all[0]) }
  }
}

// Whether this is an address that's been seen and has no match, with the total of its records.
pub spec fn Tally.is_unmatched_total(self, entry: Record) -> Bool {
  has_address(@records(), entry.address)
    and @owner(entry.address) is none
    and entry.bytes == record_bytes_at(@records(), entry.address)
}

pub spec fn address_outranks(a: Record, b: Record) -> Bool {
  a.bytes > b.bytes or (a.bytes == b.bytes and a.address.precedes(b.address))
}

fn ranks_below(a: Record, b: Record) -> Bool {
  claim result == address_outranks(b, a)

  if a.bytes != b.bytes { return a.bytes < b.bytes }
  if a.address.family != b.address.family { return a.address.family == :v6 }
  a.address.number > b.address.number
}
