// Rolls flow records up into a list of prefixes. Start with `Tally.new()`.
//
// This file counts the records and adds them up. The rest of a Tally's methods are in listed.stet,
// charges.stet and rankings.stet, and the rules that tie their answers together are in laws.stet.

pub module

// Once a record has been accepted, no sum in this module or those that it imports can overflow.
must only panic explicitly

part listed, charges, rankings, laws, proofs/rollups

import ./customers { Name, PrefixList }
import ./prefixes { Address, Prefix }
import ./traffic { Record, Traffic, has_address, record_bytes_at, record_bytes_in }
import ./trie { Trie, are_sorted_and_disjoint, are_sorted_by_start, is_inside }

// A listed prefix, and its rollup in `bytes`.
pub type Subtotal = trie.Subtotal

// A list of prefixes, and the records that have been counted. They may be added in any order.
pub type Tally { traffic: Traffic, listed: Trie, names: Map<Prefix, Name> }
  // Each listed prefix has the bytes of just the records that are in it.
  claim every prefix: Prefix {
    if @listed.stored(prefix) is some(bytes) { bytes == record_bytes_in(@traffic.records, prefix) }
  }
  // Only a listed prefix has a name.
  claim every prefix, _ in @names { @listed.stored(prefix) is not none }

// Every record that has been counted, for claims. The program only keeps each address's total.
pub spec fn Tally.records(self) -> [Record] { @traffic.records }

pub spec fn Tally.lists(self, prefix: Prefix) -> Bool { @listed.stored(prefix) is not none }

pub spec fn Tally.named(self, prefix: Prefix) -> Name? { @names.get(prefix) }

pub fn Tally.new() -> Tally {
  claim result.records().is_empty() and every prefix: Prefix { not result.lists(prefix) }

  Tally { traffic: Traffic.new(), listed: Trie.new(), names: Map() }
}

// Counts one record. It fails with TooManyBytes if the total wouldn't fit in an Int.
pub fn Tally.add_record(edit self, record: Record) fails traffic.TooManyBytes {
  claim never panics except ["deep recursion"]
  claim fails == ((old self).total() + record.bytes > Int.max_value())
  claim if fails {
    identical(self, old self)
  } else {
    @records() == (old self).records() + [record]
  }

  claim every prefix: Prefix { @lists(prefix) == (old self).lists(prefix) }
  claim every prefix: Prefix { @named(prefix) == (old self).named(prefix) }

  @traffic.add(record)
  @listed.count(record.address, record.bytes)
}

pub fn Tally.total(self) -> Int {
  claim result == @records().sum(record => record.bytes)

  @traffic.total
}

// Returns all the bytes in a prefix. If it isn't listed, this visits every address that's been
// seen, so use `rollups` for many.
pub fn Tally.rollup(self, prefix: Prefix) -> Int {
  claim never panics except ["deep recursion"]
  claim result == record_bytes_in(@records(), prefix)

  @listed.get(prefix) else @traffic.bytes_in(prefix)
}

// Returns the rollup of each of these prefixes, listed or not, in the same order. It visits every
// address once, however many are asked for.
pub fn Tally.rollups(self, asked: [Prefix]) -> List<Int> {
  claim never panics except ["deep recursion"]
  claim result.size == asked.size
  claim every at, prefix in asked { result[at] == record_bytes_in(@records(), prefix) }

  counted = count_traffic(@traffic, asked)
  asked.map(prefix => counted.get(prefix) else never)
}

// Returns a trie of just these prefixes, with the traffic's bytes in each.
fn count_traffic(seen: Traffic, added: [Prefix]) -> Trie {
  claim every prefix in added {
    result.stored(prefix) is some(bytes) and bytes == record_bytes_in(seen.records, prefix)
  }

  var counted = Trie.new()
  for at, prefix in added {
    invariant every other in added[..at] { counted.stored(other) == 0 }
    invariant every other: Prefix { counted.stored(other) is none or counted.stored(other) == 0 }

    counted.set(prefix, 0)
  }

  for address, bytes in seen.by_address {
    invariant every prefix in added { counted.stored(prefix) is not none }
    invariant every prefix: Prefix {
      if counted.stored(prefix) is some(so_far) {
        so_far >= 0
          and so_far + traffic.entry_bytes_in(_rest.entry_list(), prefix)
            == record_bytes_in(seen.records, prefix)
      }
    }

    counted.count(address, bytes)
  }

  counted
}

// The prefix that an address's bytes belong to, or none if they're unmatched.
pub spec fn Tally.owner(self, address: Address) -> Prefix? { @listed.smallest(address) }

// Returns the longest listed prefix that contains the address, or none if there isn't one.
pub fn Tally.longest_match(self, address: Address) -> Prefix? {
  claim never panics except ["deep recursion"]
  claim result == @owner(address)
  claim if result is some(found) { @lists(found) and found.contains(address) }
  claim every other: Prefix {
    if @lists(other) and other.contains(address) {
      result is some(found) and (other == found or other.length < found.length)
    }
  } by {
    if @owner(address) is some(found) { prefixes.compare(other, found) }
  }

  @listed.find_smallest(address)
}

// Returns the immediate children of any prefix, listed or not, in order of address. With no parent,
// it returns the top-level prefixes.
pub fn Tally.children(self, parent: Prefix?) -> List<Subtotal> {
  claim never panics except ["deep recursion"]

  // Each is listed, is inside the parent and has its own rollup.
  claim every child in result {
    @lists(child.prefix)
      and is_inside(child.prefix, parent)
      and child.bytes == record_bytes_in(@records(), child.prefix)
  }

  // Every listed prefix inside the parent is one of them or is inside one, and they don't overlap.
  claim every prefix: Prefix {
    if @lists(prefix) and is_inside(prefix, parent) {
      any child in result { child.prefix.covers(prefix) }
    }
  }

  claim are_sorted_and_disjoint(result)

  @listed.outermost(parent)
}

// The bytes of the records whose longest match is this prefix, or that have none.
pub spec fn Tally.bytes_owned_by(self, owner: Prefix?) -> Int {
  @records().sum(record => if @owner(record.address) == owner { record.bytes } else { 0 })
}

// Returns the bytes whose longest match is this prefix, or none if it isn't listed. These are the
// ones to bill, since nested prefixes' rollups share bytes. It takes a step for each child.
pub fn Tally.direct(self, prefix: Prefix) -> Int? {
  claim never panics except ["deep recursion"]
  claim (result is not none) == @lists(prefix)
  claim if result is some(bytes) { bytes == @bytes_owned_by(prefix) }

  all = try @listed.get(prefix)
  inside = @children(prefix)
  proof children_leave_owned(self, prefix, inside)
  proof running_sums_fit(inside)
  prove 0 <= inside.sum(child => child.bytes) <= all
  all - inside.sum(child => child.bytes)
}

// Returns the bytes that are outside every listed prefix.
pub fn Tally.unmatched(self) -> Int {
  claim never panics except ["deep recursion"]
  claim result == @bytes_owned_by(none)

  top_level = @children(none)
  proof children_leave_owned(self, none, top_level)
  proof running_sums_fit(top_level)
  prove every child in top_level { child.bytes >= 0 }
  prove 0 <= top_level.sum(child => child.bytes) <= @traffic.total
  @total() - top_level.sum(child => child.bytes)
}
