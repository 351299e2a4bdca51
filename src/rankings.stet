// The heaviest children of a prefix, and the heaviest addresses that are unmatched.

part of rollups

// Returns at most `limit` of the parent's children, heaviest first. Ties are in order of address.
pub fn Tally.heaviest_children(self, parent: Prefix?, limit: Size) -> List<Subtotal> {
  claim never panics except ["deep recursion"]

  spec all = @children(parent)
  claim result.size == min(limit, all.size)
  claim every child in result { all.has(child) }

  // They're in order of rank, so each appears once, and one is left out only if `limit` others
  // outrank it.
  claim result.strictly_sorted(child_outranks)
  claim every child in all { is_kept_or_beaten(result, limit, child, child_outranks) }

  // With room for them all, none of their bytes is lost, and they can be added up safely.
  spec shown = result.sum(child => child.bytes)
  claim if limit >= all.size {
    shown == all.sum(child => child.bytes) and shown <= Int.max_value()
  }

  var ranked = @children(parent)
  proof children_hold_their_records(self, parent, ranked)
  prove ranked.sum(child => child.bytes) <= @traffic.total
  ranked.sort_with((a, b) => a.bytes > b.bytes)
  ranked.truncate(limit)
  ranked
}

// The heavier comes first, and a tie goes to the lower address.
pub spec fn child_outranks(a: Subtotal, b: Subtotal) -> Bool {
  a.bytes > b.bytes or (a.bytes == b.bytes and a.prefix.ends_before(b.prefix))
}

// Whether an item is in a ranking, or else the ranking is full of items that outrank it.
pub spec fn is_kept_or_beaten<T: Exact>(
  ranked: [T],
  limit: Int,
  item: T,
  outranks: fn(T, T) -> Bool,
) -> Bool {
  ranked.has(item) or (ranked.size == limit and every kept in ranked { outranks(kept, item) })
}

// Returns at most `limit` of the addresses that are outside every listed prefix, each with its
// total, heaviest first. Ties are in order of address. This visits every address that's been seen.
pub fn Tally.heaviest_unmatched(self, limit: Size) -> List<Record> {
  claim never panics except ["deep recursion"]

  // Each is unmatched, has its own total and appears once.
  claim every entry in result { @is_unmatched_total(entry) }
  claim result.all_distinct(entry => entry.address)

  // They're in order of rank, and one is left out only if `limit` others outrank it.
  claim result.size <= limit and result.strictly_sorted(address_outranks)
  claim every entry: Record {
    if @is_unmatched_total(entry) { is_kept_or_beaten(result, limit, entry, address_outranks) }
  }

  // They never show more than the unmatched bucket, and with room to spare they show all of it.
  spec shown = result.sum(entry => entry.bytes)
  claim shown <= @bytes_owned_by(none)
      and (result.size == limit or shown == @bytes_owned_by(none)) by {
    unmatched_totals_add_up(self, result)
    prove every record in @records() {
      if result.size < limit and @owner(record.address) is none {
        has_address(result, record.address)
      }
    } by {
      if @traffic.by_address.get(record.address) is some(bytes) {
        prove @is_unmatched_total(Record { address: record.address, bytes })
      }
    }
  }

  var kept = Heap<Record>()
  for address, bytes in @traffic.by_address {
    invariant kept.size <= limit and is_heap(kept.items(), ranks_below)
    invariant every entry in kept.items() {
      @is_unmatched_total(entry) and not _rest.has(entry.address)
    }

    invariant kept.items().all_distinct(entry => entry.address)
    invariant every entry: Record {
      if @is_unmatched_total(entry) and not _rest.has(entry.address) {
        is_kept_or_beaten(kept.items(), limit, entry, address_outranks)
      }
    }

    candidate = Record { address, bytes }
    if kept.size == limit and kept.peek() is some(last) and ranks_below(candidate, last) {
      proof heap_root_is_minimum(kept.items(), ranks_below)
      continue
    }

    if @longest_match(address) is none { keep_best(edit kept, candidate, limit) }
  }

  var ranked = copy kept.unordered()
  ranked.sort_with((a, b) => ranks_below(b, a))
  ranked
}

// Adds a candidate, and then drops the lowest in rank if there are too many.
fn keep_best(edit kept: Heap<Record>, candidate: Record, limit: Size) {
  spec offered = (old kept).items() + [candidate]
  proved require kept.size <= limit and is_heap(kept.items(), ranks_below)
  proved require (kept.items() + [candidate]).all_distinct(entry => entry.address)
  claim kept.size == min(offered.size, limit) and is_heap(kept.items(), ranks_below)
  claim kept.items().all_distinct(entry => entry.address)
  claim every entry in kept.items() { offered.has(entry) }
  claim every entry in offered {
    is_kept_or_beaten(kept.items(), limit, entry, address_outranks)
  }

  // An address that had been beaten stays beaten.
  claim every entry: Record {
    if (old kept).size == limit
        and (every other in (old kept).items() { address_outranks(other, entry) }) {
      every other in kept.items() { address_outranks(other, entry) }
    }
  }

  kept.push(candidate, ranks_below)
  spec all = kept.items()
  proof permutation_distinct(all, offered, entry => entry.address)
  if kept.size > limit {
    _ = kept.pop(ranks_below)
    proof permutation_distinct(kept.items() + [all[0]], all, entry => entry.address)
    prove every i in 0..kept.size {
      (kept.items() + [all[0]])[i].address != (kept.items() + [all[0]])[kept.size].address
    }

    prove every other in kept.items() { address_outranks(other, all[0]) }
  }
}

// Whether this is an address that's been seen and has no match, with the total of its records.
pub spec fn Tally.is_unmatched_total(self, entry: Record) -> Bool {
  has_address(@records(), entry.address)
    and @owner(entry.address) is none
    and entry.bytes == record_bytes_at(@records(), entry.address)
}

pub spec fn address_outranks(a: Record, b: Record) -> Bool {
  a.bytes > b.bytes or (a.bytes == b.bytes and a.address.precedes(b.address))
}

fn ranks_below(a: Record, b: Record) -> Bool {
  claim result == address_outranks(b, a)

  if a.bytes != b.bytes { return a.bytes < b.bytes }
  if a.address.family != b.address.family { return a.address.family == :v6 }
  a.address.number > b.address.number
}
