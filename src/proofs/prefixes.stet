// Why prefixes form a tree: two of them are nested or apart, and never partly overlap.

part of prefixes

// Two prefixes that share an address are nested, and the longer one is inside.
pub proof fn longer_is_inside(outer: Prefix, inner: Prefix, address: Address) {
  require outer.contains(address), inner.contains(address), outer.length <= inner.length

  claim outer.covers(inner)
  claim (outer == inner) == (outer.length == inner.length)

  compare(outer, inner)
}

// The same facts, for any two prefixes.
internal proof fn compare(a: Prefix, b: Prefix) {
  spec overlap = a.family == b.family and a.first <= b.last and b.first <= a.last
  claim if overlap {
    a.covers(b) == (a.length <= b.length) and b.covers(a) == (b.length <= a.length)
  }

  claim if a.covers(b) and b.covers(a) { a == b }
  claim if a.surrounds(b) { a.holds(:lower, b) or a.holds(:upper, b) }

  if overlap and a.length <= b.length { prefixes_nest(a, b) }
  if overlap and b.length <= a.length { prefixes_nest(b, a) }
}

proof fn prefixes_nest(outer: Prefix, inner: Prefix) {
  require outer.family == inner.family, outer.length <= inner.length
  require outer.first <= inner.last, inner.first <= outer.last

  claim outer.covers(inner)
  claim inner.covers(outer) == (outer.length == inner.length)
  claim if outer.length < inner.length { outer.holds(:lower, inner) or outer.holds(:upper, inner) }

  blocks_nest(
    outer.first.value(),
    outer.last.value(),
    outer.family.width - outer.length,
    inner.first.value(),
    inner.last.value(),
    inner.family.width - inner.length,
  )
}

// If a half has more in it than `child`, then it has the next larger prefix too.
proof fn parent_stays_in_half(
  outer: Prefix,
  half: Half,
  child: Prefix,
  parent: Prefix,
  other: Prefix,
) {
  require parent.covers(child), parent.length + 1 == child.length
  require outer.holds(half, child), outer.holds(half, other), not child.covers(other)

  claim outer.holds(half, parent)

  compare(outer, parent)
}

// A block that overlaps one of its own size is that block. If it overlaps a larger one, it lies in
// one half of it.
proof fn blocks_nest(
  first: Int,
  last: Int,
  bits: Int,
  inner_first: Int,
  inner_last: Int,
  inner_bits: Int,
) {
  require is_block(first, last, bits), is_block(inner_first, inner_last, inner_bits)
  require 0 <= first <= inner_last, 0 <= inner_first <= last, inner_bits <= bits

  claim first <= inner_first and inner_last <= last
  claim (first == inner_first and last == inner_last) == (bits == inner_bits)
  claim if inner_bits < bits {
    inner_last <= (first + last) / 2 or inner_first > (first + last) / 2
  }

  // The larger block's start, middle and end are all multiples of the smaller one's size, so the
  // smaller one can't straddle any of them.
  if inner_bits < bits {
    spec size = 1 << inner_bits
    spec half = 1 << (bits - 1)
    spec ratio = 1 << (bits - 1 - inner_bits)
    spec halves = 2 * (first / (1 << bits))
    prove first == (halves * ratio) * size
    prove last + 1 == (halves * ratio + 2 * ratio) * size
    is_multiple(first + half, halves * ratio + ratio, size)
  }
}

proof fn is_multiple(number: Int, times: Int, size: Int) {
  require number >= 0, size > 0, number == times * size
  claim number % size == 0
}
