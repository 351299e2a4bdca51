// Why prefixes form a tree: two of them are nested or apart, and never partly overlap. And why
// a prefix's range is the addresses that begin with the bits in its text.

part of prefixes

// Two prefixes that share an address are nested, and the longer one is inside.
pub proof fn longer_is_inside(outer: Prefix, inner: Prefix, address: Address) {
  require outer.contains(address), inner.contains(address), outer.length <= inner.length

  claim outer.covers(inner)
  claim (outer == inner) == (outer.length == inner.length)

  compare(outer, inner)
}

// The claims about nesting say `covers`, and this is what that means.
pub proof fn covering_is_containing(outer: Prefix, inner: Prefix) {
  claim outer.covers(inner) == every address: Address {
    if inner.contains(address) { outer.contains(address) }
  }

  spec first = Address { family: inner.family, number: inner.first }
  spec last = Address { family: inner.family, number: inner.last }
  prove inner.contains(first) and inner.contains(last)
  prove outer.covers(inner) == (outer.contains(first) and outer.contains(last))
  prove if not outer.covers(inner) {
    any address in [first, last] { inner.contains(address) and not outer.contains(address) }
  }
}

internal proof fn one_prefix_per_text(text: [u8], a: Prefix, b: Prefix) {
  require a.is_spelled(text), b.is_spelled(text)

  claim a == b

  covering_is_containing(a, b)
  covering_is_containing(b, a)
}

// The facts of `longer_is_inside`, for any two prefixes.
internal proof fn compare(a: Prefix, b: Prefix) {
  spec overlap = a.family == b.family and a.first <= b.last and b.first <= a.last
  claim if overlap {
    a.covers(b) == (a.length <= b.length) and b.covers(a) == (b.length <= a.length)
  }

  claim if a.covers(b) and b.covers(a) { a == b }
  claim if a.surrounds(b) { a.holds(:lower, b) or a.holds(:upper, b) }

  if overlap and a.length <= b.length { prefixes_nest(a, b) }
  if overlap and b.length <= a.length { prefixes_nest(b, a) }
}

proof fn prefixes_nest(outer: Prefix, inner: Prefix) {
  require outer.family == inner.family, outer.length <= inner.length
  require outer.first <= inner.last, inner.first <= outer.last

  claim outer.covers(inner)
  claim inner.covers(outer) == (outer.length == inner.length)
  claim if outer.length < inner.length { outer.holds(:lower, inner) or outer.holds(:upper, inner) }

  blocks_nest(
    outer.first.value(),
    outer.last.value(),
    outer.family.width - outer.length,
    inner.first.value(),
    inner.last.value(),
    inner.family.width - inner.length,
  )
}

// If a half has more in it than `child`, then it has the next larger prefix too.
proof fn parent_stays_in_half(
  outer: Prefix,
  half: Half,
  child: Prefix,
  parent: Prefix,
  other: Prefix,
) {
  require parent.covers(child), parent.length + 1 == child.length
  require outer.holds(half, child), outer.holds(half, other), not child.covers(other)

  claim outer.holds(half, parent)

  compare(outer, parent)
}

// A block that overlaps one of its own size is that block. If it overlaps a larger one, it lies in
// one half of it.
proof fn blocks_nest(
  first: Int,
  last: Int,
  bits: Int,
  inner_first: Int,
  inner_last: Int,
  inner_bits: Int,
) {
  require is_block(first, last, bits), is_block(inner_first, inner_last, inner_bits)
  require 0 <= first <= inner_last, 0 <= inner_first <= last, inner_bits <= bits

  claim first <= inner_first and inner_last <= last
  claim (first == inner_first and last == inner_last) == (bits == inner_bits)
  claim if inner_bits < bits {
    inner_last <= (first + last) / 2 or inner_first > (first + last) / 2
  }

  // The larger block's start, middle and end are all multiples of the smaller one's size, so the
  // smaller one can't straddle any of them.
  if inner_bits < bits {
    spec size = 1 << inner_bits
    spec half = 1 << (bits - 1)
    spec ratio = 1 << (bits - 1 - inner_bits)
    spec halves = 2 * (first / (1 << bits))
    prove first == (halves * ratio) * size
    prove last + 1 == (halves * ratio + 2 * ratio) * size
    is_multiple(first + half, halves * ratio + ratio, size)
  }
}

proof fn is_multiple(number: Int, times: Int, size: Int) {
  require number >= 0, size > 0, number == times * size
  claim number % size == 0
}

// A prefix's range has just the addresses that begin with the same bits as any one of them.
proof fn contains_by_bits(prefix: Prefix, member: Address, address: Address) {
  require prefix.contains(member)

  spec shared = 128 - prefix.family.width + prefix.length
  claim prefix.contains(address)
    == (address.family == prefix.family
      and ip_within(
        address.number.high, address.number.low, member.number.high, member.number.low, shared,
      ))

  quotient_by_bits(address.number, member.number, 128 - shared)
}

proof fn quotient_by_bits(a: U128, b: U128, host_bits: Int) {
  require 0 <= host_bits <= 128

  spec size = 1 << host_bits
  claim (a.value() / size == b.value() / size)
    == ip_within(a.high, a.low, b.high, b.low, 128 - host_bits)

  if host_bits < 64 {
    prove (a.value() / size == b.value() / size)
        == (a.high == b.high and a.low >> host_bits == b.low >> host_bits) by {
      cases host_bits
    }
  } else {
    low_word_drops_out(a, host_bits)
    low_word_drops_out(b, host_bits)
  }
}

proof fn low_word_drops_out(number: U128, host_bits: Int) {
  require 64 <= host_bits <= 128

  claim number.value() / (1 << host_bits)
    == if host_bits == 128 { 0 } else { number.high >> (host_bits - 64) }

  spec scale = 1 << (host_bits - 64)
  prove 1 << host_bits == (1 << 64) * scale
}
