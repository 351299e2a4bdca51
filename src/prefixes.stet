// IPv4 and IPv6 addresses and prefixes, as exact 128-bit numbers.

pub module

part proofs/prefixes

import addr
import u128 { U128 }

pub table Family | width: Bits {
  v4             | 32
  v6             | 128
}

pub type Bits = u8 where it <= 128

pub type Address { pub readonly family: Family, pub readonly number: U128 }
  claim @number <= low_bits(@family.width)

// The addresses of one family from `first` to `last`, which share their first `length` bits.
pub type Prefix {
  pub readonly family: Family,
  pub readonly length: Bits,
  pub readonly first: U128,
  pub readonly last: U128,
}
  claim @length <= @family.width and @first <= @last <= low_bits(@family.width)
  claim is_block(@first.value(), @last.value(), @family.width - @length)

// Whether `first` to `last` are all the numbers that differ only in their low `host_bits` bits.
spec fn is_block(first: Int, last: Int, host_bits: Int) -> Bool {
  opaque
  host_bits >= 0 and first % (1 << host_bits) == 0 and last == first + (1 << host_bits) - 1
}

// Returns the mask whose low `count` bits are set.
inline fn low_bits(count: Int) -> U128 {
  require 0 <= count <= 128
  claim result.value() == (1 << count) - 1 by { cases count }

  u128.max_value.shr(128 - count)
}

// An IPv4-mapped address, such as ::ffff:10.0.0.1, becomes the IPv4 address that it stands for.
pub fn Address.of(address: addr.Addr) -> Address {
  claim result.stands_for(address)

  match address.unmapped() {
    :v4(low) => Address { family: :v4, number: U128 { low } }
    :v6(high, low) => Address { family: :v6, number: U128 { high, low } }
  }
}

pub spec fn Address.stands_for(self, written: addr.Addr) -> Bool {
  match written {
    :v4(low) => @family == :v4 and @number.value() == low
    :v6(_, low) if is_mapped(written) => @family == :v4 and @number.value() == low % (1 << 32)
    :v6(high, low) => @family == :v6 and @number.value() == high * (1 << 64) + low
  }
}

// Whether an address is in ::ffff:0:0/96.
pub spec fn is_mapped(written: addr.Addr) -> Bool {
  written is :v6(high, low) and high == 0 and low >> 32 == 0xffff
}

pub fn Address.parse(text: [u8]) -> Address? {
  claim (result is not none) == (addr.parse_spec(text) is not none)
  claim if result is some(address) { address.is_spelled(text) }

  Address.of(try addr.parse(text))
}

pub spec fn Address.is_spelled(self, text: [u8]) -> Bool {
  addr.parse_spec(text) is some(written) and @stands_for(written)
}

// Whether this address is lower than `other`. IPv4 comes before IPv6.
pub spec fn Address.precedes(self, other: Address) -> Bool {
  if @family == other.family { @number < other.number } else { @family == :v4 }
}

// Returns the prefix of this length that contains the address, or none if its family has no such
// length.
pub fn Address.prefix(self, length: Int) -> Prefix? {
  claim (result is not none) == (0 <= length <= @family.width)
  claim if result is some(prefix) { prefix.length == length and prefix.contains(self) }

  if not (0 <= length <= @family.width) { return none }
  (first, last) = block_around(@number, @family.width - length)
  Prefix { family: @family, length: Bits(length), first, last }
}

// Returns the number with its low `host_bits` bits cleared, and with them set.
fn block_around(number: U128, host_bits: Int) -> (U128, U128) {
  require 0 <= host_bits <= 128
  claim result.0 <= number <= result.1
  claim is_block(result.0.value(), result.1.value(), host_bits) by { cases host_bits }
  claim if host_bits <= 32 and number <= low_bits(32) { result.1 <= low_bits(32) }

  mask = low_bits(host_bits)
  (number.bit_and(mask.bit_not()), number.bit_or(mask))
}

// Reads a prefix such as 10.0.0.0/8 or 2001:db8::/32. A bare address is a prefix of that one
// address. 10.1.0.0/8 is refused, since rounding a mistyped length could bill for far more than was
// meant.
pub fn Prefix.parse(text: [u8]) -> Prefix? {
  // It's accepted just when it's well formed, and has no bits set past its length.
  claim (result is not none) == is_prefix_text(text)

  // It contains just the addresses that begin with the bits that were written.
  claim if result is some(prefix) { prefix.is_spelled(text) }

  network = try addr.parse_net(text)
  first = Address.of(network.first)

  // A mapped prefix becomes an IPv4 one, and keeps the number of bits that are left for hosts.
  written_width = if network.first is :v4(_) { Family.v4.width } else { Family.v6.width }
  prefix = try first.prefix(Int(network.prefix_length) - written_width + first.family.width)
  prove every address: Address {
    prefix.contains(address) == address.begins_as(network.first, network.prefix_length)
  } by {
    contains_by_bits(prefix, first, address)
  }

  prefix
}

pub spec fn is_prefix_text(text: [u8]) -> Bool {
  addr.parsed_cidr(text) is some((start, length)) and addr.is_network_start(start, length)
}

pub spec fn Prefix.is_spelled(self, text: [u8]) -> Bool {
  addr.parsed_cidr(text) is some((start, length))
    and every address: Address { @contains(address) == address.begins_as(start, length) }
}

// Whether this address is in the family of `start`, and has the same first `length` bits. std's
// `ip_within` compares 128 bits one at a time, and an IPv4 address is the last 32 of them.
pub spec fn Address.begins_as(self, start: addr.Addr, length: Int) -> Bool {
  match start {
    :v4(low) => @family == :v4 and ip_within(0, @number.low, 0, u64(low), 96 + length)
    :v6(_, low) if is_mapped(start) =>
      @family == :v4 and ip_within(0, @number.low, 0, low % (1 << 32), length)
    :v6(high, low) => @family == :v6 and ip_within(@number.high, @number.low, high, low, length)
  }
}

pub inline fn Prefix.contains(self, address: Address) -> Bool {
  @family == address.family and @first <= address.number <= @last
}

// Whether every address of `other` is in this prefix. A prefix covers itself.
pub inline fn Prefix.covers(self, other: Prefix) -> Bool {
  @family == other.family and @first <= other.first and other.last <= @last
}

// Whether `other` is inside this prefix, and smaller.
pub inline fn Prefix.surrounds(self, other: Prefix) -> Bool { @covers(other) and self != other }

pub inline fn Prefix.overlaps(self, other: Prefix) -> Bool {
  @family == other.family and @first <= other.last and other.first <= @last
}

// Whether this prefix ends before `other` starts. IPv4 comes before IPv6.
pub spec fn Prefix.ends_before(self, other: Prefix) -> Bool {
  if @family == other.family { @last < other.first } else { @family == :v4 }
}

// Whether this prefix starts before `other`, or starts with it and is shorter. IPv4 comes first.
pub spec fn Prefix.starts_before_or_surrounds(self, other: Prefix) -> Bool {
  if @family != other.family { return @family == :v4 }
  @first < other.first or (@first == other.first and @length < other.length)
}

internal type Half = lower | upper

// Returns the half of this prefix that one of its numbers is in.
internal inline fn Prefix.half_of(self, number: U128) -> Half {
  claim (result == :lower) == (number.value() <= @middle())

  if number <= @first.wrapping_add(@last.wrapping_sub(@first).shr(1)) { :lower } else { :upper }
}

// The last number in the lower half.
internal spec fn Prefix.middle(self) -> Int { (@first.value() + @last.value()) / 2 }

// Whether `other` is smaller than this prefix, and all in this half of it.
internal spec fn Prefix.holds(self, half: Half, other: Prefix) -> Bool {
  @surrounds(other) and match half {
    :lower => other.last.value() <= @middle()
    :upper => other.first.value() > @middle()
  }
}

// Returns the smallest prefix that covers both this one and `other`.
internal fn Prefix.widened_to(self, other: Prefix) -> Prefix {
  require @family == other.family
  claim result.covers(self) and result.covers(other)
  claim every outer: Prefix, half: Half {
    if outer.holds(half, self) and outer.holds(half, other) { outer.holds(half, result) }
  }

  var wider = self
  while not wider.covers(other) {
    start = Address { family: @family, number: wider.first }
    next = start.prefix(Int(wider.length) - 1) else never  // A /0 covers its whole family.
    proof longer_is_inside(next, wider, start)
    prove every outer: Prefix, half: Half {
      if outer.holds(half, wider) and outer.holds(half, other) { outer.holds(half, next) }
    } by {
      parent_stays_in_half(outer, half, wider, next, other)
    }

    wider = next
  }

  wider
}

Address is Shown {
  fn text(self) -> Text { address_text(@family, @number) }
}

pub Prefix is Shown {
  fn text(self) -> Text { "{address_text(@family, @first)}/{@length}" }
}

pub Prefix is FromText {
  misfit = "must be a prefix such as 10.0.0.0/8, with no bits set past its length"

  fn read(text: Str) -> Prefix? { Prefix.parse(text) }
}

fn address_text(family: Family, number: U128) -> Text {
  require number <= low_bits(family.width)

  address: addr.Addr = match family {
    :v4 => :v4(u32(number.low))
    :v6 => :v6(number.high, number.low)
  }

  "{address}"
}
