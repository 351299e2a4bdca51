import addr
import ./customers { Listing, PrefixList }
import ./prefixes { Address, Prefix }
import ./traffic { ByteCount, Record }

pub fn address(text: Str) -> Address { Address.parse(text) else panic("bad address") }

pub fn prefix(text: Str) -> Prefix { Prefix.parse(text) else panic("bad prefix") }

pub fn named(text: Str, name: Str) -> Listing {
  Listing { prefix: prefix(text), name: customers.parse_name(name) else panic("bad name") }
}

pub fn unnamed(text: Str) -> Listing { Listing { prefix: prefix(text) } }

pub fn list_of(listings: [Listing]) -> PrefixList {
  var list = PrefixList.new()
  for listing in listings { list.add(listing) }
  list
}

// A generated address, from few enough that prefixes often nest, touch or repeat. Its varying bits
// are at each end, and in IPv6 also on each side of the boundary between the two words.
pub data Spot { is_v6: Bool, top: TwoBits, middle: TwoBits, bottom: TwoBits }

pub type TwoBits = u8 where it <= 3

pub fn Spot.raw(self) -> addr.Addr {
  if not @is_v6 {
    return :v4((u32(@top) << 30) | (u32(@middle) << 15) | u32(@bottom))
  }

  :v6((u64(@top) << 62) | u64(@middle / 2), (u64(@middle % 2) << 63) | u64(@bottom))
}

pub fn Spot.address(self) -> Address { Address.of(@raw()) }

// A generated prefix around a Spot.
pub data Block { spot: Spot, depth: Depth }

pub type Depth = u8 where it <= 8

pub fn Block.network(self) -> addr.Net {
  lengths = if @spot.is_v6 {
    [0, 1, 2, 63, 64, 65, 126, 127, 128]
  } else {
    [0, 1, 2, 15, 16, 17, 30, 31, 32]
  }

  addr.Net.new(@spot.raw(), lengths[@depth]) else panic("bad length")
}

pub fn Block.prefix(self) -> Prefix { prefix("{@network()}") }

pub fn record(text: Str, bytes: ByteCount) -> Record { Record { address: address(text), bytes } }
