// The flow records, added up by address. This knows nothing of the list of prefixes, so it can
// answer for any of them.

pub module

import ./prefixes { Address, Prefix }

pub type ByteCount = Int where it >= 0

pub data Record { address: Address, bytes: ByteCount }

// The total would no longer fit in an Int.
pub data TooManyBytes {}

internal type Traffic {
  pub readonly by_address: Map<Address, ByteCount>,
  pub readonly total: ByteCount,
  pub readonly records: ProofOnly<List<Record>>,
}
  claim @total == @records.sum(record => record.bytes)
  claim every prefix: Prefix {
    entry_bytes_in(@by_address.entry_list(), prefix) == record_bytes_in(@records, prefix)
  }
  claim every address: Address {
    if @by_address.get(address) is some(bytes) {
      has_address(@records, address) and bytes == record_bytes_at(@records, address)
    } else {
      not has_address(@records, address) and record_bytes_at(@records, address) == 0
    }
  }

pub spec fn has_address(records: [Record], address: Address) -> Bool {
  any record in records { record.address == address }
}

// The bytes of the records that have this address.
pub spec fn record_bytes_at(records: [Record], address: Address) -> Int {
  records.sum(record => if record.address == address { record.bytes } else { 0 })
}

// The bytes of the records whose address is in the prefix.
pub spec fn record_bytes_in(records: [Record], prefix: Prefix) -> Int {
  records.sum(record => if prefix.contains(record.address) { record.bytes } else { 0 })
}

internal spec fn entry_bytes_in(entries: [MapEntry<Address, ByteCount>], prefix: Prefix) -> Int {
  entries.sum(entry => if prefix.contains(entry.key) { entry.value } else { 0 })
}

internal fn Traffic.new() -> Traffic {
  claim result.records.is_empty()

  Traffic { by_address: Map(), total: 0, records: proof_only([]) }
}

internal fn Traffic.add(edit self, record: Record) {
  claim fails == (old @total + record.bytes > Int.max_value())
  claim if fails { identical(self, old self) } else { @records == old @records + [record] }

  @total = @total.checked_add(record.bytes) else fail TooManyBytes {}
  @by_address.get_or_insert(record.address, 0) += record.bytes
  @records = proof_only(@records + [record])
}

// This visits every address.
internal fn Traffic.bytes_in(self, prefix: Prefix) -> Int {
  claim result == record_bytes_in(@records, prefix)

  var sum = 0
  for address, bytes in @by_address {
    invariant sum + entry_bytes_in(_rest.entry_list(), prefix) == record_bytes_in(@records, prefix)

    if prefix.contains(address) { sum += bytes }
  }

  sum
}
