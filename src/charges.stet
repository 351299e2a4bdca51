// Whose each prefix is, and which customer each record is charged to.

part of rollups

// Returns the name that this very prefix was given, if any.
pub fn Tally.name_of(self, prefix: Prefix) -> Name? {
  claim result == @named(prefix)

  @names.get(prefix)
}

pub spec fn Tally.has_customer(self, name: Name) -> Bool {
  any prefix: Prefix { @named(prefix) == name }
}

// The longest named prefix that covers this one.
pub spec fn Tally.nearest_named(self, prefix: Prefix) -> Prefix? {
  claim if result is some(found) { @named(found) is not none and found.covers(prefix) }
  claim every outer: Prefix {
    if @named(outer) is not none and outer.covers(prefix) {
      result is some(found) and outer.length <= found.length
    }
  }

  @names.keys().filter(outer => outer.covers(prefix)).max_by(outer => outer.length)
}

pub spec fn Tally.customer(self, prefix: Prefix) -> Name? { @named(try @nearest_named(prefix)) }

// The longest named prefix that contains the address. Unnamed prefixes play no part in it.
pub spec fn Tally.longest_named(self, address: Address) -> Prefix? {
  claim if result is some(found) { @named(found) is not none and found.contains(address) }
  claim every other: Prefix {
    if @named(other) is not none and other.contains(address) {
      result is some(found) and other.length <= found.length
    }
  }

  @names.keys().filter(named => named.contains(address)).max_by(named => named.length)
}

pub spec fn Tally.payer(self, address: Address) -> Name? { @named(try @longest_named(address)) }

// The bytes of the records whose longest named prefix is this customer's. With none, it's those
// that are in a listed prefix but in no named one.
pub spec fn Tally.bytes_charged_to(self, customer: Name?) -> Int {
  @records().sum(record => if @is_charged_to(record.address, customer) { record.bytes } else { 0 })
}

pub spec fn Tally.is_charged_to(self, address: Address, customer: Name?) -> Bool {
  @payer(address) == customer and (customer is not none or @owner(address) is not none)
}

// Returns whose a prefix is, listed or not. That's the name of the longest named prefix that covers
// it, or none if it's unassigned.
pub fn Tally.customer_of(self, prefix: Prefix) -> Name? {
  claim never panics except ["deep recursion"]
  claim result == @customer(prefix)

  around = @listed.covering(prefix)
  for at, outer in around {
    invariant every inner in around[..at] { @named(inner) is none }

    if @names.get(outer) is some(name) {
      proof if @nearest_named(prefix) is some(nearest) { prefixes.compare(outer, nearest) }
      return name
    }
  }

  none
}
