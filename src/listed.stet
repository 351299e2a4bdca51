// A Tally's list: adding prefixes, withdrawing them and seeing what's there.

part of rollups

pub data NotListed { prefix: Prefix }

// Lists some prefixes, which get their share of the records so far. Listing one twice does nothing.
// Each call visits every address that's been seen, so pass all that you have at once.
pub fn Tally.add_prefixes(edit self, added: [Prefix]) {
  claim never panics except ["deep recursion"]
  claim every prefix: Prefix {
    @lists(prefix) == ((old self).lists(prefix) or added.has(prefix))
  }

  claim @records() == (old self).records()
  claim every prefix: Prefix { @named(prefix) == (old self).named(prefix) }

  counted = count_traffic(@traffic, added)
  for prefix in added { @listed.set(prefix, counted.get(prefix)) }
}

// Lists some prefixes as `add_prefixes` does, and gives them their names. It fails with Clash if
// one already has another name, and then nothing changes.
pub fn Tally.add_list(edit self, list: PrefixList) fails customers.Clash {
  claim never panics except ["deep recursion"]

  spec before = old self
  claim fails
    == any prefix, name in list.names { before.named(prefix) is some(earlier) and earlier != name }
  claim if fails { identical(self, before) }
  claim @records() == before.records()
  claim every prefix: Prefix {
    if succeeds {
      @lists(prefix) == (before.lists(prefix) or list.prefixes.has(prefix))
        and @named(prefix) == (before.named(prefix) else list.names.get(prefix))
    }
  }

  for prefix, name in list.names { customers.refuse_clash(@names, prefix, name) }
  @add_prefixes(list.prefixes)
  for prefix, name in list.names {
    invariant every other: Prefix {
      @names.get(other)
        == if list.names.has(other) and not _rest.has(other) {
          list.names.get(other)
        } else {
          before.named(other)
        }
    }

    @names[prefix] = name
  }
}

// Takes a prefix off the list, and forgets its name. It fails with NotListed if it isn't there.
// The command withdraws before it has a Tally, which src/changes.stet proves comes to the same.
pub fn Tally.withdraw(edit self, prefix: Prefix) fails NotListed {
  claim never panics except ["deep recursion"]

  spec before = old self
  claim fails == not before.lists(prefix)
  claim every other: Prefix { @lists(other) == (before.lists(other) and other != prefix) }
  claim every other: Prefix {
    @named(other) == if other == prefix { none } else { before.named(other) }
  }

  // A rollup depends only on the records, so none changes.
  claim @records() == before.records()

  // Its direct bytes move to its nearest ancestor, or to the unmatched bucket, and no others move.
  claim every other: Prefix? {
    if succeeds and other != prefix {
      @bytes_owned_by(other)
        == before.bytes_owned_by(other)
          + if @is_nearest_ancestor(other, prefix) { before.bytes_owned_by(prefix) } else { 0 }
    }
  } by {
    if succeeds and other != prefix { bytes_move_up(before, self, prefix, other) }
  }

  if @listed.get(prefix) is none { fail NotListed { prefix } }
  @listed.set(prefix, none)
  @names.swap_remove(prefix)
}

// Whether `ancestor` is the smallest listed prefix around `prefix`, or is none and there isn't one.
pub spec fn Tally.is_nearest_ancestor(self, ancestor: Prefix?, prefix: Prefix) -> Bool {
  (if ancestor is some(nearest) { @lists(nearest) and nearest.surrounds(prefix) } else { true })
    and every other: Prefix {
      if @lists(other) and other.surrounds(prefix) {
        ancestor is some(nearest) and other.covers(nearest)
      }
    }
}

// Returns the listed prefixes in order of address, with the shorter first at the same address.
pub fn Tally.prefixes(self) -> List<Prefix> {
  claim never panics except ["deep recursion"]
  claim every prefix: Prefix { result.has(prefix) == @lists(prefix) }
  claim are_sorted_by_start(result)

  @listed.prefixes()
}
