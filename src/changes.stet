// Applies the command's --withdraw and --add to its list.
//
// A caller of the library withdraws from a Tally. The command withdraws from its PrefixList, before
// a Tally gets it, for two reasons. It has to report a clash before it reads any record, and what
// clashes depends on what was withdrawn. And a Tally visits every address each time that it's given
// a list, so adding to it after the withdrawals would visit them all again.

import ./customers { Listing, Name, PrefixList }
import ./prefixes { Prefix }

// Whether each of these is listed, and none comes twice.
pub spec fn can_withdraw(list: PrefixList, withdrawn: [Prefix]) -> Bool {
  every at, prefix in withdrawn {
    list.prefixes.has(prefix) and not withdrawn[..at].has(prefix)
  }
}

// Returns the first of these that isn't listed, or has come before.
pub fn find_bad_withdrawal(list: PrefixList, withdrawn: [Prefix]) -> Prefix? {
  claim (result is none) == can_withdraw(list, withdrawn)

  if withdrawn.is_empty() { return none }

  // A set of the whole list could be huge. So `asked` picks out the few that matter, and `left` has
  // those of them that are still listed.
  asked = Set.of(withdrawn)
  var left = Set.of(list.prefixes.filter(prefix => asked.has(prefix)))
  for at, prefix in withdrawn {
    invariant every other: Prefix {
      left.has(other)
        == (list.prefixes.has(other) and asked.has(other) and not withdrawn[..at].has(other))
    }

    invariant every done in 0..at {
      list.prefixes.has(withdrawn[done]) and not withdrawn[..done].has(withdrawn[done])
    }

    if not left.swap_remove(prefix) { return prefix }
  }

  none
}

// Withdraws these prefixes, and then adds those. It fails with Clash if one would get a second
// name.
pub fn change_list(edit list: PrefixList, withdrawn: [Prefix], added: [Listing]) {
  // Only what was listed to begin with can be withdrawn.
  proved require can_withdraw(list, withdrawn)

  // The list has just the prefixes and the names that weren't withdrawn, and those that were added.
  spec before = old list
  claim every prefix: Prefix {
    if succeeds {
      list.prefixes.has(prefix)
        == ((before.prefixes.has(prefix) and not withdrawn.has(prefix))
          or any listing in added { listing.prefix == prefix })
    }
  }

  claim every prefix: Prefix, name: Name {
    if succeeds {
      (list.names.get(prefix) == name)
        == ((before.names.get(prefix) == name and not withdrawn.has(prefix))
          or added.has(Listing { prefix, name }))
    }
  }

  list.withdraw(withdrawn)
  spec kept = list
  for at, listing in added {
    invariant every prefix: Prefix {
      list.prefixes.has(prefix)
        == (kept.prefixes.has(prefix) or any earlier in added[..at] { earlier.prefix == prefix })
    }

    invariant every prefix: Prefix, name: Name {
      (list.names.get(prefix) == name)
        == (kept.names.get(prefix) == name or added[..at].has(Listing { prefix, name }))
    }

    list.add(listing)
  }
}
