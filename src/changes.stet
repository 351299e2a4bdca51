// Applies the command's --withdraw and --add to its list.
//
// A caller of the library withdraws from a Tally. The command withdraws from its PrefixList, before
// a Tally gets it, for two reasons. It has to report a clash before it reads any record, and what
// clashes depends on what was withdrawn. And a Tally visits every address each time that it's given
// a list, so adding to it after the withdrawals would visit them all again.
//
// `both_ways_agree` proves that the bytes end up where `Tally.withdraw` would have moved them.

import ./customers { Listing, Name, PrefixList }
import ./prefixes { Prefix }
import ./rollups { Tally }

// Whether each of these is listed, and none comes twice.
pub spec fn can_withdraw(list: PrefixList, withdrawn: [Prefix]) -> Bool {
  every at, prefix in withdrawn {
    list.prefixes.has(prefix) and not withdrawn[..at].has(prefix)
  }
}

// Returns the first of these that isn't listed, or has come before.
pub fn find_bad_withdrawal(list: PrefixList, withdrawn: [Prefix]) -> Prefix? {
  claim (result is none) == can_withdraw(list, withdrawn)

  if withdrawn.is_empty() { return none }

  // A set of the whole list could be huge. So `asked` picks out the few that matter, and `left` has
  // those of them that are still listed.
  asked = Set.of(withdrawn)
  var left = Set.of(list.prefixes.filter(prefix => asked.has(prefix)))
  for at, prefix in withdrawn {
    invariant every other: Prefix {
      left.has(other)
        == (list.prefixes.has(other) and asked.has(other) and not withdrawn[..at].has(other))
    }

    invariant every done in 0..at {
      list.prefixes.has(withdrawn[done]) and not withdrawn[..done].has(withdrawn[done])
    }

    if not left.swap_remove(prefix) { return prefix }
  }

  none
}

// Withdraws these prefixes, and then adds those. It fails with Clash if one would get a second
// name.
pub fn change_list(edit list: PrefixList, withdrawn: [Prefix], added: [Listing]) {
  // Only what was listed to begin with can be withdrawn.
  proved require can_withdraw(list, withdrawn)

  // The list has just the prefixes and the names that weren't withdrawn, and those that were added.
  spec before = old list
  claim every prefix: Prefix {
    if succeeds {
      list.prefixes.has(prefix)
        == ((before.prefixes.has(prefix) and not withdrawn.has(prefix))
          or any listing in added { listing.prefix == prefix })
    }
  }

  claim every prefix: Prefix, name: Name {
    if succeeds {
      (list.names.get(prefix) == name)
        == ((before.names.get(prefix) == name and not withdrawn.has(prefix))
          or added.has(Listing { prefix, name }))
    }
  }

  list.withdraw(withdrawn)
  spec kept = list
  for at, listing in added {
    invariant every prefix: Prefix {
      list.prefixes.has(prefix)
        == (kept.prefixes.has(prefix) or any earlier in added[..at] { earlier.prefix == prefix })
    }

    invariant every prefix: Prefix, name: Name {
      (list.names.get(prefix) == name)
        == (kept.names.get(prefix) == name or added[..at].has(Listing { prefix, name }))
    }

    list.add(listing)
  }
}

// Withdrawing from the list, as the command does, gives the same Tally as withdrawing from the
// Tally. So the claims of `Tally.withdraw` on where the bytes move hold for the command too. This
// is only proved, and nothing calls it.
pub fn both_ways_agree(counted: Tally, list: PrefixList, withdrawn: [Prefix]) -> ProofOnly<Bool> {
  proved require can_withdraw(list, withdrawn)
  proved require every prefix: Prefix { not counted.lists(prefix) }
  claim succeeds and result

  var shorter = copy list, by_command = copy counted
  change_list(edit shorter, withdrawn, [])
  by_command.add_list(shorter)

  var by_library = copy counted
  by_library.add_list(list)
  for at, gone in withdrawn {
    invariant every prefix: Prefix {
      by_library.lists(prefix) == (list.prefixes.has(prefix) and not withdrawn[..at].has(prefix))
        and by_library.named(prefix)
          == if withdrawn[..at].has(prefix) { none } else { list.names.get(prefix) }
    }

    by_library.withdraw(gone)
  }

  prove every owner: Prefix? {
    by_command.bytes_owned_by(owner) == by_library.bytes_owned_by(owner)
  } by {
    rollups.same_owned_bytes(by_command, by_library, owner)
  }

  proof_only(are_alike(by_command, by_library))
}

// Whether they have the same records, prefixes and names, and put every byte in the same place.
pub spec fn are_alike(a: Tally, b: Tally) -> Bool {
  a.records() == b.records()
    and (every prefix: Prefix {
      a.lists(prefix) == b.lists(prefix) and a.named(prefix) == b.named(prefix)
    })
    and every owner: Prefix? { a.bytes_owned_by(owner) == b.bytes_owned_by(owner) }
}
