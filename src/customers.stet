// Customers' names, and the prefixes that they're given.

pub module

import ./prefixes { Prefix }

const name_bytes = ascii_set_where(c => c.is_letter() or c.is_digit() or c is '-' | '_' | '.')

// No name needs quotes in CSV, or can be taken for a bill's "(unassigned)" or "(unmatched)".
pub type Name = Text where is_name(it)

fn is_name(text: [u8]) -> Bool {
  claim result == is_name_text(text)

  text.first() is some(first) and first.is_letter() and text.all(c => name_bytes.has(c))
}

pub spec fn is_name_text(text: [u8]) -> Bool {
  text.size > 0 and every at, c in text {
    c is 'a'..='z' | 'A'..='Z' or (at > 0 and c is '0'..='9' | '-' | '_' | '.')
  }
}

pub fn parse_name(text: [u8]) -> Name? {
  claim (result is not none) == is_name_text(text)
  claim if result is some(name) { name.bytes == text }

  Name.of(try text.utf8())
}

// A line of the list.
pub data Listing { prefix: Prefix, name: Name? = none }

// As an option's value, it's PREFIX or PREFIX=NAME.
pub Listing is Shown {
  fn text(self) -> Text {
    if @name is some(name) { "{@prefix}={name}" } else { "{@prefix}" }
  }
}

pub Listing is FromText {
  misfit = "must be a prefix such as 10.0.0.0/8, with no bits set past its length, or PREFIX=NAME"

  fn read(text: Str) -> Listing? {
    (before, after) = text.cut('=')
    prefix = try Prefix.parse(before)
    word = after else return Listing { prefix }
    Listing { prefix, name: try parse_name(word) }
  }
}

// A prefix was given two different names.
pub data Clash { prefix: Prefix, earlier: Name, later: Name }

pub Clash is Shown {
  fn text(self) -> Text { "{@prefix} is given to both {@earlier} and {@later}" }
}

// A list of prefixes and their names, with no records. It's built and edited here, so that a clash
// is found at its own line, and a Tally can still take the finished list all at once.
pub type PrefixList { pub readonly prefixes: List<Prefix>, pub readonly names: Map<Prefix, Name> }
  claim every prefix, _ in @names { @prefixes.has(prefix) }

pub fn PrefixList.new() -> PrefixList {
  claim result.prefixes.is_empty() and result.names.is_empty()

  PrefixList { prefixes: [], names: Map() }
}

// It fails with Clash if the prefix already has another name, and then nothing changes.
pub fn PrefixList.add(edit self, listing: Listing) fails Clash {
  claim fails == (old self).clashes_with(listing)
  claim if fails { identical(self, old self) } else { @is_extension(old self, listing) }

  if listing.name is some(name) {
    refuse_clash(@names, listing.prefix, name)
    @names[listing.prefix] = name
  }

  @prefixes.push(listing.prefix)
}

// Takes some prefixes off the list, and forgets their names. This is for the command, and
// src/changes.stet says why that doesn't use `Tally.withdraw`.
internal fn PrefixList.withdraw(edit self, withdrawn: [Prefix]) {
  spec before = old self
  claim every prefix: Prefix {
    @prefixes.has(prefix) == (before.prefixes.has(prefix) and not withdrawn.has(prefix))
      and @names.get(prefix) == if withdrawn.has(prefix) { none } else { before.names.get(prefix) }
  }

  if withdrawn.is_empty() { return }
  gone = Set.of(withdrawn)
  @prefixes.retain(prefix => not gone.has(prefix))
  for at, prefix in withdrawn {
    invariant every other: Prefix {
      @names.get(other) == if withdrawn[..at].has(other) { none } else { before.names.get(other) }
    }

    @names.swap_remove(prefix)
  }
}

// Whether this list is `before` with one more line.
pub spec fn PrefixList.is_extension(self, before: PrefixList, listing: Listing) -> Bool {
  @prefixes == before.prefixes + [listing.prefix] and every prefix: Prefix {
    @names.get(prefix)
      == if prefix == listing.prefix and listing.name is not none {
        listing.name
      } else {
        before.names.get(prefix)
      }
  }
}

pub spec fn PrefixList.clashes_with(self, listing: Listing) -> Bool {
  @names.get(listing.prefix) is some(earlier) and listing.name is some(later) and earlier != later
}

internal fn refuse_clash(names: Map<Prefix, Name>, prefix: Prefix, later: Name) fails Clash {
  if names.get(prefix) is some(earlier) and earlier != later {
    fail Clash { prefix, earlier, later }
  }
}
