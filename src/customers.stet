// Customers' names, and the prefixes that they're given.

pub module

import ./prefixes { Prefix }

const name_bytes = ascii_set_where(c => c.is_letter() or c.is_digit() or c is '-' | '_' | '.')

// No name needs quotes in CSV, or can be taken for a bill's "(unassigned)" or "(unmatched)".
pub type Name = Text where is_name(it)

fn is_name(text: [u8]) -> Bool {
  text.first() is some(first) and first.is_letter() and text.all(c => name_bytes.has(c))
}

pub fn parse_name(text: [u8]) -> Name? { Name.of(try text.utf8()) }

// A line of the list.
pub data Listing { prefix: Prefix, name: Name? = none }

// A prefix was given two different names.
pub data Clash { prefix: Prefix, earlier: Name, later: Name }

pub Clash is Shown {
  fn text(self) -> Text { "{@prefix} is given to both {@earlier} and {@later}" }
}

// Gathers the lines of a list, so that a clash is found at its own line, and a Tally can still take
// them all at once.
pub type PrefixList { pub readonly prefixes: List<Prefix>, pub readonly names: Map<Prefix, Name> }

pub fn PrefixList.new() -> PrefixList { PrefixList { prefixes: [], names: Map() } }

// It fails with Clash if the prefix already has another name, and then nothing changes.
pub fn PrefixList.add(edit self, listing: Listing) fails Clash {
  if listing.name is some(name) {
    refuse_clash(@names, listing.prefix, name)
    @names[listing.prefix] = name
  }

  @prefixes.push(listing.prefix)
}

internal fn refuse_clash(names: Map<Prefix, Name>, prefix: Prefix, later: Name) fails Clash {
  if names.get(prefix) is some(earlier) and earlier != later {
    fail Clash { prefix, earlier, later }
  }
}
