// Customers' names, and the prefixes that they're given.

pub module

import ./prefixes { Prefix }

const name_bytes = ascii_set_where(c => c.is_letter() or c.is_digit() or c is '-' | '_' | '.')

// No name needs quotes in CSV, or can be taken for a bill's "(unassigned)" or "(unmatched)".
pub type Name = Text where is_name(it)

fn is_name(text: [u8]) -> Bool {
  text.first() is some(first) and first.is_letter() and text.all(c => name_bytes.has(c))
}

pub fn parse_name(text: [u8]) -> Name? { Name.of(try text.utf8()) }

// A line of the list.
pub data Listing { prefix: Prefix, name: Name? = none }
