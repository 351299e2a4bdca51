// Reads the lines of a prefix list and of a file of records. In both, # starts a comment.

pub module

import ./prefixes { Address, Prefix }
import ./traffic { ByteCount, Record }

pub table BadLine | message: Str {
  bad_prefix      | "expected a prefix such as 10.0.0.0/8, with no bits set past its length"
  bad_address     | "expected an IPv4 or IPv6 address"
  bad_count       | "expected one byte count after the address, from 0 to 2^63 - 1"
}

const separators = ascii_set(" \t,")

// Reads a line such as "10.0.0.0/8". Returns none if it's blank.
pub fn parse_prefix(line: [u8]) -> Prefix? fails BadLine {
  text = try content_of(line)
  prefix = Prefix.parse(text) else fail BadLine.bad_prefix
  prefix
}

// Reads a line such as "10.0.0.1 1500" or "10.0.0.1,1500". Returns none if it's blank.
pub fn parse_record(line: [u8]) -> Record? fails BadLine {
  text = try content_of(line)
  address_end = text.find_in(separators) else text.size
  address = Address.parse(text[..address_end]) else fail BadLine.bad_address

  rest = text[address_end..].trim_start()
  digits = (rest.strip_prefix(",") else rest).trim_start()
  bytes = digits.parse_digits(10) else fail BadLine.bad_count
  Record { address, bytes: ByteCount(bytes) }
}

// Returns a line without its comment and the space around it, or none if nothing is left.
fn content_of(line: [u8]) -> [u8]? {
  (before, comment) = line.cut('#')

  // A file whose lines end in a bare CR arrives as one line. Keeping such a comment has that line
  // refused, where dropping it would silently drop the rest of the file.
  hides_lines = comment is some(text) and text.trim_end().has('\r')
  content = if hides_lines { line } else { before.trim() }
  if content.is_empty() { none } else { content }
}
