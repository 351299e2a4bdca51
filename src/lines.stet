// Reads the lines of a prefix list and of a file of records. In both, # starts a comment at the
// start of a line, or after a blank or a tab.

pub module

part proofs/lines

import addr
import ./customers { Listing, Name, is_name_text }
import ./prefixes { Address, Prefix, is_prefix_text }
import ./traffic { ByteCount, Record }

pub table BadLine | message: Str {
  bad_prefix      | "expected a prefix such as 10.0.0.0/8, with no bits set past its length"
  bad_address     | "expected an IPv4 or IPv6 address"
  bad_count       | "expected one byte count after the address, from 0 to 2^63 - 1"
  bad_name        | "expected one customer name after the prefix"
}

const blanks = ascii_set(" \t")
const separators = ascii_set(" \t,")
internal const line_ends = ascii_set("\r\n")

// Reads a line such as "10.0.0.0/8", which can't have a name. Returns none if it's blank.
pub fn parse_prefix(line: [u8]) -> Prefix? fails BadLine {
  claim never panics
  claim if has_a_later_entry(line) { fails }

  // Only a blank line is skipped. Any other is read if all of it is a prefix, and refused if not.
  spec written = uncommented(line).trim()
  claim (succeeds and result is none) == is_blank(line)
  claim succeeds == (is_blank(line) or (is_prefix_text(written) and not hides_a_line(line)))
  claim if succeeds and result is some(found) { found.is_spelled(written) }

  match content_of(line) {
    :blank => none
    :text(text) => some(Prefix.parse(text) else fail BadLine.bad_prefix)
    :hidden_line => fail BadLine.bad_prefix
  }
}

// Reads a line such as "10.1.0.0/16 acme" or "10.0.0.0/8". Returns none if it's blank.
pub fn parse_listing(line: [u8]) -> Listing? fails BadLine {
  claim never panics
  claim if has_a_later_entry(line) { fails }

  // Only a blank line is skipped. Any other is read if all of it is a listing, and refused if not.
  spec written = uncommented(line).trim()
  claim (succeeds and result is none) == is_blank(line)
  claim if succeeds and result is some(found) {
    is_listing_text(written, found) and not hides_a_line(line)
  }

  claim every listing: Listing {
    if is_listing_text(written, listing) and not hides_a_line(line) {
      succeeds and result == listing
    }
  }

  proof listing_has_no_line_end(written)
  match content_of(line) {
    :blank => none
    :text(text) => read_listing(text)
    :hidden_line if Prefix.parse(cut_at_gap(line).0) is none => fail BadLine.bad_prefix
    :hidden_line => fail BadLine.bad_name
  }
}

fn read_listing(text: [u8]) -> Listing fails BadLine {
  claim if succeeds { is_listing_text(text, result) }
  claim every listing: Listing {
    if is_listing_text(text, listing) { succeeds and result == listing }
  }

  (first, rest) = cut_at_gap(text)
  prove every end: Size, start: Size, listing: Listing {
    if is_listing_at(text, end, start, listing) { first == text[..end] and rest == text[start..] }
  } by {
    prefix_has_no_separator_or_line_end(text[..end])
    gap_is_skipped(text[end..], start - end)
  }

  prefix = Prefix.parse(first) else fail BadLine.bad_prefix
  prove every other: Prefix {
    if other.is_spelled(first) { other == prefix }
  } by {
    prefixes.one_prefix_per_text(first, prefix, other)
  }

  name: Name? = if rest.is_empty() {
    none
  } else {
    customers.parse_name(rest) else fail BadLine.bad_name
  }

  prove is_listing_at(text, first.size, text.size - rest.size, Listing { prefix, name })
  Listing { prefix, name }
}

// Whether the text is the listing's prefix, a gap and its name, with nothing left over. If it has
// no name, it needn't have a gap.
pub spec fn is_listing_text(text: [u8], listing: Listing) -> Bool {
  any name_start in 0..=text.size {
    any prefix_end in 0..=name_start { is_listing_at(text, prefix_end, name_start, listing) }
  }
}

pub spec fn is_listing_at(text: [u8], prefix_end: Int, name_start: Int, listing: Listing) -> Bool {
  0 <= prefix_end <= name_start <= text.size
    and is_prefix_text(text[..prefix_end])
    and listing.prefix.is_spelled(text[..prefix_end])
    and is_gap(text[prefix_end..name_start])
    and if listing.name is some(name) {
      prefix_end < name_start
        and is_name_text(text[name_start..])
        and name.bytes == text[name_start..]
    } else {
      name_start == text.size
    }
}

// Reads a line such as "10.0.0.1 1500" or "10.0.0.1,1500". Returns none if it's blank.
pub fn parse_record(line: [u8]) -> Record? fails BadLine {
  claim never panics
  claim if has_a_later_entry(line) { fails }

  // Only a blank line is skipped. Any other is read if all of it is a record, and refused if not.
  spec written = uncommented(line).trim()
  claim (succeeds and result is none) == is_blank(line)
  claim if succeeds and result is some(found) {
    is_record_text(written, found) and not hides_a_line(line)
  }

  claim every record: Record {
    if is_record_text(written, record) and not hides_a_line(line) { succeeds and result == record }
  }

  match content_of(line) {
    :blank => none
    :text(text) => read_record(text)
    :hidden_line if Address.parse(cut_at_gap(line).0) is none => fail BadLine.bad_address
    :hidden_line => fail BadLine.bad_count
  }
}

fn read_record(text: [u8]) -> Record fails BadLine {
  claim if succeeds { is_record_text(text, result) }
  claim every record: Record {
    if is_record_text(text, record) { succeeds and result == record }
  }

  (first, rest) = cut_at_gap(text)
  proof record_is_cut_at_its_gap(text)
  address = Address.parse(first) else fail BadLine.bad_address
  bytes = rest.parse_digits(10) else fail BadLine.bad_count
  prove splits_into(text, first.size, text.size - rest.size, Record { address, bytes })
  Record { address, bytes: ByteCount(bytes) }
}

// Returns the text's first word, and all that follows the gap after it. A gap is blanks and tabs,
// with at most one comma among them.
internal inline fn cut_at_gap(text: [u8]) -> ([u8], [u8]) {
  end = text.find_in(separators) else text.size
  rest = text[end..].trim_start_chars(blanks)
  (text[..end], (rest.strip_prefix(",") else rest).trim_start_chars(blanks))
}

// Whether the text is the record's address, a gap and its byte count, with nothing left over.
pub spec fn is_record_text(text: [u8], record: Record) -> Bool {
  any count_start in 0..text.size {
    any address_end in 0..count_start { splits_into(text, address_end, count_start, record) }
  }
}

pub spec fn splits_into(text: [u8], address_end: Int, count_start: Int, record: Record) -> Bool {
  0 <= address_end < count_start < text.size
    and record.address.is_spelled(text[..address_end])
    and is_gap(text[address_end..count_start])
    and text[count_start..].parse_digits(10) == record.bytes
}

// Whether this is blanks and tabs, with at most one comma among them.
pub spec fn is_gap(text: [u8]) -> Bool {
  every at, c in text {
    c is ' ' | '\t' or (c == ',' and every earlier in 0..at { text[earlier] != ',' })
  }
}

pub spec fn uncommented(line: [u8]) -> [u8] {
  opaque

  claim result.is_prefix_of(line)
  claim result.size == line.size or starts_comment(line, result.size)
  claim every at in 0..result.size { not starts_comment(line, at) }

  // A comment never cuts a word short.
  claim if result.size < line.size and result.last() is some(last) { last.is_space() }

  line[..range_list(0, line.size).find_where(at => starts_comment(line, at)) else line.size]
}

pub spec fn starts_comment(line: [u8], at: Int) -> Bool {
  line.get(at) == '#' and (at == 0 or line[at - 1] is ' ' | '\t')
}

// Whether the comment has a CR or an LF with more than space after it.
pub spec fn hides_a_line(line: [u8]) -> Bool {
  comment = line[uncommented(line).size..]
  any at, c in comment {
    not c.is_space() and (comment[..at].has('\r') or comment[..at].has('\n'))
  }
}

// Whether the text goes on past the end of a line that has something on it, to more than a comment.
// Reading that as one line would drop an entry, or make one up from the parts of two.
pub spec fn has_a_later_entry(text: [u8]) -> Bool {
  any end, c in text {
    c is '\r' | '\n'
      and not text[..end].trim().is_empty()
      and not uncommented(text[end..]).trim().is_empty()
  }
}

pub spec fn is_blank(line: [u8]) -> Bool {
  not hides_a_line(line) and every c in uncommented(line) { c.is_space() }
}

// Several lines arrive as one if they end in a bare CR, or if a caller didn't split them. A comment
// on the first would then hide the rest, so the parsers refuse it. They blame its first word if
// that's bad, and otherwise what follows that word.
internal type Content =
  | blank        // There's only space, and perhaps a comment.
  | text([u8])   // This is the line without its comment and the space around it.
  | hidden_line  // The comment has a line end in it, with more than space after that.

internal fn content_of(line: [u8]) -> Content {
  claim (result is :blank) == is_blank(line)
  claim (result is :hidden_line) == hides_a_line(line)
  claim if result is :text(text) { text == uncommented(line).trim() }
  claim if has_a_later_entry(line) {
    result is :hidden_line or (result is :text(text) and (text.has('\r') or text.has('\n')))
  } by {
    later_entry_shows(line)
  }

  (before, comment) = cut_comment(line)
  if comment.trim_end().find_in(line_ends) is not none { return :hidden_line }
  text = before.trim()
  if text.is_empty() { :blank } else { :text(text) }
}

// Returns what comes before the line's comment, and then the comment with its #, if there is one.
internal inline fn cut_comment(line: [u8]) -> ([u8], [u8]) {
  claim result.0 == uncommented(line) and result.1 == line[result.0.size..]

  var at = line.find_or_end('#')
  while 0 < at < line.size and not blanks.has(line[at - 1]) {
    invariant at == line.size or line[at] == '#'

    // Each # so far was part of a word.
    invariant every earlier in 0..at { not starts_comment(line, earlier) }

    at += 1 + line[at + 1..].find_or_end('#')
  }

  (line[..at], line[at..])
}
