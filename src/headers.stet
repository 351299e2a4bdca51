// Decides what column names are, and picks out the lines of them in an export of records.

part proofs/headers

import addr
import ./lines
import ./prefixes { Address }
import ./traffic { Record }

const run_bytes = ascii_set_where(c => c.is_letter() or c.is_digit() or c is '.' | ':')

pub type Header =
  | awaited       // It's the next line that isn't blank or a comment.
  | found(Names)  // It's this line, which is kept without its line end.
  | absent        // None was asked for, or the input began with a record.

pub type Names = List<u8> where could_be_names(it)

// Takes each line in turn, without its LF, and says whether it's the header or a repeat of it.
pub fn Header.passes_over(edit self, line: [u8]) -> Bool {
  // No record is passed over, alone or behind a bare CR.
  claim if result {
    lines.parse_record(line) fails and not lines.has_a_later_entry(line)
  }

  // Nor is a damaged one, if its address is still there.
  claim if result { not holds_an_address(line) }

  // Only the first line that isn't blank can become the header, and then just it is passed over.
  claim result == @matches(line)
  claim if old self is :awaited and not lines.is_blank(line) {
    self is not :awaited and result == could_be_names(without_cr(line))
  } else {
    self == old self
  }

  proof if could_be_names(without_cr(line)) { names_are_no_record(line) }
  match self {
    :absent => false
    :found(names) => without_cr(line) == names
    :awaited => {
      if lines.content_of(line) is :blank { return false }
      names = without_cr(line)
      self = if could_be_names(names) { :found(copy names) } else { :absent }
      self is :found(_)
    }
  }
}

// Whether the header has been found, and is this line but for a CR at its end.
pub spec fn Header.matches(self, line: [u8]) -> Bool {
  self is :found(names) and names == without_cr(line)
}

fn without_cr(line: [u8]) -> [u8] { line.strip_suffix("\r") else line }

// Whether a line could be column names. A record can't, even a bad one, and nor can several lines
// that end in a bare CR, since passing over those would lose their bytes.
fn could_be_names(line: [u8]) -> Bool {
  claim if result { not holds_an_address(line) }
  claim if result {
    every record: Record {
      not lines.is_record_text(lines.uncommented(line).trim(), record)
    }
  }

  :text(text) = lines.content_of(line) else return false
  line.trim().find_in(lines.line_ends) is none
    and find_address(line) is none
    and not looks_like_a_record(text)
}

// Whether the text is a word with a . or a : in it and then a count of any length. A record is,
// even if its address is mistyped.
fn looks_like_a_record(text: [u8]) -> Bool {
  claim every record: Record {
    if lines.is_record_text(text, record) { result }
  }

  (first, rest) = lines.cut_at_gap(text)
  proof lines.record_is_cut_at_its_gap(text)
  proof address_has_a_dot_or_colon(first)

  // A count that was cut short may have run into the next export's comment.
  (count, _) = rest.cut('#')
  (first.has('.') or first.has(':')) and not count.is_empty() and count.all(c => c.is_digit())
}

// Returns the first address that's anywhere in the line, outside its comment.
fn find_address(line: [u8]) -> Address? {
  claim (result is not none) == holds_an_address(line)

  (text, _) = lines.cut_comment(line)
  var start = 0
  while start < text.size {
    decreases text.size - start
    invariant start == 0 or start > text.size or not is_run_byte(text[start - 1])
    invariant every from: Size, to: Size {
      if from < start { not is_address_at(text, from, to) }
    }

    end = text.skip(start, run_bytes)
    if start < end and Address.parse(text[start..end]) is some(address) {
      prove is_address_at(text, start, end)
      return address
    }

    start = end + 1
  }

  none
}

// Whether, outside the comment, some whole run of ASCII letters, digits, . and : is an address.
pub spec fn holds_an_address(line: [u8]) -> Bool {
  text = lines.uncommented(line)
  any end in 0..=text.size {
    any start in 0..end { is_address_at(text, start, end) }
  }
}

pub spec fn is_address_at(text: [u8], start: Int, end: Int) -> Bool {
  0 <= start < end <= text.size
    and addr.parse_spec(text[start..end]) is not none
    and (every at in start..end { is_run_byte(text[at]) })
    and (start == 0 or not is_run_byte(text[start - 1]))
    and (end == text.size or not is_run_byte(text[end]))
}

pub spec fn is_run_byte(c: u8) -> Bool { c is 'a'..='z' | 'A'..='Z' | '0'..='9' | '.' | ':' }
