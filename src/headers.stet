// Picks out the lines of column names in an export of records.

import ./lines

pub type Header =
  | awaited       // It's the next line that isn't blank or a comment.
  | found(Names)  // It's this line, which is kept without its line end.
  | absent        // None was asked for, or the input began with a record.

pub type Names = List<u8> where lines.could_be_names(it)

// Takes each line in turn, without its LF, and says whether it's the header or a repeat of it.
pub fn Header.passes_over(edit self, line: [u8]) -> Bool {
  // No record is passed over, alone or behind a bare CR.
  claim if result {
    lines.parse_record(line) fails and not lines.has_a_later_entry(line)
  }

  // Nor is a damaged one, if its address is still there.
  claim if result { not lines.holds_an_address(line) }

  // Only the first line that isn't blank can become the header, and then just it is passed over.
  claim result == @matches(line)
  claim if old self is :awaited and not lines.is_blank(line) {
    self is not :awaited and result == lines.could_be_names(without_cr(line))
  } else {
    self == old self
  }

  proof if lines.could_be_names(without_cr(line)) { names_are_no_record(line) }
  match self {
    :absent => false
    :found(names) => without_cr(line) == names
    :awaited => {
      if lines.content_of(line) is :blank { return false }
      names = without_cr(line)
      self = if lines.could_be_names(names) { :found(copy names) } else { :absent }
      self is :found(_)
    }
  }
}

// Whether the header has been found, and is this line but for a CR at its end.
pub spec fn Header.matches(self, line: [u8]) -> Bool {
  self is :found(names) and names == without_cr(line)
}

fn without_cr(line: [u8]) -> [u8] { line.strip_suffix("\r") else line }

proof fn names_are_no_record(line: [u8]) {
  require lines.could_be_names(without_cr(line))

  claim lines.parse_record(line) fails and not lines.has_a_later_entry(line)
  claim not lines.holds_an_address(line)

  spec names = without_cr(line)
  prove line.trim() == names.trim()
  prove lines.uncommented(line).trim() == lines.uncommented(names).trim()
  prove not lines.is_blank(line)
  prove every start: Size, end: Size {
    if lines.is_address_at(lines.uncommented(line), start, end) {
      lines.is_address_at(lines.uncommented(names), start, end)
    }
  }
}
