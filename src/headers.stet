// Picks out the lines of column names in an export of records.

import ./lines

pub type Header =
  | awaited          // It's the next line that isn't blank or a comment.
  | found(List<u8>)  // It's this line, which is kept without its line end.
  | absent           // None was asked for, or the input began with a record.

// Takes each line in turn, without its LF, and says whether it's the header or a repeat of it.
pub fn Header.passes_over(edit self, line: [u8]) -> Bool {
  match self {
    :absent => false
    :found(names) => without_cr(line) == names
    :awaited => {
      if lines.content_of(line) is none { return false }
      names = without_cr(line)
      self = if lines.could_be_names(names) { :found(copy names) } else { :absent }
      self is :found(_)
    }
  }
}

fn without_cr(line: [u8]) -> [u8] { line.strip_suffix("\r") else line }
