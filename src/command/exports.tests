// Builds the inputs of this folder's generated tests.

import /src/main { mark }

// How a file begins, and how its lines end.
pub data Format { is_marked: Bool = false, is_crlf: Bool = false }

// Returns the text of a file that has these lines.
pub fn file_of(lines: [Text], format: Format = Format {}) -> Text {
  var text: Text = if format.is_marked { mark } else { "" }
  for line in lines {
    text.add("{line}{if format.is_crlf { "\r\n" } else { "\n" }}")
  }

  text
}

// A good line of records.
pub type Entry = flow(is_listed: Bool, bytes: u16) | blank | comment
pub type Entries = List<Entry> where it.size <= 12

pub fn Entry.line(self) -> Text {
  match self {
    :flow(true, bytes) => "10.9.0.1 {bytes}"
    :flow(false, bytes) => "11.0.0.1,{bytes}"
    :blank => ""
    :comment => "# 10.0.0.1 5"
  }
}

pub fn lines_of(entries: [Entry]) -> List<Text> { entries.map(entry => entry.line()) }
