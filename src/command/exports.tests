// Generated files of records, for the tests in this folder.

import /src/main { mark }

// A line of records, and each way that one can be bad.
pub type Entry = flow(is_listed: Bool, bytes: u16) | blank | comment
pub type Entries = List<Entry> where it.size <= 12

pub fn Entry.line(self) -> Text {
  match self {
    :flow(true, bytes) => "10.9.0.1 {bytes}"
    :flow(false, bytes) => "11.0.0.1,{bytes}"
    :blank => ""
    :comment => "# 10.0.0.1 5"
  }
}

pub fn ended(texts: [Text]) -> Text { texts.map(text => "{text}\n").join("") }

pub type Source = list_file | records_file | standard_input

pub data Export { is_marked: Bool, is_crlf: Bool, entries: Entries }

pub fn Export.text(self, source: Source) -> Text {
  var text: Text = if @is_marked { mark } else { "" }
  for entry in @entries {
    text.add(match entry {
      :flow(_, bytes) if source is :list_file => "10.{bytes % 256}.0.0/16"
      else => entry.line()
    })

    text.add(if @is_crlf { "\r\n" } else { "\n" })
  }

  text
}
