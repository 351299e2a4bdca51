// Splits one of the command's inputs into lines, and says which line any trouble is on.

import io
import system
import ./customers { Clash }
import ./lines
import ./traffic

// A line that's refused or has no end. `name` is its input's.
pub data BadInput { name: Text, line_number: Int, reason: Text }

pub BadInput is Shown {
  fn text(self) -> Text { "{@name}:{@line_number}: {@reason}" }
}

// Hands on each line that ends in LF. The CR of a CR LF is left on, since src/lines.stet takes it
// for space. Stops at the first line that's refused or has no end, and says where it is.
pub fn read_lines(
  take input: io.Reader,
  handle: fn([u8]) fails lines.BadLine | Clash | traffic.TooManyBytes,
) {
  proved require input.position() == 0 and input.end == system.no_limit

  // Input that stops partway through a line is never accepted.
  claim never uses files except [files.read]
  claim every contents: List<u8> {
    if succeeds and io.holds(input.name, contents) { is_whole(contents) }
  }

  name = copy input.name
  var line_number = 1
  while find_line_end(edit input) is some(end) {
    decreases Size.largest() - input.position()
    invariant input.name == name and input.end == system.no_limit
    invariant (line_number == 1) == (input.position() == 0) and line_number >= 1
    invariant every contents: List<u8> {
      if io.holds(name, contents) and input.position() > 0 {
        contents.get(input.position() - 1) == '\n'
      }
    }

    handle(without_byte_order_mark(input.buffered()[..end])) catch e {
      reason: Text = match e {
        lines.BadLine(bad) => bad.message
        Clash(clash) => "{clash}"
        traffic.TooManyBytes(_) => "the total is over 2^63 - 1 bytes"
      }

      fail BadInput { name, line_number, reason }
    }

    input.skip(end + 1)
    line_number += 1
  }

  // A mark with nothing after it was cut short too, unless it's the whole input.
  rest = if line_number == 1 { without_byte_order_mark(input.buffered()) } else { input.buffered() }
  if not rest.is_empty() {
    reason = "the last line has no line end, so the input may be cut short"
    fail BadInput { name, line_number, reason }
  }
}

// Reads until an LF is buffered, and returns where it is, or none if the input ends first.
fn find_line_end(edit input: io.Reader) -> Size? {
  claim input.position() == (old input).position()

  var searched = 0
  while input.fill(searched + 1) > searched {
    decreases Size.largest() - searched

    if input.buffered()[searched..].find('\n') is some(at) { return searched + at }
    searched = input.buffered().size
  }

  none
}

// Only one is dropped, but from any line, since joined files may each have begun with one.
fn without_byte_order_mark(line: [u8]) -> [u8] { line.strip_prefix("\u{feff}") else line }

// Whether an input is empty, has only a byte order mark, or ends in LF.
spec fn is_whole(contents: [u8]) -> Bool {
  contents.is_empty() or contents == [0xef, 0xbb, 0xbf] or contents.last() == '\n'
}
