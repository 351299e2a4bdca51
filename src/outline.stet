// Draws a Tally as a trimmed tree. Whatever is trimmed is added up on a line of its own, so the
// lines under any line add up to it.

pub module

import unicode
import ./prefixes { Prefix }
import ./rollups { Tally }

// `top` is how many children to name under each line, and `depth` is how many levels to show.
pub data Trim { top: Size, depth: Size }

type Line { label: Text, bytes: Int, parts: List<Line> = [] }

// Draws the tree under any prefix, or with none the whole tree. Shares are of its first line.
pub fn draw(tally: Tally, root: Prefix?, trim: Trim) -> Text {
  first = if root is some(prefix) {
    prefix_line(tally, prefix, trim)
  } else {
    total_line(tally, trim)
  }

  var rows: List<List<Text>> = [["bytes", "share", "prefix"]]
  push_rows(edit rows, first, whole: first.bytes, branch: "", indent: "")
  unicode.format_table(rows, [:right, :right])
}

fn total_line(tally: Tally, trim: Trim) -> Line {
  var line = Line { label: "total", bytes: tally.total() }
  if trim.depth > 0 {
    line.parts = child_lines(tally, none, trim.one_level_down())
    line.parts.push(unmatched_line(tally, trim.one_level_down()))
  }

  line
}

fn prefix_line(tally: Tally, prefix: Prefix, trim: Trim) -> Line {
  decreases 2 * trim.depth

  direct = tally.direct(prefix)
  label = if direct is none { "{prefix} (not listed)" } else { "{prefix}" }
  var line = Line { label, bytes: tally.rollup(prefix) }
  if trim.depth > 0 {
    line.parts = child_lines(tally, prefix, trim.one_level_down())
  }

  if line.parts.is_empty() { return line }

  // A prefix that isn't listed has no direct bytes. What its children leave belongs to a listed
  // prefix around it, or is unmatched.
  rest = if direct is some(bytes) {
    Line { label: "direct", bytes }
  } else {
    Line { label: "other", bytes: line.bytes - line.parts.sum(part => part.bytes) }
  }

  if rest.bytes > 0 { line.parts.push(rest) }
  line
}

fn child_lines(tally: Tally, parent: Prefix?, trim: Trim) -> List<Line> {
  decreases 2 * trim.depth + 1

  ranked = tally.heaviest_children(parent, Size.largest())
  var lines = ranked.first_items(trim.top).map(child => prefix_line(tally, child.prefix, trim))
  trimmed = ranked[lines.size..]
  if not trimmed.is_empty() {
    label = trimmed.size.with_noun("more prefix", "more prefixes")
    lines.push(Line { label, bytes: trimmed.sum(child => child.bytes) })
  }

  lines
}

fn unmatched_line(tally: Tally, trim: Trim) -> Line {
  var line = Line { label: "unmatched", bytes: tally.unmatched() }
  if trim.depth == 0 { return line }

  heaviest = tally.heaviest_unmatched(trim.top)
  line.parts = heaviest.map(each => Line { label: "{each.address}", bytes: each.bytes })
  rest = line.bytes - heaviest.sum(each => each.bytes)
  if rest > 0 {
    line.parts.push(Line { label: "other addresses", bytes: rest })
  }

  line
}

fn Trim.one_level_down(self) -> Trim { Trim { ..self, depth: @depth - 1 } }

// `branch` goes before this line's label, and `indent` before the branches of the lines under it.
fn push_rows(edit rows: List<List<Text>>, line: Line, whole: Int, branch: Str, indent: Str) {
  rows.push([line.bytes.with_commas(), share(line.bytes, whole), "{branch}{line.label}"])
  for at, part in line.parts {
    if at + 1 < line.parts.size {
      push_rows(edit rows, part, whole, "{indent}├─ ", "{indent}│  ")
    } else {
      push_rows(edit rows, part, whole, "{indent}└─ ", "{indent}   ")
    }
  }
}

fn share(bytes: Int, whole: Int) -> Text {
  if whole == 0 { "-" } else { "{(100.0 * F64(bytes) / F64(whole)).to_fixed(1)}%" }
}
