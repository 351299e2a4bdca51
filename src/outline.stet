// Draws a Tally as a trimmed tree. Whatever is trimmed is added up on a line of its own, so the
// lines under any line add up to it.

pub module

import unicode
import ./customers { Name }
import ./prefixes { Prefix }
import ./rollups { Subtotal, Tally }
import ./traffic { record_bytes_in }

// `top` is how many children to name under each line, and `depth` is how many levels to show.
pub data Trim { top: Size, depth: Size }

type Line { label: Text, bytes: Int, parts: List<Line> = [] }
  // Trimming hides no bytes. The lines under a line add up to it.
  claim @bytes >= 0 and (@parts.is_empty() or @parts.sum(part => part.bytes) == @bytes)

// Draws the tree under any prefix, or with none the whole tree. Shares are of its first line.
pub fn draw(tally: Tally, root: Prefix?, trim: Trim) -> Text {
  // What's laid out is a heading, and then a row for each line of the tree.
  claim before unicode.format_table(table_rows, _) {
    any first_line(_, asked, limits) returned tree {
      asked == root
        and limits == trim
        and table_rows.size == 1 + tree.with_those_under().size
        and every at, line in tree.with_those_under() { is_row_of(table_rows[1 + at], line) }
    }
  }

  first = first_line(tally, root, trim)
  var rows: List<List<Text>> = [["bytes", "share", "prefix"]]
  push_rows(edit rows, first, whole: first.bytes, branch: "", indent: "")
  unicode.format_table(rows, [:right, :right])
}

fn first_line(tally: Tally, root: Prefix?, trim: Trim) -> Line {
  claim result.bytes == if root is some(prefix) { tally.rollup(prefix) } else { tally.total() }

  if root is some(prefix) { prefix_line(tally, prefix, trim) } else { total_line(tally, trim) }
}

fn total_line(tally: Tally, trim: Trim) -> Line {
  claim result.parts.is_empty() == (trim.depth == 0)

  if trim.depth == 0 { return Line { label: "total", bytes: tally.total() } }

  var parts = child_lines(tally, none, trim.one_level_down())
  parts.push(unmatched_line(tally, trim.one_level_down()))
  proof rollups.no_byte_is_lost(tally)
  Line { label: "total", bytes: tally.total(), parts }
}

fn prefix_line(tally: Tally, prefix: Prefix, trim: Trim) -> Line {
  decreases 2 * trim.depth
  claim result.bytes == record_bytes_in(tally.records(), prefix)
  claim if tally.lists(prefix) { result.is_labeled(prefix, tally.name_of(prefix)) }
  claim result.parts.is_empty() == (trim.depth == 0 or tally.children(prefix).is_empty())

  direct = tally.direct(prefix)
  label = if direct is none { "{prefix} (not listed)" } else { listed_label(tally, prefix) }
  rollup = tally.rollup(prefix)
  if trim.depth == 0 { return Line { label, bytes: rollup } }

  var parts = child_lines(tally, prefix, trim.one_level_down())
  if parts.is_empty() { return Line { label, bytes: rollup } }

  // A prefix that isn't listed has no direct bytes. What its children leave belongs to a listed
  // prefix around it, or is unmatched.
  proof rollups.children_never_exceed_parent(tally, prefix)
  prove every part in parts { part.bytes >= 0 }
  prove 0 <= parts.sum(part => part.bytes) <= rollup
  rest = if direct is some(bytes) {
    proof rollups.parent_is_sum_of_parts(tally, prefix)
    Line { label: "direct", bytes }
  } else {
    Line { label: "other", bytes: rollup - parts.sum(part => part.bytes) }
  }

  if rest.bytes > 0 { parts.push(rest) }
  Line { label, bytes: rollup, parts }
}

fn listed_label(tally: Tally, prefix: Prefix) -> Text {
  if tally.name_of(prefix) is some(name) { "{prefix} {name}" } else { "{prefix}" }
}

fn child_lines(tally: Tally, parent: Prefix?, trim: Trim) -> List<Line> {
  decreases 2 * trim.depth + 1
  spec children = tally.children(parent)
  claim result.sum(line => line.bytes) == children.sum(child => child.bytes)

  // The heaviest are named, each beside its own rollup, and the rest share one line.
  spec heaviest = tally.heaviest_children(parent, Size.largest())
  claim result.size == min(children.size, trim.top + 1)
  claim every at in 0..min(heaviest.size, trim.top) { result[at].shows(tally, heaviest[at]) }

  ranked = tally.heaviest_children(parent, Size.largest())
  var lines = List<Line>()
  for at, child in ranked.first_items(trim.top) {
    invariant lines.size == at
    invariant every done in 0..at { lines[done].shows(tally, ranked[done]) }
    invariant lines.sum(line => line.bytes) == ranked[..at].sum(each => each.bytes)

    lines.push(prefix_line(tally, child.prefix, trim))
  }

  trimmed = ranked[lines.size..]
  if not trimmed.is_empty() {
    label = trimmed.size.with_noun("more prefix", "more prefixes")
    lines.push(Line { label, bytes: bytes_of(trimmed) })
  }

  lines
}

fn bytes_of(subtotals: [Subtotal]) -> Int {
  proved require every subtotal in subtotals { subtotal.bytes >= 0 }
  proved require subtotals.sum(subtotal => subtotal.bytes) <= Int.max_value()

  subtotals.sum(subtotal => subtotal.bytes)
}

spec fn Line.shows(self, tally: Tally, child: Subtotal) -> Bool {
  @is_labeled(child.prefix, tally.name_of(child.prefix)) and @bytes == child.bytes
}

spec fn Line.is_labeled(self, prefix: Prefix, name: Name?) -> Bool {
  if name is some(own) { @label == "{prefix} {own}" } else { @label == "{prefix}" }
}

fn unmatched_line(tally: Tally, trim: Trim) -> Line {
  claim result.bytes == tally.bytes_owned_by(none)

  // The heaviest addresses are named, each beside its own total.
  claim if trim.depth > 0 {
    every at, each in tally.heaviest_unmatched(trim.top) {
      result.parts.get(at) is some(part)
        and part.label == "{each.address}"
        and part.bytes == each.bytes
    }
  }

  bytes = tally.unmatched()
  if trim.depth == 0 { return Line { label: "unmatched", bytes } }

  heaviest = tally.heaviest_unmatched(trim.top)
  var parts = heaviest.map(each => Line { label: "{each.address}", bytes: each.bytes })
  rest = bytes - heaviest.sum(each => each.bytes)
  if rest > 0 { parts.push(Line { label: "other addresses", bytes: rest }) }
  Line { label: "unmatched", bytes, parts }
}

fn Trim.one_level_down(self) -> Trim {
  require @depth > 0

  Trim { ..self, depth: @depth - 1 }
}

// `branch` goes before this line's label, and `indent` before the branches of the lines under it.
fn push_rows(edit rows: List<List<Text>>, line: Line, whole: Int, branch: Str, indent: Str) {
  // No line is dropped or repeated, and each has its own bytes beside its own label.
  spec all = line.with_those_under()
  claim rows.size == (old rows).size + all.size and (old rows).is_prefix_of(rows)
  claim every at, each in all { is_row_of(rows[(old rows).size + at], each) }

  rows.push([line.bytes.with_commas(), share(line.bytes, whole), "{branch}{line.label}"])
  for at, part in line.parts {
    spec done = [line] + line.parts[..at].flat_map(each => each.with_those_under())

    invariant rows.size == (old rows).size + done.size and (old rows).is_prefix_of(rows)
    invariant every i, each in done { is_row_of(rows[(old rows).size + i], each) }

    if at + 1 < line.parts.size {
      push_rows(edit rows, part, whole, "{indent}├─ ", "{indent}│  ")
    } else {
      push_rows(edit rows, part, whole, "{indent}└─ ", "{indent}   ")
    }
  }
}

// A line and all that are under it, from top to bottom.
spec fn Line.with_those_under(self) -> [Line] {
  [self] + @parts.flat_map(part => part.with_those_under())
}

spec fn is_row_of(row: [Text], line: Line) -> Bool {
  row.size == 3 and row[0] == decimal_with_commas(line.bytes) and row[2].ends_with(line.label)
}

fn share(bytes: Int, whole: Int) -> Text {
  if whole == 0 { "-" } else { "{(100.0 * F64(bytes) / F64(whole)).to_fixed(1)}%" }
}
