import ./helpers { Block, Depth, Spot, TwoBits, prefix, record }
import ./traffic { Record }

fn sample() -> Tally {
  var tally = Tally.new()
  listed = [
    "10.0.0.0/8", "10.1.0.0/16", "10.1.2.0/24", "10.2.0.0/16", "10.3.0.0/16", "2001:db8::/32",
  ]
  tally.add_prefixes(listed.map(text => prefix(text)))
  tally.add_record(record("10.1.2.3", 100))
  tally.add_record(record("10.2.0.1", 400))
  tally.add_record(record("10.3.0.1", 50))
  tally.add_record(record("10.4.0.1", 150))
  tally.add_record(record("2001:db8::1", 1000))
  for text in ["8.8.8.8", "9.9.9.9", "::1"] { tally.add_record(record(text, 100)) }
  tally
}

test "the heaviest lines are named, and the rest are added up" {
  expect draw(sample(), none, Trim { top: 2, depth: 3 }) == """
    bytes   share  prefix
    2,000  100.0%  total
    1,000   50.0%  ├─ 2001:db8::/32
      700   35.0%  ├─ 10.0.0.0/8
      400   20.0%  │  ├─ 10.2.0.0/16
      100    5.0%  │  ├─ 10.1.0.0/16
      100    5.0%  │  │  └─ 10.1.2.0/24
       50    2.5%  │  ├─ 1 more prefix
      150    7.5%  │  └─ direct
      300   15.0%  └─ unmatched
      100    5.0%     ├─ 8.8.8.8
      100    5.0%     ├─ 9.9.9.9
      100    5.0%     └─ other addresses

    """
}

test "a tree can start at a prefix that isn't listed, and stop at a depth" {
  expect draw(sample(), prefix("8.0.0.0/6"), Trim { top: 5, depth: 1 }) == """
    bytes   share  prefix
      900  100.0%  8.0.0.0/6 (not listed)
      700   77.8%  ├─ 10.0.0.0/8
      200   22.2%  └─ other

    """
}

test "with no bytes there are no shares" {
  expect draw(Tally.new(), none, Trim { top: 5, depth: 3 }) == """
    bytes  share  prefix
        0      -  total
        0      -  └─ unmatched

    """
}

test "a line that would be 0 is left out, unless it names something" {
  var tally = Tally.new()
  tally.add_prefixes(["10.0.0.0/8", "10.1.0.0/16", "10.2.0.0/16"].map(text => prefix(text)))
  tally.add_record(record("10.1.0.1", 1))
  tally.add_record(record("9.9.9.9", 1))
  expect draw(tally, none, Trim { top: 5, depth: 3 }) == """
    bytes   share  prefix
        2  100.0%  total
        1   50.0%  ├─ 10.0.0.0/8
        1   50.0%  │  ├─ 10.1.0.0/16
        0    0.0%  │  └─ 10.2.0.0/16
        1   50.0%  └─ unmatched
        1   50.0%     └─ 9.9.9.9

    """
  expect draw(tally, prefix("10.0.0.0/9"), Trim { top: 0, depth: 3 }) == """
    bytes   share  prefix
        1  100.0%  10.0.0.0/9 (not listed)
        1  100.0%  └─ 2 more prefixes

    """
}

test "the printed lines under a line add up to it" (
  blocks: List<Block>,
  records: List<(Spot, u32)>,
  root: Block?,
  top: TwoBits,
  depth: Depth,
) {
  var tally = Tally.new()
  tally.add_prefixes(blocks.map(block => block.prefix()))
  for (spot, bytes) in records { tally.add_record(Record { address: spot.address(), bytes }) }
  under = root.map(block => block.prefix())
  rows = draw(tally, under, Trim { top, depth }).lines()[1..].map(text => read_row(text))

  expect rows[0].bytes == if under is some(block) { tally.rollup(block) } else { tally.total() }
  for at, row in rows {
    expect row.bytes >= 0 and row.level <= depth
    after = rows[at + 1..]
    below = after[..after.find_where(other => other.level <= row.level) else after.size]
    parts = below.filter(other => other.level == row.level + 1)
    if not below.is_empty() { expect parts.sum(part => part.bytes) == row.bytes }
  }
}

type Row { bytes: Int, level: Int }

fn read_row(text: Str) -> Row {
  (digits, some(rest)) = text.trim_start().cut(' ') else panic("no share")
  (_, some(tree)) = rest.trim_start().cut(' ') else panic("no label")
  (indent, label) = tree.cut_text("─")
  Row {
    bytes: digits.replace(",", "").to_int() else panic("no count"),
    level: if label is none { 0 } else { indent.char_count() / 3 + 1 },
  }
}
