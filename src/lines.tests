import addr
import ./helpers { named, prefix, record, unnamed }

test "a blank line or a comment holds nothing" {
  line = each("", " \t", "# 10.0.0.1 5", "  #")
  expect parse_prefix(line) is none and parse_record(line) is none and parse_listing(line) is none
}

test "a prefix may have space and a comment around it" {
  expect parse_prefix(each("10.0.0.0/8", " 10.0.0.0/8\t# Acme")) == prefix("10.0.0.0/8")
  expect parse_prefix(each("10.1.0.0/8", "10.0.0.0/8 11.0.0.0/8", "Acme")) fails :bad_prefix
}

test "a record reads back" (address: addr.Addr, bytes: ByteCount) {
  separator = each(" ", "\t", ",", " , ", "   ")
  expect parse_record("{address}{separator}{bytes}") == record("{address}", bytes)
}

test "a record without a whole address is refused" {
  line = each("address,bytes", "10.0.0 5", "10.0.0.0/8 5", "010.0.0.1 5", "10.0.0.1:80 5", ",5")
  expect parse_record(line) fails :bad_address
}

test "a count is never read in part" {
  count = each("", "-5", "+5", "1,500", "1 500", "1.5", "5k", ",,5", "9223372036854775808")
  expect parse_record("10.0.0.1 {count}") fails :bad_count
  expect parse_record("::1 9223372036854775807 # the most") == record("::1", Int.max_value())
}

test "a comment can't hide lines that end in a bare CR" {
  expect parse_record("# flows\r10.0.0.1 5\r") fails :bad_address
  expect parse_record("10.0.0.1 5 # first\r10.0.0.2 5") fails :bad_count
  expect parse_prefix("# blocks\r10.0.0.0/8") fails :bad_prefix
}

test "a line whose comment hides another is refused for its first word, if that's bad" {
  expect parse_record("{each(" 10.0.0.1", "10.0.0")} 5 # a\rb") fails :bad_address
  expect parse_listing("{each(" 10.0.0.0/8", "10.1.0.0/8")} acme # a\rb") fails :bad_prefix
}

test "no line causes a panic" (line: List<u8>) {
  _ = parse_record(line) catch _ { none }
  _ = parse_prefix(line) catch _ { none }
  _ = parse_listing(line) catch _ { none }
}

test "a comment can't hide lines that end in LF" {
  expect parse_record("# flows\n10.0.0.1 5\n10.0.0.2 7\n") fails :bad_address
  expect parse_record("10.0.0.1 5 # first\n10.0.0.2 5") fails :bad_count
  expect parse_prefix("10.0.0.0/8 # ours\n10.1.0.0/16 # Acme\n") fails :bad_prefix
}

test "a count isn't taken from the next line" {
  expect parse_record("10.0.0.1{each(" ", ",", " , ")}{each("\r", "\n", "\r\n")}5") fails :bad_count
}

test "a name follows its prefix after the same gap as in a record" {
  gap = each(" ", "\t", ",", " ,\t ", "   ")
  name = each("a", "Z", "acme", "Zed-2_b.example.")
  line = "{each("", " ")}10.1.0.0/16{gap}{name}{each("", " ", "\r", "\t#birch", " # birch\r")}"
  expect parse_listing(line) == named("10.1.0.0/16", name)
}

test "a comma or a comment gives no name" {
  rest = each("", ",", " , ", ",\r", " #acme", " # acme", ", # acme")
  expect parse_listing("10.1.0.0/16{rest}") == unnamed("10.1.0.0/16")
}

test "a name is never read in part" {
  name = each(
    "Acme Ltd",
    "acme,",
    "acme,birch",
    ",",
    ",acme",
    "3com",
    "-acme",
    "_acme",
    ".acme",
    "a=b",
    "a/b",
    "café",
    "é",
    "\"acme\"",
    "(unassigned)",
    "11.0.0.0/8",
    "fe80::1",
    "a\u{0}",
  )
  expect parse_listing("10.1.0.0/16,{name}") fails :bad_name
  expect parse_listing(concat(["10.1.0.0/16 a", [0xff]])) fails :bad_name
}

test "a bad prefix is reported before its name" {
  line = each("10.1.0.0/8 acme", "10.1.0.0/8 3com", "acme", ",acme", "10.1.0.0/16=acme", "::/0acme")
  expect parse_listing(line) fails :bad_prefix
}

test "a name isn't taken from the next line, and can't hide one" {
  end = each("\r", "\n", "\r\n")
  expect parse_listing("10.1.0.0/16{end}acme") fails :bad_prefix
  expect parse_listing("10.1.0.0/16{each(" ", ",")}{end}acme") fails :bad_name
  expect parse_listing("10.1.0.0/16 {each("acme", "acme # a", "# a")}{end}::/0") fails :bad_name
  expect parse_listing("# blocks{end}10.1.0.0/16 acme") fails :bad_prefix
}

test "a # that follows anything but a blank or a tab is part of its word" {
  rest =
    each("#", "#1", "# note", "## note", "#1 # note", "\r# note", "\u{c}# note", "\u{a0}# note")
  expect parse_prefix("10.1.0.0/16{rest}") fails :bad_prefix
  expect parse_listing("10.1.0.0/16{rest}") fails :bad_prefix
  expect parse_listing("10.1.0.0/16,{rest}") fails :bad_name
  expect parse_listing("10.1.0.0/16 acme{rest}") fails :bad_name
  expect parse_record("10.0.0.1{rest}") fails :bad_address
  expect parse_record("10.0.0.1,15{rest}") fails :bad_count
}

test "parse_prefix refuses a name, and doesn't drop it" {
  expect parse_prefix(each("10.1.0.0/16 acme", "10.1.0.0/16,")) fails :bad_prefix
}

// What each of the parsers makes of a line, leaving out those that refuse it.
fn readings(line: [u8]) -> List<Text> {
  var found = List<Text>()
  if (parse_prefix(line) catch _ { none }) is some(read) { found.push("prefix {read}") }
  if (parse_listing(line) catch _ { none }) is some(read) { found.push("listing {read}") }
  if (parse_record(line) catch _ { none }) is some(read) { found.push("record {read}") }
  found
}

test "no byte in a word makes the rest of it count for nothing" {
  line = each("10.0.0.0/16 shop", "::/64,a", "10.0.0.1,1500", "2001:db8::1\t15")
  for size in 1..=line.size {
    if line.bytes[size - 1].is_space() { continue }
    for byte in 0..=255 {
      front = concat([line.bytes[..size], [u8(byte)]])
      with_one = readings(concat([front, "1"]))
      expect readings(concat([front, "2"])).all(reading => not with_one.has(reading))
    }
  }
}
