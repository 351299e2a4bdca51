import addr

fn is_taken_for_names(line: [u8]) -> Bool {
  var header = Header.awaited
  header.passes_over(line)
}

test "a line with an address isn't column names, whatever is around it" (
  address: addr.Addr,
  front: List<u8>,
  back: List<u8>,
) {
  (open, close) = each(("\"", "\""), ("[", "]"), (";", "/"), ("_", "-"), ("\u{a0}", "\u{a0}"))
  uncommented = front.filter(c => c != '#')
  expect not is_taken_for_names(concat([uncommented, "{open}{address}{close}", back]))
}

test "a mistyped address and a count aren't column names, however long the count is" {
  address = each("10.1.2.300", "10.1.2", "2001:db8:::1", "10.0.0.1:80")
  for size in 1..=100 {
    expect not is_taken_for_names("{address},{"9".repeat(size)}")
    expect not is_taken_for_names("{address} {"0".repeat(size)} # typo")
  }
}
