import addr

fn is_taken_for_names(line: [u8]) -> Bool {
  var header = Header.awaited
  header.passes_over(line)
}

test "a line with an address isn't column names, whatever is around it" (
  address: addr.Addr,
  front: List<u8>,
  back: List<u8>,
) {
  (open, close) = each(("\"", "\""), ("[", "]"), (";", "/"), ("_", "-"), ("\u{a0}", "\u{a0}"))
  uncommented = front.filter(c => c != '#')
  expect not is_taken_for_names(concat([uncommented, "{open}{address}{close}", back]))
}

test "a mistyped address and a count aren't column names, however long the count is" {
  address = each("10.1.2.300", "10.1.2", "2001:db8:::1", "10.0.0.1:80")
  for size in 1..=100 {
    expect not is_taken_for_names("{address},{"9".repeat(size)}")
    expect not is_taken_for_names("{address} {"0".repeat(size)} # typo")
  }
}

test "column names may have part of an address, or one in their comment" {
  expect is_taken_for_names(
    each(
      "src_addr,bytes # router 192.0.2.1",
      "src_addr,bytes\t#::1",
      "netflow::src,netflow::bytes",
      "v10.0.0.1,bytes",
      "1.3.6.1.2.1,bytes",
      "ip.src,",
    )
  )
}

// README.md warns of each of these.
test "a first line with no address left in it is taken for column names" {
  expect is_taken_for_names(
    each(
      "10.1.2.300;1500",
      `"10.1.2.300","1500"`,
      "10.1.2.300,15x0",
      "10.0.0.1:80;1500",
      "src:10.0.0.1 bytes:1500",
      ",1500",
      "167772161,1500",
      "Error: query timed out",
    )
  )
}
