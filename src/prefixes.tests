import ./helpers { address, prefix }

test "a prefix prints as it was written" {
  text = each("0.0.0.0/0", "10.0.0.0/8", "255.255.255.255/32", "::/0", "2001:db8::/32", "::1/128")
  expect "{prefix(text)}" == text
}

test "other spellings mean the same prefix" {
  expect prefix("10.0.0.1") == prefix("10.0.0.1/32")
  expect prefix("2001:0DB8:0::/32") == prefix("2001:db8::/32")
  expect prefix("::ffff:10.0.0.0/104") == prefix("10.0.0.0/8")
  expect prefix("::ffff:0:0/96") == prefix("0.0.0.0/0")
  expect address("::ffff:10.0.0.1") == address("10.0.0.1")
}

test "a malformed prefix is refused" {
  text = each("", "/8", "10.0.0.0/", "10.1.0.0/8", "10.0.0.0/33", "::/129", "::ffff:0:0/95", "10/8")
  expect Prefix.parse(text) is none
}

test "a prefix contains its ends, and nothing past them" {
  block = prefix("10.1.0.0/16")
  expect block.contains(address("10.1.0.0")) and block.contains(address("10.1.255.255"))
  expect not block.contains(address("10.0.255.255")) and not block.contains(address("10.2.0.0"))
}

test "the families never mix" {
  expect not prefix("::/0").contains(address(each("0.0.0.1", "::ffff:0.0.0.1")))
  expect not prefix("0.0.0.0/0").contains(address("::1"))
  expect not prefix("::/0").covers(prefix("10.0.0.0/8"))
}

test "prefixes agree with std's networks" (start: addr.Addr, other: addr.Addr) {
  length = each(0..=129)
  network = addr.Net.new(start.unmapped(), length) else {
    expect Address.of(start).prefix(length) is none
    return
  }

  block = prefix("{network}")
  expect Address.of(start).prefix(length) == block
  expect "{block}" == "{network}"
  last = network.last()
  for probe in [
    other,
    network.first,
    last,
    network.first.previous() else last,
    last.next() else last,
  ] {
    expect block.contains(Address.of(probe)) == network.contains_exact(probe.unmapped())
  }
}
