import ./helpers { address, list_of, named, prefix, record, unnamed }

// An ISP's /8 with two customers, one of whom has a subnet, and an IPv6 block.
fn sample() -> Tally {
  var tally = Tally.new()
  listed = ["10.1.2.0/24", "10.0.0.0/8", "10.2.0.0/16", "10.1.0.0/16", "2001:db8::/32"]
  tally.add_prefixes(listed.map(text => prefix(text)))
  tally.add_record(record("10.1.2.3", 1))
  tally.add_record(record("10.1.9.9", 20))
  tally.add_record(record("10.2.0.0", 300))
  tally.add_record(record("10.255.255.255", 4000))
  tally.add_record(record("2001:db8::1", 50_000))
  tally.add_record(record("11.0.0.0", 600_000))
  tally
}

test "a rollup has every byte in its prefix" {
  tally = sample()
  expect tally.rollup(prefix("10.1.2.0/24")) == 1
  expect tally.rollup(prefix("10.1.0.0/16")) == 21
  expect tally.rollup(prefix("10.0.0.0/8")) == 4321
  expect tally.rollup(prefix("2001:db8::/32")) == 50_000
  expect tally.total() == 654_321
}

test "a prefix that isn't listed has a rollup too" {
  expect sample().rollup(prefix("10.1.8.0/21")) == 20
  expect sample().rollup(prefix("0.0.0.0/0")) == 604_321
}

test "many rollups come in the order that they were asked for" {
  asked = ["10.1.8.0/21", "::/0", "10.0.0.0/8", "10.1.8.0/21", "12.0.0.0/8", "0.0.0.0/0"]
  expect sample().rollups(asked.map(text => prefix(text))) == [20, 50_000, 4321, 20, 0, 604_321]
  expect sample().rollups([]).is_empty()
}

test "a prefix that's added late, or twice, counts each record once" {
  var tally = sample()
  tally.add_prefixes([prefix("10.0.0.0/14"), prefix("10.0.0.0/8"), prefix("10.0.0.0/14")])
  tally.add_record(record("10.3.0.0", 5))
  expect tally.rollup(prefix("10.0.0.0/14")) == 326
  expect tally.rollup(prefix("10.0.0.0/8")) == 4326
}

test "a record that would overflow the total is counted nowhere" {
  var tally = sample()
  expect tally.add_record(record("10.1.2.3", Int.max_value())) fails traffic.TooManyBytes {}
  expect tally.rollup(prefix("10.1.2.0/24")) == 1 and tally.total() == 654_321
}

test "an address belongs to the longest prefix that contains it" {
  tally = sample()
  expect tally.longest_match(address("10.1.2.255")) == prefix("10.1.2.0/24")
  expect tally.longest_match(address("10.1.3.0")) == prefix("10.1.0.0/16")
  expect tally.longest_match(address("10.3.0.0")) == prefix("10.0.0.0/8")
  expect tally.longest_match(address(each("9.255.255.255", "::10.1.2.3", "2001:db9::"))) is none
}

fn shown(subtotals: [Subtotal]) -> Text {
  subtotals.map(subtotal => "{subtotal.prefix}={subtotal.bytes}").join(" ")
}

test "children are the next listed prefixes down" {
  tally = sample()
  expect shown(tally.children(none)) == "10.0.0.0/8=4321 2001:db8::/32=50000"
  expect shown(tally.children(prefix("10.0.0.0/8"))) == "10.1.0.0/16=21 10.2.0.0/16=300"
  expect shown(tally.children(prefix("10.1.0.0/17"))) == "10.1.2.0/24=1"
  expect tally.children(prefix(each("10.1.2.0/24", "10.1.2.0/25", "11.0.0.0/8"))).is_empty()
}

test "each record's bytes go to one place" {
  tally = sample()
  expect tally.direct(prefix("10.1.2.0/24")) == 1
  expect tally.direct(prefix("10.1.0.0/16")) == 20
  expect tally.direct(prefix("10.2.0.0/16")) == 300
  expect tally.direct(prefix("10.0.0.0/8")) == 4000
  expect tally.direct(prefix("2001:db8::/32")) == 50_000
  expect tally.unmatched() == 600_000
  expect tally.direct(prefix("10.0.0.0/14")) is none
}

test "with no prefixes, everything is unmatched" {
  var tally = Tally.new()
  expect tally.unmatched() == 0
  tally.add_record(record("::", 7))
  expect tally.unmatched() == 7 and tally.children(none).is_empty()
}

test "a withdrawn prefix's direct bytes go to its nearest remaining ancestor" {
  var tally = sample()
  tally.withdraw(prefix("10.1.0.0/16"))
  expect tally.direct(prefix("10.1.0.0/16")) is none
  expect tally.direct(prefix("10.0.0.0/8")) == 4020 and tally.rollup(prefix("10.0.0.0/8")) == 4321
  expect shown(tally.children(prefix("10.0.0.0/8"))) == "10.1.2.0/24=1 10.2.0.0/16=300"

  tally.withdraw(prefix("10.1.2.0/24"))
  expect tally.direct(prefix("10.0.0.0/8")) == 4021 and tally.unmatched() == 600_000

  tally.withdraw(prefix("10.0.0.0/8"))
  expect tally.unmatched() == 604_021 and tally.direct(prefix("10.2.0.0/16")) == 300
}

test "only a listed prefix can be withdrawn" {
  var tally = sample()
  expect tally.withdraw(prefix("10.0.0.0/14")) fails NotListed { .. }
  tally.withdraw(prefix("10.2.0.0/16"))
  expect tally.withdraw(prefix("10.2.0.0/16")) fails NotListed { .. }
}

test "a prefix that's listed again gets the records that it missed" {
  var tally = sample()
  tally.withdraw(prefix("10.2.0.0/16"))
  tally.add_record(record("10.2.0.9", 5))
  tally.add_prefixes([prefix("10.2.0.0/16")])
  expect tally.direct(prefix("10.2.0.0/16")) == 305 and tally.direct(prefix("10.0.0.0/8")) == 4000
}

test "the heaviest children come first, and ties go by address" {
  var tally = sample()
  block = prefix("10.0.0.0/8")
  expect shown(tally.heaviest_children(block, 5)) == "10.2.0.0/16=300 10.1.0.0/16=21"
  expect shown(tally.heaviest_children(none, 1)) == "2001:db8::/32=50000"
  expect tally.heaviest_children(block, 0).is_empty()

  tally.add_record(record("10.1.0.0", 279))
  expect shown(tally.heaviest_children(block, 1)) == "10.1.0.0/16=300"
}

test "the heaviest unmatched addresses come first, and ties go by address" {
  var tally = sample()
  for text in ["::1", "9.0.0.2", "9.0.0.1", "8.0.0.0", "8.0.0.0"] {
    tally.add_record(record(text, 5))
  }

  ranked = [
    record("11.0.0.0", 600_000),
    record("8.0.0.0", 10),
    record("9.0.0.1", 5),
    record("9.0.0.2", 5),
    record("::1", 5),
  ]
  limit = each(0..=6)
  expect tally.heaviest_unmatched(limit) == ranked.first_items(limit)
}

// The sample, with the ISP's name on its /8 and a customer's on one /16.
fn named_sample() -> Tally {
  var tally = sample()
  tally.add_list(list_of([named("10.1.0.0/16", "acme"), named("10.0.0.0/8", "isp")]))
  tally
}

test "a prefix belongs to its nearest named ancestor, unless it has a name of its own" {
  tally = named_sample()
  expect tally.customer_of(prefix(each("10.1.0.0/16", "10.1.2.0/24", "10.1.2.3"))) == "acme"
  expect tally.customer_of(prefix(each("10.0.0.0/8", "10.2.0.0/16", "10.0.0.0/15"))) == "isp"
  expect tally.customer_of(prefix(each("2001:db8::/32", "10.0.0.0/7", "11.0.0.0"))) is none
  expect tally.name_of(prefix("10.1.0.0/16")) == "acme"
  expect tally.name_of(prefix("10.1.2.0/24")) is none
}

test "a name stays when its prefix is listed again without one" {
  var tally = named_sample()
  tally.add_prefixes([prefix("10.1.0.0/16")])
  tally.add_list(list_of([unnamed("10.1.0.0/16")]))
  expect tally.name_of(prefix("10.1.0.0/16")) == "acme"
}

test "a withdrawn prefix loses its name" {
  var tally = named_sample()
  tally.withdraw(prefix("10.1.0.0/16"))
  expect tally.customer_of(prefix("10.1.2.0/24")) == "isp"
  tally.add_prefixes([prefix("10.1.0.0/16")])
  expect tally.name_of(prefix("10.1.0.0/16")) is none
  tally.add_list(list_of([named("10.1.0.0/16", "birch")]))
  expect tally.customer_of(prefix("10.1.2.0/24")) == "birch"
}

test "none of a list is added if it clashes with an earlier one" {
  var tally = named_sample()
  list = list_of([named("11.0.0.0/8", "cedar"), named("10.1.0.0/16", "birch")])
  expect tally.add_list(list) fails customers.Clash { earlier: "acme", later: "birch", .. }
  expect tally.direct(prefix("11.0.0.0/8")) is none and tally.names == named_sample().names
}
