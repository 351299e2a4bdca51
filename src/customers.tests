import ./helpers { list_of, named, prefix, unnamed }

test "a prefix that's listed with a name and without one has that name, in either order" {
  plain = unnamed("10.1.0.0/16")
  acme = named("10.1.0.0/16", "acme")
  for list in [list_of([plain, acme]), list_of([acme, plain]), list_of([acme, plain, acme])] {
    expect list.names.size == 1 and list.names.get(prefix("10.1.0.0/16")) == "acme"
  }
}

test "a second name is refused, and changes nothing" {
  var list = list_of([named("10.1.0.0/16", "birch"), unnamed("10.1.0.0/16")])
  before = copy list
  later = named(each("10.1.0.0/16", "::ffff:10.1.0.0/112"), each("acme", "Birch"))
  expect list.add(later) fails Clash { earlier: "birch", .. }
  expect list == before
}

test "a name is never empty" { expect parse_name("") is none }
