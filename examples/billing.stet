import /src/bills
import /src/customers { PrefixList }
import /src/lines
import /src/prefixes { Prefix }
import /src/rollups { Tally }

fn main() {
  var list = PrefixList.new(), tally = Tally.new()
  for line in ["10.0.0.0/8 acme", "10.1.0.0/16 birch"] {
    if lines.parse_listing(line) is some(listing) { list.add(listing) }
  }

  tally.add_list(list)
  for line in ["10.1.2.3 1500", "10.9.9.9 40", "192.0.2.1 7"] {
    if lines.parse_record(line) is some(record) { tally.add_record(record) }
  }

  for row in bills.by_customer(tally).rows { Console.print("{row.customer} {row.bytes}") }
  for row in bills.by_block(tally).rows { Console.print("{row.prefix} {row.bytes}") }

  asked = ["10.1.2.0/24", "10.0.0.0/12", "::/0"].filter_map(text => Prefix.parse(text))
  for at, bytes in tally.rollups(asked) { Console.print("{asked[at]} {bytes}") }
}
