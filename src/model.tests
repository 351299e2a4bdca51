// Compares a Tally with a slow model, which is written from the spec's words on std's networks.

import addr { Addr, Net }
import ./bills { BlockRow, CustomerBill, CustomerRow }
import ./customers { Clash, Name }
import ./helpers { Block, Spot, list_of, named, prefix }
import ./prefixes { Address }
import ./rollups { NotListed, Tally }
import ./traffic { Record }

type Model {
  listed: List<Net> = [],
  names: Map<Net, Name> = Map(),
  records: List<(Addr, Int)> = [],
}

fn Model.longest_match(self, address: Addr) -> Net? {
  @listed
    .filter(network => network.contains_exact(address))
    .max_by(network => network.prefix_length)
}

fn Model.parent(self, child: Net) -> Net? {
  around = @listed.filter(network => network != child and network.contains_net(child))
  around.max_by(network => network.prefix_length)
}

fn Model.customer(self, network: Net) -> Name? {
  if @names.get(network) is some(name) { return name }
  @customer(try @parent(network))
}

// With no network, this is the unmatched bucket.
fn Model.direct(self, network: Net?) -> Int {
  @records.sum(((address, bytes)) => if @longest_match(address) == network { bytes } else { 0 })
}

fn Model.rollup(self, network: Net) -> Int {
  @direct(network) + @children(network).sum(child => @rollup(child))
}

fn Model.children(self, parent: Net?) -> List<Net> {
  var children = @listed.filter(network => @parent(network) == parent)
  children.sort_with((a, b) => a.is_before(b))
  children
}

fn Model.ranked_unmatched(self) -> List<Record> {
  var totals = Map<Addr, Int>()
  for (address, bytes) in @records {
    if @longest_match(address) is none { totals.get_or_insert(address, 0) += bytes }
  }

  var ranked = totals.entry_list()
  ranked.sort_with((a, b) => a.value > b.value or (a.value == b.value and a.key.is_before(b.key)))
  ranked.map(entry => Record { address: Address.of(entry.key), bytes: entry.value })
}

// This goes from each record to its longest named prefix, and never looks at the unnamed ones.
fn Model.charged(self, customer: Name) -> Int {
  @records.sum(((address, bytes)) => {
    around = @names.entry_list().filter(entry => entry.key.contains_exact(address))
    longest = around.max_by(entry => entry.key.prefix_length) else return 0
    if longest.value == customer { bytes } else { 0 }
  })
}

fn Model.customers(self) -> List<Name> { Set.of(@names.values()).keys().sorted() }

fn Model.block_rows(self, customer: Name?) -> List<BlockRow> {
  var networks = @listed.filter(network => @customer(network) == customer)
  networks.sort_with((a, b) => {
    if a.first == b.first { a.prefix_length < b.prefix_length } else { a.first.is_before(b.first) }
  })

  networks.map(network => BlockRow {
    customer,
    prefix: prefix("{network}"),
    bytes: @direct(network),
  })
}

// Their ASCII order isn't a dictionary's, and one begins with another.
table Customer | written: Name {
  acme         | "acme"
  acme_two     | "acme-2"
  upper_acme   | "Acme"
  zed          | "Zed"
}

type Step =
  | add(List<Block>)
  | name(Block, Customer)
  | withdraw(position: u8)
  | record(Spot, bytes: u16)

fn apply(step: Step, edit tally: Tally, edit model: Model) {
  match step {
    :add(blocks) => {
      tally.add_prefixes(blocks.map(block => block.prefix()))
      for block in blocks { model.listed.push_unique(block.network()) }
    }
    :name(block, customer) => {
      list = list_of([named("{block.network()}", customer.written)])
      if model.names.get(block.network()) is some(earlier) and earlier != customer.written {
        expect tally.add_list(list) fails Clash { .. }
      } else {
        tally.add_list(list)
        model.listed.push_unique(block.network())
        model.names[block.network()] = customer.written
      }
    }
    :withdraw(_) if model.listed.is_empty() => {
      expect tally.withdraw(prefix("0.0.0.0/0")) fails NotListed { .. }
    }
    :withdraw(position) => {
      gone = model.listed.remove(Int(position) % model.listed.size)
      model.names.swap_remove(gone)
      tally.withdraw(prefix("{gone}"))
      expect tally.direct(prefix("{gone}")) is none
    }
    :record(spot, bytes) => {
      tally.add_record(Record { address: spot.address(), bytes })
      model.records.push((spot.raw(), bytes))
    }
  }
}

fn expect_same_children(tally: Tally, model: Model, parent: Net?, limit: Size) {
  expected = model.children(parent).map(child => ("{child}", model.rollup(child)))
  asked = parent.map(network => prefix("{network}"))
  expect tally.children(asked).map(child => ("{child.prefix}", child.bytes)) == expected
  expect tally.heaviest_children(asked, limit).map(child => ("{child.prefix}", child.bytes))
    == expected.sorted_by(((_, bytes)) => -bytes).first_items(limit)
}

test "every answer matches the model's" (steps: List<Step>, probe: Block, limit: u8) {
  var tally = Tally.new(), model = Model {}
  for step in steps { apply(step, edit tally, edit model) }

  expect tally.total() == model.records.sum(((_, bytes)) => bytes)
  expect tally.unmatched() == model.direct(none)
  expect tally.heaviest_unmatched(limit) == model.ranked_unmatched().first_items(limit)
  expect_same_children(tally, model, none, limit)
  for network in model.listed {
    expect tally.direct(prefix("{network}")) == model.direct(network)
    expect tally.rollup(prefix("{network}")) == model.rollup(network)
    expect tally.name_of(prefix("{network}")) == model.names.get(network)
    expect tally.customer_of(prefix("{network}")) == model.customer(network)
    expect_same_children(tally, model, network, limit)
  }

  expect tally.longest_match(probe.spot.address())
    == model.longest_match(probe.spot.raw()).map(network => prefix("{network}"))

  // A prefix has the same rollup and customer whether or not it's listed.
  model.listed.push_unique(probe.network())
  expect tally.rollup(probe.prefix()) == model.rollup(probe.network())
  expect tally.customer_of(probe.prefix()) == model.customer(probe.network())
  expect_same_children(tally, model, probe.network(), limit)
}

test "many rollups at once match the model's" (steps: List<Step>, probes: List<Block>) {
  var tally = Tally.new(), model = Model {}
  for step in steps { apply(step, edit tally, edit model) }

  unlisted = probes.map(probe => probe.network())
  asked = unlisted + model.listed + unlisted
  for network in unlisted { model.listed.push_unique(network) }
  expect tally.rollups(asked.map(network => prefix("{network}")))
    == asked.map(network => model.rollup(network))
}

test "both bills match the model's" (steps: List<Step>) {
  var tally = Tally.new(), model = Model {}
  for step in steps { apply(step, edit tally, edit model) }

  blocks = bills.by_block(tally)
  expect blocks.rows
    == model.customers().flat_map(name => model.block_rows(name)) + model.block_rows(none)
  expect blocks.unmatched == model.direct(none)
  expect blocks.rows.sum(row => row.bytes) + blocks.unmatched == tally.total()
  expect bills.by_customer(tally) == CustomerBill {
    rows: model.customers()
      .map(customer => CustomerRow { customer, bytes: model.charged(customer) }),
    unassigned: model.block_rows(none).sum(row => row.bytes),
    unmatched: model.direct(none),
  }
}

test "a prefix with no name changes no customer's bytes" (steps: List<Step>, extra: Block) {
  var tally = Tally.new(), model = Model {}
  for step in steps { apply(step, edit tally, edit model) }

  before = bills.by_customer(tally).rows
  tally.add_prefixes([extra.prefix()])
  expect bills.by_customer(tally).rows == before
  for listed in tally.prefixes() {
    if tally.name_of(listed) is none { tally.withdraw(listed) }
    expect bills.by_customer(tally).rows == before
  }
}
