import ./helpers { Block, prefix }

test "a prefix is only found if it was set" {
  var trie = Trie.new()
  trie.set(prefix("10.0.0.0/24"), 1)
  trie.set(prefix("10.0.1.0/24"), 2)
  expect trie.get(prefix("10.0.0.0/24")) == 1 and trie.get(prefix("10.0.1.0/24")) == 2

  // The first of these has a node, which only joins the two.
  expect trie.get(prefix(each("10.0.0.0/23", "10.0.0.0/25", "10.0.0.0/8", "::/0"))) is none
}

test "a trie acts as a map" (changes: List<(Block, u8?)>, probe: Block) {
  var trie = Trie.new(), model = Map<Prefix, Int?>()
  for (block, bytes) in changes {
    trie.set(block.prefix(), bytes.map(count => Int(count)))
    model[block.prefix()] = bytes.map(count => Int(count))
  }

  for key, bytes in model { expect trie.get(key) == bytes }
  if not model.has(probe.prefix()) { expect trie.get(probe.prefix()) is none }
}
