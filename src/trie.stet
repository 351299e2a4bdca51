// A path-compressed binary trie, which keeps a count of bytes for each prefix in it.

import ./prefixes { Address, Half, Prefix }

pub type Trie { v4: Branch, v6: Branch }
  claim if @v4 is :node(top) { top.prefix.family == :v4 }
  claim if @v6 is :node(top) { top.prefix.family == :v6 }

pub data Subtotal { prefix: Prefix, bytes: Int }

type Branch = empty | node(Node)

// A node with no bytes isn't in the trie. It joins two branches, or its prefix was removed.
type Node { prefix: Prefix, bytes: Int?, lower: Branch, upper: Branch }
  claim if @lower is :node(child) { @prefix.holds(:lower, child.prefix) }
  claim if @upper is :node(child) { @prefix.holds(:upper, child.prefix) }

pub fn Trie.new() -> Trie {
  claim every prefix: Prefix { result.stored(prefix) is none }

  Trie { v4: :empty, v6: :empty }
}

// The count for a prefix, or none if it isn't in the trie.
pub spec fn Trie.stored(self, prefix: Prefix) -> Int? { @v4.stored(prefix) else @v6.stored(prefix) }

pub fn Trie.get(self, prefix: Prefix) -> Int? {
  claim result == @stored(prefix)

  @v4.get(prefix) else @v6.get(prefix)
}

// Sets a prefix's count. With none, it removes the prefix.
pub fn Trie.set(edit self, prefix: Prefix, bytes: Int?) {
  claim every other: Prefix {
    @stored(other) == if other == prefix { bytes } else { (old self).stored(other) }
  }

  match prefix.family {
    :v4 => @v4.set(prefix, bytes)
    :v6 => @v6.set(prefix, bytes)
  }
}

// Adds bytes to the count of each prefix that contains the address.
pub fn Trie.count(edit self, address: Address, bytes: Int) {
  proved require every prefix: Prefix {
    if @stored(prefix) is some(count) and prefix.contains(address) { has_room(count, bytes) }
  }

  claim every prefix: Prefix {
    is_counted(
      @stored(prefix),
      (old self).stored(prefix),
      if prefix.contains(address) { bytes } else { 0 },
    )
  }

  match address.family {
    :v4 => @v4.count(address, bytes)
    :v6 => @v6.count(address, bytes)
  }
}

pub spec fn has_room(count: Int, bytes: Int) -> Bool {
  Int.min_value() <= count + bytes <= Int.max_value()
}

// Whether a count has grown by `bytes`, or else is still missing.
pub spec fn is_counted(now: Int?, before: Int?, bytes: Int) -> Bool {
  if before is some(count) { now is some(grown) and grown == count + bytes } else { now is none }
}

// The smallest prefix in the trie that contains the address.
pub spec fn Trie.smallest(self, address: Address) -> Prefix? {
  claim if result is some(found) { @stored(found) is not none and found.contains(address) }
  claim every prefix: Prefix {
    if @stored(prefix) is not none and prefix.contains(address) {
      result is some(found) and prefix.covers(found)
    }
  }

  @v4.smallest(address) else @v6.smallest(address)
}

pub fn Trie.find_smallest(self, address: Address) -> Prefix? {
  claim result == @smallest(address)

  @v4.find_smallest(address) else @v6.find_smallest(address)
}

// Returns all the prefixes in order of address, with the shorter first at the same address.
pub fn Trie.prefixes(self) -> List<Prefix> {
  claim every prefix: Prefix { result.has(prefix) == (@stored(prefix) is not none) }
  claim are_sorted_by_start(result)

  proof join_by_start(@v4.prefixes(), @v6.prefixes())
  var found = List<Prefix>()
  @v4.push_prefixes(edit found)
  @v6.push_prefixes(edit found)
  found
}

// Returns the prefixes in the trie that cover this one, longest first.
pub fn Trie.covering(self, prefix: Prefix) -> List<Prefix> {
  claim every outer: Prefix {
    result.has(outer) == (@stored(outer) is not none and outer.covers(prefix))
  }

  claim are_nested(result)

  var found = List<Prefix>()
  @v4.push_covering(prefix, edit found)
  @v6.push_covering(prefix, edit found)
  found
}

// Returns the outermost prefixes inside `parent`, or in the whole trie, in order of address.
pub fn Trie.outermost(self, parent: Prefix?) -> List<Subtotal> {
  claim every child in result {
    @stored(child.prefix) == child.bytes and is_inside(child.prefix, parent)
  }

  claim every prefix: Prefix {
    if @stored(prefix) is not none and is_inside(prefix, parent) {
      any child in result { child.prefix.covers(prefix) }
    }
  }

  claim are_sorted_and_disjoint(result)

  var found = List<Subtotal>()
  @v4.push_outermost(parent, edit found)
  @v6.push_outermost(parent, edit found)
  found
}

// With no parent, every prefix counts as inside.
pub inline fn is_inside(prefix: Prefix, parent: Prefix?) -> Bool {
  if parent is some(outer) { outer.surrounds(prefix) } else { true }
}

// Whether each prefix ends before the next ones start, so that none overlap.
pub spec fn are_sorted_and_disjoint(subtotals: [Subtotal]) -> Bool {
  every later in 0..subtotals.size {
    every earlier in 0..later {
      subtotals[earlier].prefix.ends_before(subtotals[later].prefix)
    }
  }
}

// Whether they go by where they start, with the outer first at the same address. They may nest.
pub spec fn are_sorted_by_start(all: [Prefix]) -> Bool {
  every later in 0..all.size {
    every earlier in 0..later { all[earlier].starts_before_or_surrounds(all[later]) }
  }
}

// Whether each prefix is inside the next ones.
pub spec fn are_nested(all: [Prefix]) -> Bool {
  every later in 0..all.size {
    every earlier in 0..later { all[later].covers(all[earlier]) }
  }
}

spec fn Branch.stored(self, prefix: Prefix) -> Int? {
  claim if result is not none { self is :node(top) and top.prefix.covers(prefix) }

  :node(node) = self else return none
  if node.prefix == prefix { return node.bytes }
  node.lower.stored(prefix) else node.upper.stored(prefix)
}

fn Branch.get(self, prefix: Prefix) -> Int? {
  claim result == @stored(prefix)

  :node(node) = self else return none
  if node.prefix == prefix { return node.bytes }
  if not node.prefix.covers(prefix) { return none }
  match node.prefix.half_of(prefix.first) {
    :lower => node.lower.get(prefix)
    :upper => node.upper.get(prefix)
  }
}

fn Branch.set(edit self, prefix: Prefix, bytes: Int?) {
  decreases @steps_to(prefix)
  proved require if self is :node(top) { top.prefix.family == prefix.family }
  claim self is :node(top) and top.prefix.family == prefix.family
  claim every other: Prefix {
    @stored(other) == if other == prefix { bytes } else { (old self).stored(other) }
  }

  claim every outer: Prefix, half: Half {
    if (old self).fits(outer, half) and outer.holds(half, prefix) { @fits(outer, half) }
  }

  var node = node_covering(replace(edit self, :empty), prefix)
  proof prefixes.compare(node.prefix, prefix)
  if node.prefix == prefix {
    node.bytes = bytes
  } else {
    match node.prefix.half_of(prefix.first) {
      :lower => node.lower.set(prefix, bytes)
      :upper => node.upper.set(prefix, bytes)
    }
  }

  self = :node(node)
}

// A limit on the steps down to a prefix's place. Each node has a longer prefix than the one above
// it, and one that doesn't cover the prefix is the last.
spec fn Branch.steps_to(self, prefix: Prefix) -> Int {
  :node(top) = self else return 0
  if top.prefix.covers(prefix) { 130 - top.prefix.length } else { 1 }
}

// Whether the branch can hang below this half of `outer`.
spec fn Branch.fits(self, outer: Prefix, half: Half) -> Bool {
  if self is :node(top) { outer.holds(half, top.prefix) } else { true }
}

// Returns the branch's top node, after putting a new one above it if it doesn't cover the prefix.
fn node_covering(take branch: Branch, prefix: Prefix) -> Node {
  proved require if branch is :node(top) { top.prefix.family == prefix.family }
  claim result.prefix.covers(prefix)
  spec steps = (old branch).steps_to(prefix)
  claim if result.prefix.holds(:lower, prefix) { result.lower.steps_to(prefix) < steps }
  claim if result.prefix.holds(:upper, prefix) { result.upper.steps_to(prefix) < steps }
  claim every other: Prefix {
    Branch.node(result).stored(other) == (old branch).stored(other)
  }

  claim every outer: Prefix, half: Half {
    if (old branch).fits(outer, half) and outer.holds(half, prefix) {
      outer.holds(half, result.prefix)
    }
  }

  :node(top) = take branch else return Node { prefix, bytes: none, lower: :empty, upper: :empty }
  if top.prefix.covers(prefix) { return top }

  fork = top.prefix.widened_to(prefix)
  proof prefixes.compare(fork, top.prefix)
  match fork.half_of(top.prefix.first) {
    :lower => Node { prefix: fork, bytes: none, lower: :node(top), upper: :empty }
    :upper => Node { prefix: fork, bytes: none, lower: :empty, upper: :node(top) }
  }
}

fn Branch.count(edit self, address: Address, bytes: Int) {
  proved require every prefix: Prefix {
    if @stored(prefix) is some(count) and prefix.contains(address) { has_room(count, bytes) }
  }

  claim every prefix: Prefix {
    is_counted(
      @stored(prefix),
      (old self).stored(prefix),
      if prefix.contains(address) { bytes } else { 0 },
    )
  }

  claim @top() == (old self).top()

  :node(node) = edit self else return
  if not node.prefix.contains(address) { return }
  if node.bytes is some(count) { node.bytes = count + bytes }
  match node.prefix.half_of(address.number) {
    :lower => node.lower.count(address, bytes)
    :upper => node.upper.count(address, bytes)
  }
}

spec fn Branch.top(self) -> Prefix? {
  if self is :node(node) { node.prefix } else { none }
}

spec fn Branch.smallest(self, address: Address) -> Prefix? {
  claim if result is some(found) { @stored(found) is not none and found.contains(address) }
  claim every prefix: Prefix {
    if @stored(prefix) is not none and prefix.contains(address) {
      result is some(found) and prefix.covers(found)
    }
  }

  :node(node) = self else return none
  if not node.prefix.contains(address) { return none }
  below = node.lower.smallest(address) else node.upper.smallest(address)
  if below is none and node.bytes is not none { node.prefix } else { below }
}

fn Branch.find_smallest(self, address: Address) -> Prefix? {
  claim result == @smallest(address)

  :node(node) = self else return none
  if not node.prefix.contains(address) { return none }
  below = match node.prefix.half_of(address.number) {
    :lower => node.lower.find_smallest(address)
    :upper => node.upper.find_smallest(address)
  }

  if below is none and node.bytes is not none { node.prefix } else { below }
}

spec fn Branch.prefixes(self) -> [Prefix] {
  claim every prefix in result { @stored(prefix) is not none }
  claim every prefix: Prefix {
    if @stored(prefix) is not none { result.has(prefix) }
  }

  claim are_sorted_by_start(result)

  :node(node) = self else return []
  own = if node.bytes is none { [] } else { [node.prefix] }
  below = node.lower.prefixes() + node.upper.prefixes()
  proof join_by_start(node.lower.prefixes(), node.upper.prefixes())
  prove every inner in below { node.prefix.starts_before_or_surrounds(inner) } by {
    prefixes.compare(node.prefix, inner)
  }

  proof join_by_start(own, below)
  own + below
}

fn Branch.push_prefixes(self, edit found: List<Prefix>) {
  claim found == old found + @prefixes()

  :node(node) = self else return
  if node.bytes is not none { found.push(node.prefix) }
  node.lower.push_prefixes(edit found)
  node.upper.push_prefixes(edit found)
}

spec fn Branch.covering(self, prefix: Prefix) -> [Prefix] {
  claim every outer in result { @stored(outer) is not none and outer.covers(prefix) }
  claim every outer: Prefix {
    if @stored(outer) is not none and outer.covers(prefix) { result.has(outer) }
  }

  claim are_nested(result)

  :node(node) = self else return []
  if not node.prefix.covers(prefix) { return [] }
  below = match node.prefix.half_of(prefix.first) {
    :lower => node.lower.covering(prefix)
    :upper => node.upper.covering(prefix)
  }

  if node.bytes is none { below } else { below + [node.prefix] }
}

fn Branch.push_covering(self, prefix: Prefix, edit found: List<Prefix>) {
  claim found == old found + @covering(prefix)

  :node(node) = self else return
  if not node.prefix.covers(prefix) { return }
  match node.prefix.half_of(prefix.first) {
    :lower => node.lower.push_covering(prefix, edit found)
    :upper => node.upper.push_covering(prefix, edit found)
  }

  if node.bytes is not none { found.push(node.prefix) }
}

spec fn Branch.outermost(self, parent: Prefix?) -> [Subtotal] {
  claim every child in result {
    @stored(child.prefix) == child.bytes and is_inside(child.prefix, parent)
  }

  claim every prefix: Prefix {
    if @stored(prefix) is not none and is_inside(prefix, parent) {
      any child in result { child.prefix.covers(prefix) }
    }
  }

  claim are_sorted_and_disjoint(result)

  :node(node) = self else return []
  if parent is some(outer) and not outer.overlaps(node.prefix) { return [] }
  if is_inside(node.prefix, parent) and node.bytes is some(bytes) {
    return [Subtotal { prefix: node.prefix, bytes }]
  }

  proof join_disjoint(node.lower.outermost(parent), node.upper.outermost(parent))
  node.lower.outermost(parent) + node.upper.outermost(parent)
}

fn Branch.push_outermost(self, parent: Prefix?, edit found: List<Subtotal>) {
  claim found == old found + @outermost(parent)

  :node(node) = self else return
  if parent is some(outer) and not outer.overlaps(node.prefix) { return }
  if is_inside(node.prefix, parent) and node.bytes is some(bytes) {
    return found.push(Subtotal { prefix: node.prefix, bytes })
  }

  node.lower.push_outermost(parent, edit found)
  node.upper.push_outermost(parent, edit found)
}

proof fn join_disjoint(first: [Subtotal], second: [Subtotal]) {
  require are_sorted_and_disjoint(first), are_sorted_and_disjoint(second)
  require every a in first {
    every b in second { a.prefix.ends_before(b.prefix) }
  }

  claim are_sorted_and_disjoint(first + second)
}

proof fn join_by_start(first: [Prefix], second: [Prefix]) {
  require are_sorted_by_start(first), are_sorted_by_start(second)
  require every a in first {
    every b in second { a.starts_before_or_surrounds(b) }
  }

  claim are_sorted_by_start(first + second)
}
