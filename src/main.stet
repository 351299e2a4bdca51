must be proved

import ./trie

fn main() {}
