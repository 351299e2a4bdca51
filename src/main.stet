must be proved

import ./traffic
import ./trie

fn main() {}
