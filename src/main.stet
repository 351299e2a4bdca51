must be proved

import ./prefixes

fn main() {}
