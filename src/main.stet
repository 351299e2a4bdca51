must be proved

import ./rollups

fn main() {}
