must be proved

import ./lines
import ./rollups

fn main() {}
