must be proved

import ./lines
import ./outline

fn main() {}
