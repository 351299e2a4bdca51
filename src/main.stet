// The flow-rollup command. It's the only module that reads files or prints.

must be proved
must terminate
must only panic explicitly

import cli
import io
import system
import ./lines
import ./outline { Trim }
import ./prefixes { Prefix }
import ./rollups { Tally }
import ./traffic

// Prints a trimmed tree of the bytes that each prefix carried.
data Options {
  list: cli.File,            // a prefix on each line
  records: cli.FileOrDash?,  // an address and a byte count on each line (default: standard input)
  under: Prefix?,            // show only the tree under this prefix, listed or not
  top: Size = 5,             // how many children to name under each line
  depth: Size = 3,           // how many levels to show
  add: List<Prefix>,         // list this prefix too
  withdraw: List<Prefix>,    // take this prefix off the list
}

Options is cli.Cli {
  list as "PREFIXES",
  records as "RECORDS",
  under as "--under PREFIX",
  add as "--add PREFIX",
  withdraw as "--withdraw PREFIX"
}

type BadInput { message: Text }

fn main() -> u8 {
  options = cli.read<Options>("flow-rollup") catch e { return cli.report(e) }
  tally = load(options) catch e {
    return match e {
      BadInput(bad) => io.report(1, "flow-rollup: {system.unquoted_line(bad.message)}")
      rollups.NotListed(missing) => io.report(
        1,
        "flow-rollup: can't withdraw {system.unquoted_line("{missing.prefix}")}, which isn't listed",
      )
      io.Error(reason) => io.report(2, "flow-rollup: {reason}")
    }
  }

  tree = outline.draw(tally, options.under, Trim { top: options.top, depth: options.depth })
  io.with_stdout(print => print(tree)) catch e {
    return io.report(3, "flow-rollup: the output is incomplete: {e}")
  }

  0
}

fn load(options: Options) -> Tally {
  var listed = copy options.add
  read_lines(io.reader(options.list.path()), line => {
    if lines.parse_prefix(line) is some(prefix) { listed.push(prefix) }
  })

  var tally = Tally.new()
  read_lines(io.reader_or_stdin(options.records?.path()), line => {
    if lines.parse_record(line) is some(record) { tally.add_record(record) }
  })

  // With the records in first, each address walks the trie once, however many records it has.
  tally.add_prefixes(listed)
  for prefix in options.withdraw { tally.withdraw(prefix) }
  tally
}

// Stops at the first line that's refused, and says where it is.
fn read_lines(take input: io.Reader, handle: fn([u8]) fails lines.BadLine | traffic.TooManyBytes) {
  name = copy input.name
  var line_number = 0
  input.each_line(line => {
    line_number += 1
    handle(line) catch e {
      reason = match e {
        lines.BadLine(bad) => bad.message
        traffic.TooManyBytes(_) => "the total is over 2^63 - 1 bytes"
      }

      fail BadInput { message: "{name}:{line_number}: {reason}" }
    }
  })
}
