// The flow-rollup command. It has the options, and is the only module that prints.

must be proved
must terminate
must only panic explicitly

import cli
import io
import system
import ./bills
import ./changes
import ./customers { Clash, Listing, PrefixList }
import ./inputs
import ./lines
import ./outline { Trim }
import ./prefixes { Prefix }
import ./rollups { NotListed, Tally }
import ./splitting { BadInput, read_lines }

// Prints a trimmed tree of the bytes that each prefix carried, or a bill.
data Options {
  list: cli.File,            // a prefix on each line, and its customer's name if it has one
  records: cli.FileOrDash?,  // an address and a byte count on each line (default: standard input)
  header: Bool,              // the records begin with column names: skip that line and its repeats
  under: Prefix?,            // show only the tree under this prefix, listed or not
  top: Size?,                // how many children to name under each line (default: 5)
  depth: Size?,              // how many levels to show (default: 3)
  add: List<Listing>,        // list this prefix too, or with PREFIX=NAME list it for a customer
  withdraw: List<Prefix>,    // take this prefix off the list, before any is added
  bill: Bill?,               // print a bill as CSV, in place of the tree
}
  where bill is none or (under is none and top is none and depth is none),
    "a bill is never trimmed, so --bill can't go with --under, --top or --depth"

type Bill = customers | blocks

Options is cli.Cli {
  list as "PREFIXES",
  records as "RECORDS",
  under as "--under PREFIX",
  add as "--add PREFIX",
  withdraw as "--withdraw PREFIX",
  bill as "--bill KIND"
}

fn main() -> u8 {
  // No tree or bill is printed unless all the input was counted. Once it has begun to read, it
  // exits with 0 only if one was printed.
  claim before outline.draw(drawn, _, _) { last load returned loaded and identical(drawn, loaded) }
  claim before bills.by_customer(billed) { last load returned loaded and identical(billed, loaded) }
  claim before bills.by_block(billed) { last load returned loaded and identical(billed, loaded) }
  claim before io.with_stdout(_) {
    outline.draw returned _ or bills.by_customer returned _ or bills.by_block returned _
  }

  claim if result == 0 { io.with_stdout returned _ or load never called }
  claim never uses Stdout except [io.with_stdout, cli.read, cli.report]

  options = cli.read<Options>("flow-rollup") catch e { return cli.report(e) }
  tally = load(options) catch e {
    return match e {
      BadInput(bad) => io.report(1, "flow-rollup: {system.unquoted_line("{bad}")}")
      Clash(clash) => io.report(1, "flow-rollup: {system.unquoted_line("{clash}")}")
      NotListed(missing) => io.report(
        1,
        "flow-rollup: can't withdraw {system.unquoted_line("{missing.prefix}")}, which isn't listed",
      )
      io.Error(reason) => io.report(2, "flow-rollup: {reason}")
    }
  }

  trim = Trim { top: options.top else 5, depth: options.depth else 3 }
  report = match options.bill {
    none => outline.draw(tally, options.under, trim)
    some(:customers) => bills.by_customer(tally).csv()
    some(:blocks) => bills.by_block(tally).csv()
  }

  io.with_stdout(print => print(report)) catch e {
    return io.report(3, "flow-rollup: the output is incomplete: {e}")
  }

  0
}

// Reads both inputs, and applies --withdraw and --add.
fn load(options: Options) -> Tally {
  // No refusal is passed over, and both inputs are read to their ends.
  claim if succeeds {
    lines.parse_listing never failed
      and PrefixList.add never failed
      and Tally.add_list never failed
      and lines.parse_record never failed
      and Tally.add_record never failed
      and io.Reader.fill never failed
      and read_lines never failed
      and read_lines.calls.size == 2
  }

  var list = inputs.read_list(options.list.path())
  if changes.find_bad_withdrawal(list, options.withdraw) is some(prefix) {
    // Any trouble in the records is reported first.
    _ = inputs.read_records(options.records?.path(), options.header)
    fail NotListed { prefix }
  }

  changes.change_list(edit list, options.withdraw, options.add)

  // With the records in first, each address walks the trie once, however many records it has.
  var tally = inputs.read_records(options.records?.path(), options.header)
  tally.add_list(list)
  tally
}
