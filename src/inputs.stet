// Reads the command's two inputs, which are the list of prefixes and the records.

import io
import ./customers { PrefixList }
import ./headers { Header }
import ./lines
import ./rollups { Tally }
import ./splitting { read_lines }

pub fn read_list(path: Path) -> PrefixList {
  var list = PrefixList.new()
  read_lines(io.reader(path), line => list_line(edit list, line))
  list
}

// With no path, it reads standard input. The Tally that it returns lists no prefixes yet.
pub fn read_records(path: Path?, has_header: Bool) -> Tally {
  var tally = Tally.new()
  var header: Header = if has_header { :awaited } else { :absent }
  read_lines(io.reader_or_stdin(path), line => count_line(edit tally, edit header, line))
  tally
}

fn list_line(edit list: PrefixList, line: [u8]) {
  // A prefix is listed with its name, and only a blank line is passed over.
  claim if succeeds {
    if lines.parse_listing(line) is some(listing) {
      list.is_extension(old list, listing)
    } else {
      identical(list, old list)
    }
  }

  // A good line is refused only if its prefix has another name.
  claim if lines.parse_listing(line) returns parsed {
    fails == (parsed is some(listing) and (old list).clashes_with(listing))
  }

  if lines.parse_listing(line) is some(listing) { list.add(listing) }
}

fn count_line(edit tally: Tally, edit header: Header, line: [u8]) {
  // Whatever the header is, a good record is counted once, and nothing else is.
  claim if lines.parse_record(line) returns some(record) {
    fails == ((old tally).total() + record.bytes > Int.max_value())
      and if succeeds { tally.records() == (old tally).records() + [record] }
  } else {
    identical(tally, old tally)
  }

  // A line that holds an address is counted or refused, and never passed over.
  claim if succeeds and headers.holds_an_address(line) {
    tally.records().size == (old tally).records().size + 1
  }

  // A line that's no record is refused just when it's neither blank nor the header.
  claim if lines.parse_record(line) returns none { succeeds }
  claim if lines.parse_record(line) fails { succeeds == header.matches(line) }
  claim if old header is not :awaited { header == old header }

  if header.passes_over(line) { return }
  if lines.parse_record(line) is some(record) { tally.add_record(record) }
}
