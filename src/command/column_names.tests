// What --header passes over, and what it doesn't.

import server/scenarios { run_command, write_file }
import /src/lines { BadLine }
import /src/main { bad_address, bad_line, mark, printed, refused, with_files }
import ./exports { Entries, Format, file_of, lines_of }

test "column names are passed over with --header, and refused without it" with scenarios {
  with_files(() => {
    write_file(
      "export",
      "src_addr,bytes\n10.1.2.3,1500\n10.9.9.9,40\n2001:db8::1,300\n192.0.2.1,7\n",
    )
    expect run_command("customers export --header --bill customers")
      == printed("customer,bytes\nacme,40\nbirch,1500\n(unassigned),300\n(unmatched),7")
    expect run_command("customers export") == bad_address("export", 1)
  })
}

test "the header may follow comments and blank lines" with scenarios {
  tree = """
    bytes   share  prefix
    1,000  100.0%  total
    1,000  100.0%  ├─ 10.0.0.0/8 acme
      600   60.0%  │  ├─ 10.1.0.0/16 birch
      400   40.0%  │  └─ direct
        0    0.0%  ├─ 2001:db8::/32
        0    0.0%  └─ unmatched
    """
  input = "# exported 2027-01-06\n\naddress bytes\n10.1.2.3 600\n10.9.9.9 400\n"
  with_files(() => {
    expect run_command("--header customers", input: input) == printed(tree)
  })
}

test "the header may come again, whatever its line end, with or without a byte order mark"
    with scenarios {
  bill = """
    customer,prefix,bytes
    acme,10.0.0.0/8,5
    birch,10.1.0.0/16,200
    (unassigned),2001:db8::/32,0
    (unmatched),,0
    """
  names = `"Src IPv4 Addr","In Bytes"`
  again = "{each("", mark)}{names}"
  input = "{mark}{names}\r\n10.1.2.3,100\r\n{names}\n{again}\r\n10.1.2.3,100\r\n10.2.0.1,5\r\n"
  with_files(() => {
    expect run_command("customers --header --bill blocks", input: input) == printed(bill)
  })
}

test "other column names are a bad line, whose number counts the headers" with scenarios {
  other = each(
    "dst_addr,bytes",
    "SRC_ADDR,BYTES",
    "src_addr,byte",
    "src_addr,bytes,packets",
    " src_addr,bytes",
    "src_addr,bytes ",
    "src_addr,bytes # day 3",
    "src_addr,bytes\r\r",
    "{mark}{mark}src_addr,bytes",
  )
  month = "src_addr,bytes\n10.1.2.3,1500\nsrc_addr,bytes\n10.9.9.9,40\n{other}\n10.1.2.3,9\n"
  with_files(() => {
    write_file("month", month)
    expect run_command("customers month --header --bill customers") == bad_address("month", 5)
  })
}

test "records that are empty or have only a header come to 0" with scenarios {
  with_files(() => {
    write_file("export", each("src_addr,bytes\n", "a,b\na,b\n", "", mark, "# nothing\n\n"))
    expect run_command("customers export --header --bill customers")
      == printed("customer,bytes\nacme,0\nbirch,0\n(unassigned),0\n(unmatched),0")
  })
}

test "--header doesn't reorder the columns, apply to the list or take a value" with scenarios {
  with_files(() => {
    write_file("swapped", "bytes,src_addr\n1500,10.1.2.3\n")
    expect run_command("customers swapped --header") == bad_address("swapped", 2)

    write_file("headed", "prefix,customer\n10.0.0.0/8,acme\n")
    expect run_command("headed --header", input: "src_addr,bytes\n10.1.2.3,1500\n")
      == bad_line("headed", 1, :bad_prefix)

    expect run_command("customers day --header={each("1", "true", "false")}").exit_code == 2
    expect run_command("--help").stdout.contains("--header ")
  })
}

test "a first record isn't taken for the header, and nor are its repeats" with scenarios {
  preamble = each("", "# no column names\n")
  with_files(() => {
    write_file("export", "{preamble}10.1.2.3,1500\n10.9.9.9,40\n10.1.2.3,1500\n")
    expect run_command("customers export --header --bill customers")
      == printed("customer,bytes\nacme,40\nbirch,3000\n(unassigned),0\n(unmatched),0")

    write_file("export", "10.1.2.3,1500\nsrc_addr,bytes\n10.9.9.9,40\n")
    expect run_command("customers export --header") == bad_address("export", 2)
  })
}

test "a damaged first record is refused, as it is without --header" with scenarios {
  with_bad_address: List<Text> = [
    "10.1.2.300,1500",
    "10.1.2.300,15# exported",
    "10.1.2.300,9223372036854775808",
    ".2.3 1500",
    "2001:db8:::1, 1500 # typo",
    "{mark}{mark}10.1.2.3,1500",
    "10.0.0.1;1500",
    `"10.0.0.1","1500"`,
    `"2001:db8::1","1500"`,
    "1500,10.0.0.1",
    "10.0.0.1\u{a0}1500",
    `{"src":"10.0.0.1","bytes":1500}`,
    "flow#1,10.0.0.1,1500",
    "src_addr,bytes\r10.1.2.3,1500\r",
    "src_addr,bytes # day 1\r10.1.2.3,1500",
    "# exported\r10.1.2.3,1500",
  ]
  with_bad_count: List<Text> = [
    "10.1.2.3",
    "10.1.2.3,15x0",
    " ::1 5 6 # two counts",
    "10.1.2.3,9223372036854775808",
    "10.1.2.3,15src_addr,bytes",
  ]
  first = each(with_bad_address + with_bad_count)
  reason: BadLine = if with_bad_count.has(first) { :bad_count } else { :bad_address }
  header = each("", " --header")
  with_files(() => {
    write_file("export", "{first}\n10.0.0.2,7\n{first}\n")
    expect run_command("customers export --bill customers{header}") == bad_line("export", 1, reason)
    write_file("export", "# exported\n{first}\n10.0.0.2,7\n")
    expect run_command("customers export --bill customers{header}") == bad_line("export", 2, reason)
    expect run_command("list{header}", input: "{first}\n10.9.9.9,40\n")
      == bad_line("standard input", 1, reason)
  })
}

test "--header changes nothing for records that have none" (entries: Entries, format: Format)
    with scenarios {
  input = file_of(lines_of(entries), format)
  with_files(() => {
    expect run_command("list --header", input: input) == run_command("list", input: input)
  })
}

table Columns | line: Str {
  plain       | "src_addr,bytes"
  quoted      | `"Src IPv4 Addr","In Bytes"`
  padded      | " source address\t# of bytes "
  hashed      | "src#,#bytes"
  dotted      | "ip.src,frame.len"
  dated       | "source,2027"
  numbered    | "0,1"
  accented    | "adresse d'émission;octets"
}

data Day { format: Format, entries: Entries }
data Month { has_preamble: Bool, columns: Columns, days: Days }
type Days = List<Day> where it.size <= 4

// The days' exports, joined, with or without their lines of column names.
fn Month.text(self, has_names: Bool) -> Text {
  var heading: List<Text> = if @has_preamble { ["# exported", ""] } else { [] }
  if has_names { heading.push(@columns.line) }

  // A day with no lines would only put a second byte order mark in front of the next.
  days = @days.filter(day => heading.size + day.entries.size > 0)
  days.map(day => file_of(heading + lines_of(day.entries), day.format)).join("")
}

test "an export gives what it does once its column names are taken out" (month: Month)
    with scenarios {
  with_files(() => {
    write_file("month", month.text(true))
    for report in ["", " --bill customers", " --bill blocks"] {
      stripped = run_command("named{report}", input: month.text(false))
      expect stripped.exit_code == 0
      expect run_command("named month --header{report}") == stripped
      expect run_command("named --header{report}", input: month.text(true)) == stripped
    }
  })
}
