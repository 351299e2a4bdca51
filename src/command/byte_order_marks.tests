// The command ignores one byte order mark at the start of a line.

import server/scenarios { run_command, write_file }
import /src/main { bad_address, figures, mark, printed, refused, with_files }
import ./exports { Format, file_of }

test "input may be empty, and a line may begin with one byte order mark" with scenarios {
  with_files(() => {
    write_file("empty", each("", mark))
    expect run_command("empty", input: each("", mark))
      == printed("bytes  share  prefix\n    0      -  total\n    0      -  └─ unmatched")

    write_file("marked", "{mark}10.0.0.0/8\n")
    expect figures(run_command("marked", input: "{mark}10.0.0.1 5\n")) == [5, 5, 0]
    expect run_command("list", input: "{mark}{mark}\n") == bad_address("standard input", 1)
    expect run_command("list", input: "{mark}\n{each(mark, " ", "10.0.0.1")}{mark}\n")
      == bad_address("standard input", 2)
  })
}

test "exports that each begin with a byte order mark can be joined" with scenarios {
  names = "src_addr,#bytes # router 192.0.2.1"
  days = [
    "{mark}{names}\r\n10.1.2.3,1500\r\n",
    "{mark}{names}\r\n10.9.9.9,40\r\n",
    "{mark}# exported 2027-01-07\n{names}\n",
    "{mark}10.1.2.3,2\n",
  ]
  with_files(() => {
    write_file("blocks", "{each("", mark)}10.0.0.0/8 acme\n{each("", mark)}10.1.0.0/16 birch\n")
    expect run_command("blocks --bill customers --header", input: days.join(""))
      == printed("customer,bytes\nacme,40\nbirch,1502\n(unassigned),0\n(unmatched),0")
  })
}

// Each is good in one of the inputs, at least with --header, or else is bad in both.
table Sample | line: Str {
  empty      | ""
  crlf       | "\r"
  comment    | "# exported"
  listing    | "10.1.0.0/16 acme"
  record     | "10.1.2.3,1500"
  names      | "src_addr,bytes"
  damaged    | "10.1.2.3;1500"
}

data Marked { has_mark: Bool, sample: Sample }
type MarkedLines = List<Marked> where it.size <= 5

test "a byte order mark at the start of any line changes nothing" (all: MarkedLines)
    with scenarios {
  plain = file_of(all.map(one => "{one.sample.line}"))
  marked = all.map(one => file_of([one.sample.line], Format { is_marked: one.has_mark })).join("")
  with_files(() => {
    for command in ["export day", "named export", "named export --header", "named --header"] {
      write_file("export", plain)
      expected = run_command(command, input: plain)
      write_file("export", marked)
      expect run_command(command, input: marked) == expected
    }
  })
}
