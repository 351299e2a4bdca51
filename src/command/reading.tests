// Which lines the command counts, and which it refuses.

import server/scenarios { run_command, write_file }
import /src/lines
import /src/main { bad_line, figures, printed, refused, with_files }
import ./exports { Entries, file_of, lines_of }

test "it reads records from standard input" with scenarios {
  with_files(() => {
    expect run_command(each("list --depth 0", "list - --depth 0"), input: "::1 5\n::1 5\n")
      == printed("bytes   share  prefix\n   10  100.0%  total")
  })
}

test "lines may end in CR LF" with scenarios {
  tree = """
    bytes   share  prefix
    2,200  100.0%  total
    2,200  100.0%  ├─ 10.0.0.0/8
      700   31.8%  │  ├─ 10.1.0.0/16
    1,500   68.2%  │  └─ direct
        0    0.0%  └─ unmatched
    """
  with_files(() => {
    write_file("blocks", "10.0.0.0/8\r\n10.1.0.0/16{each("", " # Acme\r\n")}\r\n")
    write_file("export", "10.1.0.1 700\r\n10.0.0.1 1500{each("", " # last\r\n")}\r\n")
    expect run_command("blocks export") == printed(tree)
  })
}

test "a bad name is a bad line in the list, and a bad option after --add" with scenarios {
  with_files(() => {
    write_file("bad", "10.0.0.0/8 ours\n10.1.0.0/16 Acme Ltd\n")
    expect run_command("bad day")
      == refused(1, "bad:2: expected one customer name after the prefix")

    run = run_command("named day --add 11.0.0.0/8={each("", "3com", "a=b", "a,", "a#b", "é")}")
    expect run.exit_code == 2 and run.stdout == ""
    expect run_command("named day --add {each("=a", "11.1.0.0/8=a", "11.0.0.0/8,a")}").exit_code
      == 2
  })
}

test "a # in a name or a count is refused, and doesn't cut it short" with scenarios {
  with_files(() => {
    write_file("shops", "10.0.0.0/8 shop#1\n10.1.0.0/16 shop#2\n")
    expect run_command("shops day --bill customers")
      == refused(1, "shops:1: expected one customer name after the prefix")
    write_file("shops", "# customers\n10.0.0.0/8 acme\t#1\n10.1.0.0/16 shop#2\n")
    expect run_command("shops day --bill customers")
      == refused(1, "shops:3: expected one customer name after the prefix")

    first_day = "# exported 2027-01-05\nsrc_addr,bytes\n10.1.2.3,700 #first\n10.0.0.1,15"
    write_file("joined", "{first_day}# exported 2027-01-06\nsrc_addr,bytes\n10.1.2.3,9\n")
    expect run_command("customers joined --bill customers --header")
      == bad_line("joined", 4, :bad_count)
  })
}

test "every line is counted, wherever it is" (entries: Entries) with scenarios {
  listed = entries.sum(entry => if entry is :flow(true, bytes) { Int(bytes) } else { 0 })
  unmatched = entries.sum(entry => if entry is :flow(false, bytes) { Int(bytes) } else { 0 })
  with_files(() => {
    run = run_command("list --depth 1", input: file_of(lines_of(entries)))
    expect figures(run) == [listed + unmatched, listed, unmatched]
  })
}

// Each way that a line of records can be bad.
table Flaw  | line: Str                    | reason: lines.BadLine {
  header    | "address,bytes"              | :bad_address
  no_count  | "10.0.0.1"                   | :bad_count
  two_flows | "10.0.0.1 5 10.0.0.2 5"      | :bad_count
  bare_cr   | "10.0.0.1 5 # a\r10.0.0.2 5" | :bad_count
}

test "one bad line stops the run, wherever it is" (before: Entries, flaw: Flaw, after: Entries)
    with scenarios {
  input = file_of(lines_of(before) + [flaw.line] + lines_of(after))
  with_files(() => {
    expect run_command("list", input: input)
      == bad_line("standard input", before.size + 1, flaw.reason)
  })
}
