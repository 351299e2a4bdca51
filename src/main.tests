// These tests run the real main on a simulated machine.

import server/scenarios { CommandResult, run_command, start_command, write_file }

const named_list = """
  10.0.0.0/8  # announced
  10.1.0.0/16 acme
  10.1.2.0/24,
  10.1.2.128/25, birch  # resold
  10.1.0.0/24
  10.9.0.0/16\tZed-2
  2001:db8:a::/48,acme
  10.1.0.0/16

  """

const day_of_records = """
  10.1.9.9 1000
  10.1.2.3 200
  10.1.2.200 30
  10.5.0.1 4
  2001:db8:a::1 50000
  192.0.2.1 600

  """

fn with_files(scene: fn()) {
  files = [
    ("list", "# Ours\n10.0.0.0/8\n10.1.0.0/16  # Acme\n\n10.2.0.0/16\n10.0.0.0/8\n"),
    (
      "flows",
      "10.1.0.1 300\r\n10.2.0.1,200\r\n::ffff:10.1.0.1 100\r\n10.9.0.1 150\r\n2001:db8::1 250\n",
    ),
    ("named", named_list),
    ("day", day_of_records),
    ("typo", "10.0.0.0/8\n10.1.0.0/8\n"),
  ]
  scenarios.run(main, autostart: false, files: files.map(x => (x.0, x.1.bytes)), scene)
}

fn printed(rows: Str) -> CommandResult { CommandResult { stdout: "{rows}\n" } }

fn refused(exit_code: u8, message: Str) -> CommandResult {
  CommandResult { exit_code, stderr: "flow-rollup: {message}\n" }
}

test "it prints the whole tree" with scenarios {
  tree = """
    bytes   share  prefix
    1,000  100.0%  total
      750   75.0%  ├─ 10.0.0.0/8
      400   40.0%  │  ├─ 10.1.0.0/16
      200   20.0%  │  ├─ 10.2.0.0/16
      150   15.0%  │  └─ direct
      250   25.0%  └─ unmatched
      250   25.0%     └─ 2001:db8::1
    """
  with_files(() => { expect run_command("list flows") == printed(tree) })
}

test "it trims the tree under one prefix" with scenarios {
  tree = """
    bytes   share  prefix
      750  100.0%  10.0.0.0/8
      400   53.3%  ├─ 10.1.0.0/16
      200   26.7%  ├─ 1 more prefix
      150   20.0%  └─ direct
    """
  with_files(() => {
    expect run_command("list flows --under 10.0.0.0/8 --top 1") == printed(tree)
  })
}

test "it names five children and shows three levels, unless it's told otherwise" with scenarios {
  with_files(() => {
    write_file("bushy", "::/1\n::/2\n::/3\n::/4\n1.0.0.1\n1.0.0.2\n1.0.0.3\n1.0.0.4\n1.0.0.5\n")
    plain = run_command("bushy flows")
    expect plain == run_command("bushy flows --top 5 --depth 3")
    expect plain
      != run_command("bushy flows {each("--top 4", "--top 6", "--depth 2", "--depth 4")}")
  })
}

test "it adds and withdraws prefixes" with scenarios {
  tree = """
    bytes   share  prefix
    1,000  100.0%  total
      400   40.0%  ├─ 10.1.0.0/16
      250   25.0%  ├─ 2001:db8::/32
      200   20.0%  ├─ 10.2.0.0/16
      150   15.0%  └─ unmatched
    """
  with_files(() => {
    expect run_command("list flows --add 2001:db8::/32 --withdraw 10.0.0.0/8 --depth 1")
      == printed(tree)
  })
}

test "it reads records from standard input" with scenarios {
  with_files(() => {
    expect run_command(each("list --depth 0", "list - --depth 0"), input: "::1 5\n::1 5\n")
      == printed("bytes   share  prefix\n   10  100.0%  total")
  })
}

test "bad input is refused, and no tree is printed" with scenarios {
  with_files(() => {
    expect run_command("typo flows") == refused(1, "typo:2: {lines.BadLine.bad_prefix.message}")
    expect run_command("list list") == refused(1, "list:2: expected an IPv4 or IPv6 address")
    expect run_command("list", input: "::1 9223372036854775807\n::2 1\n")
      == refused(1, "standard input:2: the total is over 2^63 - 1 bytes")
    expect run_command("list flows --withdraw 10.3.0.0/16")
      == refused(1, "can't withdraw 10.3.0.0/16, which isn't listed")
    expect run_command("list lost") == refused(2, "\"lost\": no such file or folder")
    expect run_command(each("", "list --under 10.1.0.0/8", "list --top -1")).exit_code == 2
  })
}

// A line of records, and each way that one can be bad.
type Entry = flow(is_listed: Bool, bytes: u16) | blank | comment
type Entries = List<Entry> where it.size <= 12

table Flaw  | line: Str                    | reason: lines.BadLine {
  header    | "address,bytes"              | :bad_address
  no_count  | "10.0.0.1"                   | :bad_count
  two_flows | "10.0.0.1 5 10.0.0.2 5"      | :bad_count
  bare_cr   | "10.0.0.1 5 # a\r10.0.0.2 5" | :bad_count
}

fn Entry.line(self) -> Text {
  match self {
    :flow(true, bytes) => "10.9.0.1 {bytes}"
    :flow(false, bytes) => "11.0.0.1,{bytes}"
    :blank => ""
    :comment => "# 10.0.0.1 5"
  }
}

fn ended(texts: [Text]) -> Text { texts.map(text => "{text}\n").join("") }

// The bytes on each line of a printed tree.
fn figures(run: CommandResult) -> List<Int> {
  expect run.exit_code == 0 and run.stderr == ""
  run.stdout.lines()[1..]
    .map(row => row.trim_start().cut(' ').0.replace(",", "").to_int() else panic("no count"))
}

test "every line is counted, wherever it is" (entries: Entries) with scenarios {
  listed = entries.sum(entry => if entry is :flow(true, bytes) { Int(bytes) } else { 0 })
  unmatched = entries.sum(entry => if entry is :flow(false, bytes) { Int(bytes) } else { 0 })
  with_files(() => {
    run = run_command("list --depth 1", input: ended(entries.map(entry => entry.line())))
    expect figures(run) == [listed + unmatched, listed, unmatched]
  })
}

test "one bad line stops the run, wherever it is" (before: Entries, flaw: Flaw, after: Entries)
    with scenarios {
  var all = before.map(entry => entry.line())
  all.push(flaw.line)
  all.append(after.map(entry => entry.line()))
  with_files(() => {
    expect run_command("list", input: ended(all))
      == refused(1, "standard input:{before.size + 1}: {flaw.reason.message}")
  })
}

test "a failed read prints no tree, and a failed write is reported" with scenarios {
  with_files(() => {
    // This takes several reads.
    write_file("long", "10.9.0.1 1 # {"x".repeat(986)}\n".repeat(300))
    run = simulate(only: [:error], () => run_command("list long --depth 1"))
    if run.stderr == "" {
      expect figures(run) == [300, 300, 0]
    } else if run.stderr.starts_with("flow-rollup: the output is incomplete") {
      expect run.exit_code == 3
    } else {
      expect run.exit_code == 2 and run.stdout == ""
    }
  })
}

test "a closed pipe ends it as it does other commands" with scenarios {
  with_files(() => {
    command = start_command("list")
    command.close_output()
    command.close_input()
    expect command.wait_for_exit(5s) == 141
  })
}

test "every prefix is withdrawn before any is added, and none can be withdrawn twice"
    with scenarios {
  between = each("", " --add 10.0.0.0/8")
  with_files(() => {
    expect run_command("list flows --withdraw 10.0.0.0/8 --add 10.0.0.0/8")
      == run_command("list flows")
    expect run_command("list flows --withdraw 10.0.0.0/8{between} --withdraw 10.0.0.0/8")
      == refused(1, "can't withdraw 10.0.0.0/8, which isn't listed")
  })
}

const mark = "\u{feff}"

test "input may be empty, and a line may begin with one byte order mark" with scenarios {
  with_files(() => {
    write_file("empty", each("", mark))
    expect run_command("empty", input: each("", mark))
      == printed("bytes  share  prefix\n    0      -  total\n    0      -  └─ unmatched")

    write_file("marked", "{mark}10.0.0.0/8\n")
    expect figures(run_command("marked", input: "{mark}10.0.0.1 5\n")) == [5, 5, 0]
    expect run_command("list", input: "{mark}{mark}\n")
      == refused(1, "standard input:1: expected an IPv4 or IPv6 address")
    expect run_command("list", input: "{mark}\n{each(mark, " ", "10.0.0.1")}{mark}\n")
      == refused(1, "standard input:2: expected an IPv4 or IPv6 address")
  })
}

test "lines may end in CR LF" with scenarios {
  tree = """
    bytes   share  prefix
    2,200  100.0%  total
    2,200  100.0%  ├─ 10.0.0.0/8
      700   31.8%  │  ├─ 10.1.0.0/16
    1,500   68.2%  │  └─ direct
        0    0.0%  └─ unmatched
    """
  with_files(() => {
    write_file("list", "10.0.0.0/8\r\n10.1.0.0/16{each("", " # Acme\r\n")}\r\n")
    write_file("flows", "10.1.0.1 700\r\n10.0.0.1 1500{each("", " # last\r\n")}\r\n")
    expect run_command("list flows") == printed(tree)
  })
}

fn cut_short(name: Str, line_number: Int) -> CommandResult {
  refused(1, "{name}:{line_number}: the last line has no line end, so the input may be cut short")
}

test "input that was cut short is refused" with scenarios {
  with_files(() => {
    write_file("cut", "10.1.0.1 700\n10.0.0.1 15")
    expect run_command("list cut") == cut_short("cut", 2)
    write_file("cut", "10.0.0.0/8\n10.1.0.0")
    expect run_command("cut flows") == cut_short("cut", 2)
    expect run_command("list", input: "10.1.0.1 700\n\n# second rou")
      == cut_short("standard input", 3)
  })
}

test "a last line with no LF is refused for that, whatever it holds" with scenarios {
  with_files(() => {
    write_file("cut", "10.1.0.1 700\r\n10.0.0.1 1500\r")
    expect run_command("list cut") == cut_short("cut", 2)
    write_file("cut", "10.1.0.1 700\n{each("10.0.", " \t", "\r", mark, "::1 9223372036854775807")}")
    expect run_command("list cut") == cut_short("cut", 2)
    expect run_command("list", input: "{mark}{each(" ", mark, "::1 5\r::2 5\r")}")
      == cut_short("standard input", 1)
  })
}

test "the first trouble is the one that's reported" with scenarios {
  with_files(() => {
    write_file("cut", "address,bytes\n10.0.0.1,15")
    expect run_command("list cut") == refused(1, "cut:1: expected an IPv4 or IPv6 address")
    expect run_command("typo cut") == refused(1, "typo:2: {lines.BadLine.bad_prefix.message}")

    expect run_command("list cut --withdraw ::/0") == run_command("list cut")
    expect run_command("list lost --withdraw ::/0") == run_command("list lost")
    expect run_command("named day --add 10.1.0.0/16=Zed --withdraw ::/0")
      == refused(1, "can't withdraw ::/0, which isn't listed")

    write_file("short", "10.0.0.0/8")
    expect run_command("short {each("cut", "lost", "flows --withdraw ::/0")}")
      == cut_short("short", 1)
  })
}

type Source = list_file | records_file | standard_input

// Runs the command with these bytes as one of its inputs, and returns that input's name too.
fn Source.run(self, bytes: [u8]) -> (CommandResult, Text) {
  write_file("export", bytes)
  match self {
    :list_file => (run_command("export flows"), "export")
    :records_file => (run_command("list export"), "export")
    :standard_input => (run_command("list", input: bytes), "standard input")
  }
}

data Export { is_marked: Bool, is_crlf: Bool, entries: Entries }

fn Export.text(self, source: Source) -> Text {
  var text: Text = if @is_marked { mark } else { "" }
  for entry in @entries {
    text.add(match entry {
      :flow(_, bytes) if source is :list_file => "10.{bytes % 256}.0.0/16"
      else => entry.line()
    })

    text.add(if @is_crlf { "\r\n" } else { "\n" })
  }

  text
}

test "an export is accepted just when it stops between lines" (export: Export, source: Source)
    with scenarios {
  text = export.text(source)
  with_files(() => {
    for size in 0..=text.size {
      kept = text.bytes[..size]
      (run, name) = source.run(kept)
      if size == 0 or kept == mark.bytes or kept.ends_with("\n") {
        expect run.exit_code == 0 and run.stderr == ""
      } else {
        expect run == cut_short(name, kept.count(byte => byte == '\n') + 1)
      }
    }
  })
}

test "a cut is noticed where one read ends, and in a line that takes many" with scenarios {
  source = each(Source.all)
  size = each(4096, 12_288, 65_536, 200_000) + each(-1, 0, 1)
  with_files(() => {
    (cut, name) = source.run("\n#{"x".repeat(size - 2)}")
    expect cut == cut_short(name, 2)
    expect source.run("\n#{"x".repeat(size - 3)}\n") == source.run("")
  })
}

test "a pause in a pipe isn't a cut, wherever it comes" with scenarios {
  text = "{mark}10.9.0.1 1500\r\n10.9.0.1 25\n"
  pause_at = each(1..text.size)
  is_cut = each(false, true)
  with_files(() => {
    command = start_command("list --depth 0")
    command.type_bytes(text.bytes[..pause_at])
    expect command.wait_for_exit(1s) is none
    command.type_bytes(text.bytes[pause_at..if is_cut { text.size - 1 } else { text.size }])
    command.close_input()

    exit_code = command.wait_for_exit(5s) else panic("it's still running")
    run = CommandResult { exit_code, stdout: command.stdout(), stderr: command.stderr() }
    if is_cut {
      expect run == cut_short("standard input", 2)
    } else {
      expect figures(run) == [1525]
    }
  })
}

test "the tree shows the name of a prefix that has its own" with scenarios {
  tree = """
    bytes   share  prefix
    1,230  100.0%  10.1.0.0/16 acme
      230   18.7%  ├─ 10.1.2.0/24
       30    2.4%  │  ├─ 10.1.2.128/25 birch
      200   16.3%  │  └─ direct
        0    0.0%  ├─ 10.1.0.0/24
    1,000   81.3%  └─ direct
    """
  with_files(() => {
    expect run_command("named day --under 10.1.0.0/16") == printed(tree)
  })
}

test "a name comes with --add, and goes with --withdraw" with scenarios {
  tree = """
    bytes   share  prefix
    1,230  100.0%  10.1.0.0/16 (not listed)
      230   18.7%  ├─ 10.1.2.0/24 cedar
       30    2.4%  │  ├─ 10.1.2.128/25 birch
      200   16.3%  │  └─ direct
        0    0.0%  ├─ 10.1.0.0/24
    1,000   81.3%  └─ other
    """
  changes = "--add 10.1.2.0/24=cedar --add 10.1.2.128/25 --withdraw 10.1.0.0/16"
  with_files(() => {
    expect run_command("named day --under 10.1.0.0/16 {changes}") == printed(tree)
  })
}

test "a bad name is a bad line in the list, and a bad option after --add" with scenarios {
  with_files(() => {
    write_file("bad", "10.0.0.0/8 ours\n10.1.0.0/16 Acme Ltd\n")
    expect run_command("bad day")
      == refused(1, "bad:2: expected one customer name after the prefix")

    run = run_command("named day --add 11.0.0.0/8={each("", "3com", "a=b", "a,", "a#b", "é")}")
    expect run.exit_code == 2 and run.stdout == ""
    expect run_command("named day --add {each("=a", "11.1.0.0/8=a", "11.0.0.0/8,a")}").exit_code
      == 2
  })
}

test "a second name in the list or among the --adds is refused, withdrawn or not" with scenarios {
  options = each("", " --withdraw 10.1.0.0/16")
  with_files(() => {
    write_file("clash", "10.1.0.0/16 acme\n10.1.0.0/16\n::ffff:10.1.0.0/112 Acme\n")
    expect run_command("clash day{options}")
      == refused(1, "clash:3: 10.1.0.0/16 is given to both acme and Acme")
    expect run_command("named day --add 10.1.0.0/16=Zed")
      == refused(1, "10.1.0.0/16 is given to both acme and Zed")
    expect run_command("list day --add 10.1.0.0/16=birch --add 10.1.0.0/16=acme{options}")
      == refused(1, "10.1.0.0/16 is given to both birch and acme")
  })
}

test "a clash is reported in its turn" with scenarios {
  with_files(() => {
    write_file("clash", "::/0 a\n::/0 b\n{each("typo\n", "::/1")}")
    expect run_command("clash lost --add ::/0=c")
      == refused(1, "clash:2: ::/0 is given to both a and b")

    write_file("short", "::/0 acme\n::/0 ac")
    expect run_command("short day --add ::/0=c") == cut_short("short", 2)
    expect run_command("named {each("lost", "list")} --add 10.1.0.0/16=c")
      == refused(1, "10.1.0.0/16 is given to both acme and c")
  })
}

test "it bills each customer" with scenarios {
  bill = """
    customer,bytes
    Zed-2,0
    acme,51200
    birch,30
    (unassigned),4
    (unmatched),600
    """
  with_files(() => {
    expect run_command("named day --bill customers") == printed(bill)
  })
}

test "it bills each block" with scenarios {
  bill = """
    customer,prefix,bytes
    Zed-2,10.9.0.0/16,0
    acme,10.1.0.0/16,1000
    acme,10.1.0.0/24,0
    acme,10.1.2.0/24,200
    acme,2001:db8:a::/48,50000
    birch,10.1.2.128/25,30
    (unassigned),10.0.0.0/8,4
    (unmatched),,600
    """
  with_files(() => {
    expect run_command("named day --bill blocks") == printed(bill)
  })
}

test "a bill follows --add and --withdraw" with scenarios {
  bill = """
    customer,prefix,bytes
    Zed-2,10.9.0.0/16,0
    acme,2001:db8:a::/48,50000
    birch,10.1.0.0/24,0
    birch,10.1.2.128/25,30
    cedar,192.0.2.0/24,600
    (unassigned),10.0.0.0/8,1004
    (unassigned),10.1.2.0/24,200
    (unmatched),,0
    """
  changes = "--withdraw 10.1.0.0/16 --add 192.0.2.0/24=cedar --add 10.1.0.0/24=birch"
  with_files(() => {
    expect run_command("named day --bill blocks {changes}") == printed(bill)
  })
}

test "a withdrawn block's bytes pass to the next customer up, or are unmatched" with scenarios {
  bill = """
    customer,bytes
    Zed-2,0
    acme,1230
    (unassigned),4
    (unmatched),50600
    """
  changes = "--withdraw 10.1.2.128/25 --withdraw 2001:db8:a::/48"
  with_files(() => {
    expect run_command("named day --bill customers {changes}") == printed(bill)
  })
}

test "a bill of nothing still has its header and last rows" with scenarios {
  with_files(() => {
    write_file("empty", "")
    expect run_command("empty --bill customers", input: "")
      == printed("customer,bytes\n(unassigned),0\n(unmatched),0")
    expect run_command("--bill blocks empty", input: "")
      == printed("customer,prefix,bytes\n(unmatched),,0")
  })
}

test "a bill is never trimmed, and there are only two" with scenarios {
  trim = each("--top 5", "--depth 3", "--top 0", "--under 10.0.0.0/8")
  options = each(
    "--bill customers {trim}",
    "{trim} --bill blocks",
    "--bill {each("tree", "customer", "Blocks")}",
    "--bill",
  )
  with_files(() => {
    run = run_command("named day {options}")
    expect run.exit_code == 2 and run.stdout == ""
  })
}

test "input that's refused gives no bill, not even its header" with scenarios {
  bill = each("--bill customers", "--bill blocks")
  with_files(() => {
    write_file("bad", "10.1.0.0/16 acme\n10.1.0.0/16\n::ffff:10.1.0.0/112 Acme\n")
    expect run_command("bad day {bill}")
      == refused(1, "bad:3: 10.1.0.0/16 is given to both acme and Acme")
    write_file("bad", "10.0.0.0/8 ours\n10.1.0.0/16 Acme Ltd\n")
    expect run_command("bad day {bill}")
      == refused(1, "bad:2: expected one customer name after the prefix")
    write_file("cut", "10.1.0.0/16 ac")
    expect run_command("cut day {bill}") == cut_short("cut", 1)
    expect run_command("named {bill}", input: "::1 5\n::1 1") == cut_short("standard input", 2)
    expect run_command("named day {bill} --withdraw ::/0")
      == refused(1, "can't withdraw ::/0, which isn't listed")
  })
}

fn with_customers(scene: fn()) {
  with_files(() => {
    write_file("list", "10.0.0.0/8 acme\n10.1.0.0/16 birch\n2001:db8::/32\n")
    scene()
  })
}

fn bad_address(name: Str, line_number: Int) -> CommandResult {
  refused(1, "{name}:{line_number}: expected an IPv4 or IPv6 address")
}

test "column names are passed over with --header, and refused without it" with scenarios {
  with_customers(() => {
    write_file("day", "src_addr,bytes\n10.1.2.3,1500\n10.9.9.9,40\n2001:db8::1,300\n192.0.2.1,7\n")
    expect run_command("list day --header --bill customers")
      == printed("customer,bytes\nacme,40\nbirch,1500\n(unassigned),300\n(unmatched),7")
    expect run_command("list day") == bad_address("day", 1)
  })
}

test "the header may follow comments and blank lines" with scenarios {
  tree = """
    bytes   share  prefix
    1,000  100.0%  total
    1,000  100.0%  ├─ 10.0.0.0/8 acme
      600   60.0%  │  ├─ 10.1.0.0/16 birch
      400   40.0%  │  └─ direct
        0    0.0%  ├─ 2001:db8::/32
        0    0.0%  └─ unmatched
    """
  input = "# exported 2027-01-06\n\naddress bytes\n10.1.2.3 600\n10.9.9.9 400\n"
  with_customers(() => {
    expect run_command("--header list", input: input) == printed(tree)
  })
}

test "the header may come again, with either line end and no byte order mark" with scenarios {
  bill = """
    customer,prefix,bytes
    acme,10.0.0.0/8,5
    birch,10.1.0.0/16,200
    (unassigned),2001:db8::/32,0
    (unmatched),,0
    """
  names = `"Src IPv4 Addr","In Bytes"`
  input = "{mark}{names}\r\n10.1.2.3,100\r\n{names}\n{names}\r\n10.1.2.3,100\r\n10.2.0.1,5\r\n"
  with_customers(() => {
    expect run_command("list --header --bill blocks", input: input) == printed(bill)
  })
}

test "other column names are a bad line, whose number counts the headers" with scenarios {
  other = each(
    "dst_addr,bytes",
    "SRC_ADDR,BYTES",
    "src_addr,byte",
    "src_addr,bytes,packets",
    " src_addr,bytes",
    "src_addr,bytes ",
    "src_addr,bytes # day 3",
    "src_addr,bytes\r\r",
    "{mark}{mark}src_addr,bytes",
  )
  month = "src_addr,bytes\n10.1.2.3,1500\nsrc_addr,bytes\n10.9.9.9,40\n{other}\n10.1.2.3,9\n"
  with_customers(() => {
    write_file("month", month)
    expect run_command("list month --header --bill customers") == bad_address("month", 5)
  })
}

test "records that are empty or have only a header come to 0" with scenarios {
  with_customers(() => {
    write_file("day", each("src_addr,bytes\n", "a,b\na,b\n", "", mark, "# nothing\n\n"))
    expect run_command("list day --header --bill customers")
      == printed("customer,bytes\nacme,0\nbirch,0\n(unassigned),0\n(unmatched),0")
  })
}

test "--header doesn't reorder the columns, apply to the list or take a value" with scenarios {
  with_customers(() => {
    write_file("swapped", "bytes,src_addr\n1500,10.1.2.3\n")
    expect run_command("list swapped --header") == bad_address("swapped", 2)

    write_file("headed", "prefix,customer\n10.0.0.0/8,acme\n")
    expect run_command("headed --header", input: "src_addr,bytes\n10.1.2.3,1500\n")
      == refused(1, "headed:1: {lines.BadLine.bad_prefix.message}")

    expect run_command("list day --header={each("1", "true", "false")}").exit_code == 2
    expect run_command("--help").stdout.contains("--header ")
  })
}

test "a header with no line end was cut short" with scenarios {
  last = each("a,b", "a,b\r", "a,")
  with_files(() => {
    expect run_command("list --header", input: last) == cut_short("standard input", 1)
    expect run_command("list --header", input: "a,b\n::1,5\n{last}")
      == cut_short("standard input", 3)
  })
}

table Columns | line: Str {
  plain       | "src_addr,bytes"
  quoted      | `"Src IPv4 Addr","In Bytes"`
  padded      | " source address\t# of bytes "
  hashed      | "src#,#bytes"
  dotted      | "ip.src,frame.len"
  dated       | "source,2027"
  numbered    | "0,1"
  accented    | "adresse d'émission;octets"
}

data Day { is_crlf: Bool, entries: Entries }
data Month { is_marked: Bool, has_preamble: Bool, columns: Columns, days: Days }
type Days = List<Day> where it.size <= 4

// The days' exports, joined, with or without their lines of column names.
fn Month.text(self, has_names: Bool) -> Text {
  var text: Text = if @is_marked { mark } else { "" }
  for day in @days {
    end = if day.is_crlf { "\r\n" } else { "\n" }
    if @has_preamble { text.add("# exported{end}{end}") }
    if has_names { text.add("{@columns.line}{end}") }
    for entry in day.entries { text.add("{entry.line()}{end}") }
  }

  text
}

test "an export gives what it does once its column names are taken out" (month: Month)
    with scenarios {
  with_files(() => {
    write_file("month", month.text(true))
    for report in ["", " --bill customers", " --bill blocks"] {
      stripped = run_command("named{report}", input: month.text(false))
      expect stripped.exit_code == 0
      expect run_command("named month --header{report}") == stripped
      expect run_command("named --header{report}", input: month.text(true)) == stripped
    }
  })
}

test "--header changes nothing for records that have none" (export: Export) with scenarios {
  input = export.text(:standard_input)
  with_files(() => {
    expect run_command("list --header", input: input) == run_command("list", input: input)
  })
}

test "a first record isn't taken for the header, and nor are its repeats" with scenarios {
  with_customers(() => {
    write_file("day", "10.1.2.3,1500\n10.9.9.9,40\n10.1.2.3,1500\n")
    expect run_command("list day --header --bill customers")
      == printed("customer,bytes\nacme,40\nbirch,3000\n(unassigned),0\n(unmatched),0")

    write_file("day", "10.1.2.3,1500\nsrc_addr,bytes\n10.9.9.9,40\n")
    expect run_command("list day --header") == bad_address("day", 2)
  })
}

test "a bad record, or lines that end in a bare CR, aren't taken for the header" with scenarios {
  first = each(
    "10.1.2.3",
    "10.1.2.3,15x0",
    " ::1 5 6 # two counts",
    "10.1.2.3,9223372036854775808",
    "10.1.2.3,15src_addr,bytes",
    "10.1.2.300,1500",
    "10.1.2.300,15# exported",
    ".2.3 1500",
    "2001:db8:::1, 1500 # typo",
    "{mark}{mark}10.1.2.3,1500",
    "src_addr,bytes\r10.1.2.3,1500\r",
    "src_addr,bytes # day 1\r10.1.2.3,1500",
    "# exported\r10.1.2.3,1500",
  )
  input = "{first}\n10.9.9.9,40\n"
  with_files(() => {
    run = run_command("list --header", input: input)
    expect run.exit_code == 1 and run.stderr.starts_with("flow-rollup: standard input:1: ")
    expect run == run_command("list", input: input)
  })
}

test "a # in a name or a count is refused, and doesn't cut it short" with scenarios {
  with_customers(() => {
    write_file("shops", "10.0.0.0/8 shop#1\n10.1.0.0/16 shop#2\n")
    expect run_command("shops day --bill customers")
      == refused(1, "shops:1: expected one customer name after the prefix")
    write_file("shops", "# customers\n10.0.0.0/8 acme\t#1\n10.1.0.0/16 shop#2\n")
    expect run_command("shops day --bill customers")
      == refused(1, "shops:3: expected one customer name after the prefix")

    first_day = "# exported 2027-01-05\nsrc_addr,bytes\n10.1.2.3,700 #first\n10.0.0.1,15"
    write_file("joined", "{first_day}# exported 2027-01-06\nsrc_addr,bytes\n10.1.2.3,9\n")
    expect run_command("list joined --bill customers --header")
      == refused(1, "joined:4: {lines.BadLine.bad_count.message}")
  })
}

test "a block that's withdrawn and added again goes to its new customer" with scenarios {
  changes = each(
    "--withdraw 10.1.0.0/16 --add 10.1.0.0/16=cedar",
    "--add 10.1.0.0/16=cedar --withdraw 10.1.0.0/16",
  )
  with_files(() => {
    write_file("list", "10.0.0.0/8 acme\n10.1.0.0/16{each("", " birch")}\n")
    expect run_command("list --bill customers {changes}", input: "10.1.2.3,1500\n")
      == printed("customer,bytes\nacme,0\ncedar,1500\n(unassigned),0\n(unmatched),0")
  })
}

test "a block that's added again has just its new name, and so do those under it" with scenarios {
  bill = """
    customer,prefix,bytes
    acme,10.0.0.0/8,50000
    acme,10.3.0.0/16,4
    birch,10.2.0.0/16,30
    cedar,10.1.0.0/16,200
    cedar,10.1.2.0/24,1500
    (unmatched),,0
    """
  list = "10.0.0.0/8 acme\n10.1.0.0/16 birch\n10.1.2.0/24\n10.2.0.0/16\n10.3.0.0/16 dune\n"
  input = "10.1.2.3,1500\n10.1.9.9,200\n10.2.0.1,30\n10.3.0.1,4\n10.9.9.9,50000\n"
  changes = [
    "--add 10.1.0.0/16=cedar --withdraw 10.1.0.0/16",
    "--withdraw 10.2.0.0/16 --add 10.2.0.0/16=birch",
    "--withdraw 10.3.0.0/16 --add 10.3.0.0/16",
  ]
  with_files(() => {
    write_file("list", list)
    expect run_command("list --bill blocks {changes.join(" ")}", input: input) == printed(bill)
  })
}

test "a prefix that only an --add lists can't be withdrawn" with scenarios {
  with_customers(() => {
    expect run_command("list day --bill customers --add 10.9.0.0/16=cedar --withdraw 10.9.0.0/16")
      == refused(1, "can't withdraw 10.9.0.0/16, which isn't listed")
  })
}

// Each has some of the day's bytes as its own, and there are few so that changes often meet.
table Place | written: Str      | respelled: Str {
  outer     | "10.0.0.0/8"      | "::ffff:10.0.0.0/104"
  middle    | "10.1.0.0/16"     | "::ffff:10.1.0.0/112"
  inner     | "10.1.2.0/24"     | "::ffff:10.1.2.0/120"
  apart     | "2001:db8:a::/48" | "2001:DB8:A:0::/48"
}

type Owner = acme | birch
data Row { place: Place, owner: Owner? }
type Rows = List<Row> where it.size <= 6
type Change = add(Row) | withdraw(Place) | move(Row)
type Changes = List<Change> where it.size <= 3

fn Row.text(self, gap: Str) -> Text {
  if @owner is some(owner) { "{@place.written}{gap}{owner.name}" } else { @place.written }
}

fn Change.options(self) -> Text {
  match self {
    :add(row) => " --add {row.text("=")}"
    :withdraw(place) => " --withdraw {place.respelled}"
    :move(row) => " --withdraw {row.place.respelled} --add {row.text("=")}"
  }
}

// Deletes the lines of each prefix that's withdrawn, and then writes a line for each that's added.
// Returns none if there was no line to delete.
fn edited_by_hand(take rows: List<Row>, changes: [Change]) -> List<Row>? {
  for change in changes {
    gone = match change {
      :add(_) => continue
      :withdraw(place) => place
      :move(row) => row.place
    }

    if not rows.any(row => row.place == gone) { return none }
    rows.retain(row => row.place != gone)
  }

  for change in changes {
    if change is :add(row) | :move(row) { rows.push(row) }
  }

  rows
}

fn has_clash(rows: [Row]) -> Bool {
  named = rows.filter(row => row.owner is not none)
  named.any(a => named.any(b => a.place == b.place and a.owner != b.owner))
}

test "withdrawing and adding give what a list that was edited by hand does" (
  rows: Rows,
  changes: Changes,
) with scenarios {
  options = changes.map(change => change.options()).join("")
  with_files(() => {
    write_file("list", ended(rows.map(row => row.text(" "))))
    for report in ["", " --bill customers", " --bill blocks"] {
      run = run_command("list day{options}{report}")
      edited = edited_by_hand(rows, changes)
      if not has_clash(rows) and edited is some(left) and not has_clash(left) {
        write_file("edited", ended(left.map(row => row.text(" "))))
        expect run.exit_code == 0 and run == run_command("edited day{report}")
      } else {
        reason = if edited is none and not has_clash(rows) { "can't withdraw" } else { "to both" }
        expect run.exit_code == 1 and run.stdout == "" and run.stderr.contains(reason)
      }
    }
  })
}

test "a damaged first record is refused, as it is without --header" with scenarios {
  first = each(
    "10.0.0.1;1500",
    `"10.0.0.1","1500"`,
    `"2001:db8::1","1500"`,
    "1500,10.0.0.1",
    "10.0.0.1\u{a0}1500",
    `{"src":"10.0.0.1","bytes":1500}`,
    "flow#1,10.0.0.1,1500",
    "10.1.2.300,9223372036854775808",
  )
  options = "--bill customers{each("", " --header")}"
  with_customers(() => {
    write_file("flows", "{first}\n10.0.0.2,7\n{first}\n")
    expect run_command("list flows {options}") == bad_address("flows", 1)
    write_file("flows", "# exported\n{first}\n10.0.0.2,7\n")
    expect run_command("list flows {options}") == bad_address("flows", 2)
  })
}

test "exports that each begin with a byte order mark can be joined" with scenarios {
  names = "src_addr,#bytes # router 192.0.2.1"
  days = [
    "{mark}{names}\r\n10.1.2.3,1500\r\n",
    "{mark}{names}\r\n10.9.9.9,40\r\n",
    "{mark}# exported 2027-01-07\n{names}\n",
    "{mark}10.1.2.3,2\n",
  ]
  with_files(() => {
    write_file("list", "{each("", mark)}10.0.0.0/8 acme\n{each("", mark)}10.1.0.0/16 birch\n")
    expect run_command("list --bill customers --header", input: days.join(""))
      == printed("customer,bytes\nacme,40\nbirch,1502\n(unassigned),0\n(unmatched),0")
  })
}

// Each is good in one of the inputs, at least with --header, or else is bad in both.
table Sample | line: Str {
  empty      | ""
  crlf       | "\r"
  comment    | "# exported"
  listing    | "10.1.0.0/16 acme"
  record     | "10.1.2.3,1500"
  names      | "src_addr,bytes"
  damaged    | "10.1.2.3;1500"
}

data Marked { has_mark: Bool, sample: Sample }
type MarkedLines = List<Marked> where it.size <= 5

test "a byte order mark at the start of any line changes nothing" (all: MarkedLines)
    with scenarios {
  plain = ended(all.map(one => "{one.sample.line}"))
  marked = ended(all.map(one => "{if one.has_mark { mark } else { "" }}{one.sample.line}"))
  with_files(() => {
    for command in ["export day", "named export", "named export --header", "named --header"] {
      write_file("export", plain)
      expected = run_command(command, input: plain)
      write_file("export", marked)
      expect run_command(command, input: marked) == expected
    }
  })
}
