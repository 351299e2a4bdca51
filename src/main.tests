// Runs the real main on a simulated machine. The tests here are of how it reports trouble. The rest
// are in src/command, by subject, and share these files and helpers.

import server/scenarios { CommandResult, run_command, start_command, write_file }

const named_list = """
  10.0.0.0/8  # announced
  10.1.0.0/16 acme
  10.1.2.0/24,
  10.1.2.128/25, birch  # resold
  10.1.0.0/24
  10.9.0.0/16\tZed-2
  2001:db8:a::/48,acme
  10.1.0.0/16

  """

const day_of_records = """
  10.1.9.9 1000
  10.1.2.3 200
  10.1.2.200 30
  10.5.0.1 4
  2001:db8:a::1 50000
  192.0.2.1 600

  """

pub const mark = "\u{feff}"

// Runs a scene on a machine that has these files. A test gives any others a name of their own.
pub fn with_files(scene: fn()) {
  files = [
    ("list", "# Ours\n10.0.0.0/8\n10.1.0.0/16  # Acme\n\n10.2.0.0/16\n10.0.0.0/8\n"),
    (
      "flows",
      "10.1.0.1 300\r\n10.2.0.1,200\r\n::ffff:10.1.0.1 100\r\n10.9.0.1 150\r\n2001:db8::1 250\n",
    ),
    ("named", named_list),
    ("day", day_of_records),
    ("customers", "10.0.0.0/8 acme\n10.1.0.0/16 birch\n2001:db8::/32\n"),
    ("typo", "10.0.0.0/8\n10.1.0.0/8\n"),
  ]
  scenarios.run(main, autostart: false, files: files.map(x => (x.0, x.1.bytes)), scene)
}

pub fn printed(rows: Str) -> CommandResult { CommandResult { stdout: "{rows}\n" } }

pub fn refused(exit_code: u8, message: Str) -> CommandResult {
  CommandResult { exit_code, stderr: "flow-rollup: {message}\n" }
}

pub fn bad_line(name: Str, line_number: Int, reason: lines.BadLine) -> CommandResult {
  refused(1, "{name}:{line_number}: {reason.message}")
}

// This spells the message out, so that a change to its words is noticed.
pub fn bad_address(name: Str, line_number: Int) -> CommandResult {
  refused(1, "{name}:{line_number}: expected an IPv4 or IPv6 address")
}

pub fn cut_short(name: Str, line_number: Int) -> CommandResult {
  refused(1, "{name}:{line_number}: the last line has no line end, so the input may be cut short")
}

// The bytes on each line of a printed tree.
pub fn figures(run: CommandResult) -> List<Int> {
  expect run.exit_code == 0 and run.stderr == ""
  run.stdout.lines()[1..]
    .map(row => row.trim_start().cut(' ').0.replace(",", "").to_int() else panic("no count"))
}

test "bad input is refused, and no tree is printed" with scenarios {
  with_files(() => {
    expect run_command("typo flows") == bad_line("typo", 2, :bad_prefix)
    expect run_command("list list") == bad_address("list", 2)
    expect run_command("list", input: "::1 9223372036854775807\n::2 1\n")
      == refused(1, "standard input:2: the total is over 2^63 - 1 bytes")
    expect run_command("list flows --withdraw 10.3.0.0/16")
      == refused(1, "can't withdraw 10.3.0.0/16, which isn't listed")
    expect run_command("list lost") == refused(2, "\"lost\": no such file or folder")
    expect run_command(each("", "list --under 10.1.0.0/8", "list --top -1")).exit_code == 2
  })
}

test "the first trouble is the one that's reported" with scenarios {
  with_files(() => {
    write_file("cut", "address,bytes\n10.0.0.1,15")
    expect run_command("list cut") == bad_address("cut", 1)
    expect run_command("typo cut") == bad_line("typo", 2, :bad_prefix)

    expect run_command("list cut --withdraw ::/0") == run_command("list cut")
    expect run_command("list lost --withdraw ::/0") == run_command("list lost")
    expect run_command("named day --add 10.1.0.0/16=Zed --withdraw ::/0")
      == refused(1, "can't withdraw ::/0, which isn't listed")

    write_file("short", "10.0.0.0/8")
    expect run_command("short {each("cut", "lost", "flows --withdraw ::/0")}")
      == cut_short("short", 1)
  })
}

test "a bad withdrawal comes after a bad record, and before a clash among the --adds"
    with scenarios {
  adds = "--add 10.2.0.0/16=cedar --add 10.2.0.0/16=dune"
  twice = "--withdraw 10.1.0.0/16 --withdraw ::ffff:10.1.0.0/112"
  with_files(() => {
    write_file("export", "10.1.2.3,1500\n10.9.9.9,4x\n")
    expect run_command("customers export --bill customers --withdraw 10.9.0.0/16")
      == refused(1, "export:2: expected one byte count after the address, from 0 to 2^63 - 1")
    expect run_command("customers --bill customers {adds} {twice}", input: "10.1.2.3,1500\n")
      == refused(1, "can't withdraw 10.1.0.0/16, which isn't listed")
  })
}

test "a clash is reported in its turn" with scenarios {
  with_files(() => {
    write_file("clash", "::/0 a\n::/0 b\n{each("typo\n", "::/1")}")
    expect run_command("clash lost --add ::/0=c")
      == refused(1, "clash:2: ::/0 is given to both a and b")

    write_file("short", "::/0 acme\n::/0 ac")
    expect run_command("short day --add ::/0=c") == cut_short("short", 2)
    expect run_command("named {each("lost", "list")} --add 10.1.0.0/16=c")
      == refused(1, "10.1.0.0/16 is given to both acme and c")
  })
}

test "a failed read prints no tree, and a failed write is reported" with scenarios {
  with_files(() => {
    // This takes several reads.
    write_file("long", "10.9.0.1 1 # {"x".repeat(986)}\n".repeat(300))
    run = simulate(only: [:error], () => run_command("list long --depth 1"))
    if run.stderr == "" {
      expect figures(run) == [300, 300, 0]
    } else if run.stderr.starts_with("flow-rollup: the output is incomplete") {
      expect run.exit_code == 3
    } else {
      expect run.exit_code == 2 and run.stdout == ""
    }
  })
}

test "a closed pipe ends it as it does other commands" with scenarios {
  with_files(() => {
    command = start_command("list")
    command.close_output()
    command.close_input()
    expect command.wait_for_exit(5s) == 141
  })
}
