// These tests run the real main on a simulated machine.

import server/scenarios { CommandResult, run_command }

fn with_files(scene: fn()) {
  files = [
    ("list", "# Ours\n10.0.0.0/8\n10.1.0.0/16  # Acme\n\n10.2.0.0/16\n10.0.0.0/8\n"),
    (
      "flows",
      "10.1.0.1 300\r\n10.2.0.1,200\r\n::ffff:10.1.0.1 100\r\n10.9.0.1 150\r\n2001:db8::1 250",
    ),
    ("typo", "10.0.0.0/8\n10.1.0.0/8\n"),
  ]
  scenarios.run(main, autostart: false, files: files.map(x => (x.0, x.1.bytes)), scene)
}

fn printed(rows: Str) -> CommandResult { CommandResult { stdout: "{rows}\n" } }

fn refused(exit_code: u8, message: Str) -> CommandResult {
  CommandResult { exit_code, stderr: "flow-rollup: {message}\n" }
}

test "it prints the whole tree" with scenarios {
  tree = """
    bytes   share  prefix
    1,000  100.0%  total
      750   75.0%  ├─ 10.0.0.0/8
      400   40.0%  │  ├─ 10.1.0.0/16
      200   20.0%  │  ├─ 10.2.0.0/16
      150   15.0%  │  └─ direct
      250   25.0%  └─ unmatched
      250   25.0%     └─ 2001:db8::1
    """
  with_files(() => { expect run_command("list flows") == printed(tree) })
}

test "it trims the tree under one prefix" with scenarios {
  tree = """
    bytes   share  prefix
      750  100.0%  10.0.0.0/8
      400   53.3%  ├─ 10.1.0.0/16
      200   26.7%  ├─ 1 more prefix
      150   20.0%  └─ direct
    """
  with_files(() => {
    expect run_command("list flows --under 10.0.0.0/8 --top 1") == printed(tree)
  })
}

test "it adds and withdraws prefixes" with scenarios {
  tree = """
    bytes   share  prefix
    1,000  100.0%  total
      400   40.0%  ├─ 10.1.0.0/16
      250   25.0%  ├─ 2001:db8::/32
      200   20.0%  ├─ 10.2.0.0/16
      150   15.0%  └─ unmatched
    """
  with_files(() => {
    expect run_command("list flows --add 2001:db8::/32 --withdraw 10.0.0.0/8 --depth 1")
      == printed(tree)
  })
}

test "it reads records from standard input" with scenarios {
  with_files(() => {
    expect run_command(each("list --depth 0", "list - --depth 0"), input: "::1 5\n::1 5\n")
      == printed("bytes   share  prefix\n   10  100.0%  total")
  })
}

test "bad input is refused, and no tree is printed" with scenarios {
  with_files(() => {
    expect run_command("typo flows") == refused(1, "typo:2: {lines.BadLine.bad_prefix.message}")
    expect run_command("list list") == refused(1, "list:2: expected an IPv4 or IPv6 address")
    expect run_command("list", input: "::1 9223372036854775807\n::2 1\n")
      == refused(1, "standard input:2: the total is over 2^63 - 1 bytes")
    expect run_command("list flows --withdraw 10.3.0.0/16")
      == refused(1, "can't withdraw 10.3.0.0/16, which isn't listed")
    expect run_command("list lost") == refused(2, "\"lost\": no such file or folder")
    expect run_command(each("", "list --under 10.1.0.0/8", "list --top -1")).exit_code == 2
  })
}
