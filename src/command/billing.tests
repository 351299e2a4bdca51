// The two bills that --bill prints.

import server/scenarios { run_command, write_file }
import /src/main { cut_short, printed, refused, with_files }

test "it bills each customer" with scenarios {
  bill = """
    customer,bytes
    Zed-2,0
    acme,51200
    birch,30
    (unassigned),4
    (unmatched),600
    """
  with_files(() => {
    expect run_command("named day --bill customers") == printed(bill)
  })
}

test "it bills each block" with scenarios {
  bill = """
    customer,prefix,bytes
    Zed-2,10.9.0.0/16,0
    acme,10.1.0.0/16,1000
    acme,10.1.0.0/24,0
    acme,10.1.2.0/24,200
    acme,2001:db8:a::/48,50000
    birch,10.1.2.128/25,30
    (unassigned),10.0.0.0/8,4
    (unmatched),,600
    """
  with_files(() => {
    expect run_command("named day --bill blocks") == printed(bill)
  })
}

test "IPv4-mapped prefixes are billed as IPv4, up to the largest total" with scenarios {
  bill = """
    customer,prefix,bytes
    acme,10.0.0.0/8,9223372036854775800
    four,0.0.0.0/0,4
    six,::/0,3
    (unmatched),,0
    """
  with_files(() => {
    write_file("blocks", "::/0 six\n::ffff:0:0/96 four\n::ffff:10.0.0.0/104 acme\n")
    write_file("export", "10.0.0.1,9223372036854775800\n::ffff:192.0.2.1,4\n::10.0.0.1,3\n")
    expect run_command("blocks export --bill blocks") == printed(bill)
  })
}

test "a total that's too large gives no bill, though each row would fit" with scenarios {
  with_files(() => {
    write_file("export", "10.0.0.1,9223372036854775800\n10.1.0.1,7\n192.0.2.1,1\n")
    expect run_command("customers export --bill customers")
      == refused(1, "export:3: the total is over 2^63 - 1 bytes")
  })
}

test "a bill of nothing still has its header and last rows" with scenarios {
  with_files(() => {
    write_file("empty", "")
    expect run_command("empty --bill customers", input: "")
      == printed("customer,bytes\n(unassigned),0\n(unmatched),0")
    expect run_command("--bill blocks empty", input: "")
      == printed("customer,prefix,bytes\n(unmatched),,0")
  })
}

test "a bill is never trimmed, and there are only two" with scenarios {
  trim = each("--top 5", "--depth 3", "--top 0", "--under 10.0.0.0/8")
  options = each(
    "--bill customers {trim}",
    "{trim} --bill blocks",
    "--bill {each("tree", "customer", "Blocks")}",
    "--bill",
  )
  with_files(() => {
    run = run_command("named day {options}")
    expect run.exit_code == 2 and run.stdout == ""
  })
}

test "input that's refused gives no bill, not even its header" with scenarios {
  bill = each("--bill customers", "--bill blocks")
  with_files(() => {
    write_file("bad", "10.1.0.0/16 acme\n10.1.0.0/16\n::ffff:10.1.0.0/112 Acme\n")
    expect run_command("bad day {bill}")
      == refused(1, "bad:3: 10.1.0.0/16 is given to both acme and Acme")
    write_file("bad", "10.0.0.0/8 ours\n10.1.0.0/16 Acme Ltd\n")
    expect run_command("bad day {bill}")
      == refused(1, "bad:2: expected one customer name after the prefix")
    write_file("cut", "10.1.0.0/16 ac")
    expect run_command("cut day {bill}") == cut_short("cut", 1)
    expect run_command("named {bill}", input: "::1 5\n::1 1") == cut_short("standard input", 2)
    expect run_command("named day {bill} --withdraw ::/0")
      == refused(1, "can't withdraw ::/0, which isn't listed")
  })
}
