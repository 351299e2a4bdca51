// The tree that the command prints, and the options that trim it.

import server/scenarios { run_command, write_file }
import /src/main { printed, with_files }

test "it prints the whole tree" with scenarios {
  tree = """
    bytes   share  prefix
    1,000  100.0%  total
      750   75.0%  ├─ 10.0.0.0/8
      400   40.0%  │  ├─ 10.1.0.0/16
      200   20.0%  │  ├─ 10.2.0.0/16
      150   15.0%  │  └─ direct
      250   25.0%  └─ unmatched
      250   25.0%     └─ 2001:db8::1
    """
  with_files(() => { expect run_command("list flows") == printed(tree) })
}

test "it trims the tree under one prefix" with scenarios {
  tree = """
    bytes   share  prefix
      750  100.0%  10.0.0.0/8
      400   53.3%  ├─ 10.1.0.0/16
      200   26.7%  ├─ 1 more prefix
      150   20.0%  └─ direct
    """
  with_files(() => {
    expect run_command("list flows --under 10.0.0.0/8 --top 1") == printed(tree)
  })
}

test "it names five children and shows three levels, unless it's told otherwise" with scenarios {
  with_files(() => {
    write_file("bushy", "::/1\n::/2\n::/3\n::/4\n1.0.0.1\n1.0.0.2\n1.0.0.3\n1.0.0.4\n1.0.0.5\n")
    plain = run_command("bushy flows")
    expect plain == run_command("bushy flows --top 5 --depth 3")
    expect plain
      != run_command("bushy flows {each("--top 4", "--top 6", "--depth 2", "--depth 4")}")
  })
}

test "the tree shows the name of a prefix that has its own" with scenarios {
  tree = """
    bytes   share  prefix
    1,230  100.0%  10.1.0.0/16 acme
      230   18.7%  ├─ 10.1.2.0/24
       30    2.4%  │  ├─ 10.1.2.128/25 birch
      200   16.3%  │  └─ direct
        0    0.0%  ├─ 10.1.0.0/24
    1,000   81.3%  └─ direct
    """
  with_files(() => {
    expect run_command("named day --under 10.1.0.0/16") == printed(tree)
  })
}

test "what a prefix that isn't listed leaves to no child is called other" with scenarios {
  tree = """
    bytes   share  prefix
    1,000  100.0%  10.0.0.0/12 (not listed)
      500   50.0%  ├─ 10.1.0.0/16 birch
      300   30.0%  ├─ 2 more prefixes
      200   20.0%  └─ other
    """
  list = "10.0.0.0/8 acme\n10.1.0.0/16 birch\n10.1.2.0/24\n10.2.0.0/16\n10.3.0.0/16\n"
  input = "10.1.2.3 100\n10.1.9.9 400\n10.2.0.1 250\n10.3.0.1 50\n10.4.0.1 200\n10.200.0.1 7000\n"
  with_files(() => {
    write_file("blocks", list)
    expect run_command("blocks --under 10.0.0.0/12 --top 1 --depth 1", input: input)
      == printed(tree)
  })
}

test "equal weights are ranked by address, with IPv4 first" with scenarios {
  tree = """
    bytes   share  prefix
    1,000  100.0%  total
      100   10.0%  ├─ 10.0.0.1/32
      100   10.0%  ├─ 192.0.2.0/24
      100   10.0%  ├─ 1 more prefix
      700   70.0%  └─ unmatched
      200   20.0%     ├─ 8.8.8.8
      200   20.0%     ├─ 9.9.9.9
      300   30.0%     └─ other addresses
    """
  matched = "2001:db8::1 100\n192.0.2.1 100\n10.0.0.1 100\n"
  unmatched = "::1 200\n9.9.9.9 100\n::ffff:9.9.9.9 100\n8.8.8.8 200\n10.0.0.2 100\n"
  with_files(() => {
    write_file("blocks", "2001:db8::/32\n192.0.2.0/24\n10.0.0.1\n")
    expect run_command("blocks --top 2", input: matched + unmatched) == printed(tree)
  })
}
