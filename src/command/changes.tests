// Changing the list with --withdraw and --add.

import server/scenarios { run_command, write_file }
import /src/main { printed, refused, with_files }
import ./exports { file_of }

test "it adds and withdraws prefixes" with scenarios {
  tree = """
    bytes   share  prefix
    1,000  100.0%  total
      400   40.0%  ├─ 10.1.0.0/16
      250   25.0%  ├─ 2001:db8::/32
      200   20.0%  ├─ 10.2.0.0/16
      150   15.0%  └─ unmatched
    """
  with_files(() => {
    expect run_command("list flows --add 2001:db8::/32 --withdraw 10.0.0.0/8 --depth 1")
      == printed(tree)
  })
}

test "a name comes with --add, and goes with --withdraw" with scenarios {
  tree = """
    bytes   share  prefix
    1,230  100.0%  10.1.0.0/16 (not listed)
      230   18.7%  ├─ 10.1.2.0/24 cedar
       30    2.4%  │  ├─ 10.1.2.128/25 birch
      200   16.3%  │  └─ direct
        0    0.0%  ├─ 10.1.0.0/24
    1,000   81.3%  └─ other
    """
  changes = "--add 10.1.2.0/24=cedar --add 10.1.2.128/25 --withdraw 10.1.0.0/16"
  with_files(() => {
    expect run_command("named day --under 10.1.0.0/16 {changes}") == printed(tree)
  })
}

test "a bill follows --add and --withdraw" with scenarios {
  bill = """
    customer,prefix,bytes
    Zed-2,10.9.0.0/16,0
    acme,2001:db8:a::/48,50000
    birch,10.1.0.0/24,0
    birch,10.1.2.128/25,30
    cedar,192.0.2.0/24,600
    (unassigned),10.0.0.0/8,1004
    (unassigned),10.1.2.0/24,200
    (unmatched),,0
    """
  changes = "--withdraw 10.1.0.0/16 --add 192.0.2.0/24=cedar --add 10.1.0.0/24=birch"
  with_files(() => {
    expect run_command("named day --bill blocks {changes}") == printed(bill)
  })
}

test "a withdrawn block's bytes pass to the next customer up, or are unmatched" with scenarios {
  bill = """
    customer,bytes
    Zed-2,0
    acme,1230
    (unassigned),4
    (unmatched),50600
    """
  changes = "--withdraw 10.1.2.128/25 --withdraw 2001:db8:a::/48"
  with_files(() => {
    expect run_command("named day --bill customers {changes}") == printed(bill)
  })
}

test "every prefix is withdrawn before any is added, and none can be withdrawn twice"
    with scenarios {
  between = each("", " --add 10.0.0.0/8")
  with_files(() => {
    expect run_command("list flows --withdraw 10.0.0.0/8 --add 10.0.0.0/8")
      == run_command("list flows")
    expect run_command("list flows --withdraw 10.0.0.0/8{between} --withdraw 10.0.0.0/8")
      == refused(1, "can't withdraw 10.0.0.0/8, which isn't listed")
  })
}

test "a block that's withdrawn and added again goes to its new customer" with scenarios {
  changes = each(
    "--withdraw 10.1.0.0/16 --add 10.1.0.0/16=cedar",
    "--add 10.1.0.0/16=cedar --withdraw 10.1.0.0/16",
  )
  with_files(() => {
    write_file("blocks", "10.0.0.0/8 acme\n10.1.0.0/16{each("", " birch")}\n")
    expect run_command("blocks --bill customers {changes}", input: "10.1.2.3,1500\n")
      == printed("customer,bytes\nacme,0\ncedar,1500\n(unassigned),0\n(unmatched),0")
  })
}

test "a block that's added again has just its new name, and so do those under it" with scenarios {
  bill = """
    customer,prefix,bytes
    acme,10.0.0.0/8,50000
    acme,10.3.0.0/16,4
    birch,10.2.0.0/16,30
    cedar,10.1.0.0/16,200
    cedar,10.1.2.0/24,1500
    (unmatched),,0
    """
  list = "10.0.0.0/8 acme\n10.1.0.0/16 birch\n10.1.2.0/24\n10.2.0.0/16\n10.3.0.0/16 dune\n"
  input = "10.1.2.3,1500\n10.1.9.9,200\n10.2.0.1,30\n10.3.0.1,4\n10.9.9.9,50000\n"
  changes = [
    "--add 10.1.0.0/16=cedar --withdraw 10.1.0.0/16",
    "--withdraw 10.2.0.0/16 --add 10.2.0.0/16=birch",
    "--withdraw 10.3.0.0/16 --add 10.3.0.0/16",
  ]
  with_files(() => {
    write_file("blocks", list)
    expect run_command("blocks --bill blocks {changes.join(" ")}", input: input) == printed(bill)
  })
}

test "a prefix that only an --add lists can't be withdrawn" with scenarios {
  with_files(() => {
    expect run_command(
      "customers day --bill customers --add 10.9.0.0/16=cedar --withdraw 10.9.0.0/16"
    ) == refused(1, "can't withdraw 10.9.0.0/16, which isn't listed")
  })
}

test "a second name in the list or among the --adds is refused, withdrawn or not" with scenarios {
  options = each("", " --withdraw 10.1.0.0/16")
  with_files(() => {
    write_file("clash", "10.1.0.0/16 acme\n10.1.0.0/16\n::ffff:10.1.0.0/112 Acme\n")
    expect run_command("clash day{options}")
      == refused(1, "clash:3: 10.1.0.0/16 is given to both acme and Acme")
    expect run_command("named day --add 10.1.0.0/16=Zed")
      == refused(1, "10.1.0.0/16 is given to both acme and Zed")
    expect run_command("list day --add 10.1.0.0/16=birch --add 10.1.0.0/16=acme{options}")
      == refused(1, "10.1.0.0/16 is given to both birch and acme")
  })
}

// Each has some of the day's bytes as its own, and there are few so that changes often meet.
table Place | written: Str      | respelled: Str {
  outer     | "10.0.0.0/8"      | "::ffff:10.0.0.0/104"
  middle    | "10.1.0.0/16"     | "::ffff:10.1.0.0/112"
  inner     | "10.1.2.0/24"     | "::ffff:10.1.2.0/120"
  apart     | "2001:db8:a::/48" | "2001:DB8:A:0::/48"
}

type Owner = acme | birch
data Row { place: Place, owner: Owner? }
type Rows = List<Row> where it.size <= 6
type Change = add(Row) | withdraw(Place) | move(Row)
type Changes = List<Change> where it.size <= 3

fn Row.text(self, gap: Str) -> Text {
  if @owner is some(owner) { "{@place.written}{gap}{owner.name}" } else { @place.written }
}

fn Change.options(self) -> Text {
  match self {
    :add(row) => " --add {row.text("=")}"
    :withdraw(place) => " --withdraw {place.respelled}"
    :move(row) => " --withdraw {row.place.respelled} --add {row.text("=")}"
  }
}

// Deletes the lines of each prefix that's withdrawn, and then writes a line for each that's added.
// Returns none if there was no line to delete.
fn edited_by_hand(take rows: List<Row>, changes: [Change]) -> List<Row>? {
  for change in changes {
    gone = match change {
      :add(_) => continue
      :withdraw(place) => place
      :move(row) => row.place
    }

    if not rows.any(row => row.place == gone) { return none }
    rows.retain(row => row.place != gone)
  }

  for change in changes {
    if change is :add(row) | :move(row) { rows.push(row) }
  }

  rows
}

fn has_clash(rows: [Row]) -> Bool {
  named = rows.filter(row => row.owner is not none)
  named.any(a => named.any(b => a.place == b.place and a.owner != b.owner))
}

test "withdrawing and adding give what a list that was edited by hand does" (
  rows: Rows,
  changes: Changes,
) with scenarios {
  options = changes.map(change => change.options()).join("")
  with_files(() => {
    write_file("blocks", file_of(rows.map(row => row.text(" "))))
    for report in ["", " --bill customers", " --bill blocks"] {
      run = run_command("blocks day{options}{report}")
      edited = edited_by_hand(rows, changes)
      if not has_clash(rows) and edited is some(left) and not has_clash(left) {
        write_file("edited", file_of(left.map(row => row.text(" "))))
        expect run.exit_code == 0 and run == run_command("edited day{report}")
      } else {
        reason = if edited is none and not has_clash(rows) { "can't withdraw" } else { "to both" }
        expect run.exit_code == 1 and run.stdout == "" and run.stderr.contains(reason)
      }
    }
  })
}
