# flow-rollup

flow-rollup tells a network operator how many bytes each customer and each IPv4 or IPv6 prefix
carried. It takes a list of prefixes and the flow records that routers export, and prints either a
bill or a tree of the traffic. It's a small command, and a library that a billing job can call.

## Make a bill

Build the command first. Run this, and every other example, from the top of the project.

    $ stet build -o tmp/flow-rollup

The command reads two files. The first lists the prefixes, and a prefix may have its customer's name
after it.

    $ cat examples/prefixes.txt
    198.51.100.0/24           # announced
    198.51.100.0/26    acme
    198.51.100.16/28          # acme's lab
    198.51.100.64/26   birch
    198.51.100.128/26  cedar
    2001:db8::/32             # announced
    2001:db8:a::/48    acme

The second has the records. Each is an address and a count of bytes.

    $ cat examples/flows.txt
    198.51.100.1    2500000
    198.51.100.17   1000000
    198.51.100.70   1200000
    198.51.100.1    500000
    198.51.100.130  300000
    198.51.100.254  500000
    2001:db8:a::1   3000000
    2001:db8:ff::1  400000
    203.0.113.9     600000

`--bill customers` prints each customer's bytes, as CSV.

    $ tmp/flow-rollup examples/prefixes.txt examples/flows.txt --bill customers
    customer,bytes
    acme,7000000
    birch,1200000
    cedar,300000
    (unassigned),900000
    (unmatched),600000

Each record's bytes go to the longest listed prefix that contains its address, and are that prefix's
*direct* bytes. If no listed prefix contains it, they're *unmatched*. A customer is billed for the
direct bytes of their prefixes. A prefix with no name, such as acme's lab, belongs to the customer of
its nearest listed ancestor that has one. If there's no such ancestor, it's *unassigned*.

`--bill blocks` shows the same bytes prefix by prefix.

    $ tmp/flow-rollup examples/prefixes.txt examples/flows.txt --bill blocks
    customer,prefix,bytes
    acme,198.51.100.0/26,3000000
    acme,198.51.100.16/28,1000000
    acme,2001:db8:a::/48,3000000
    birch,198.51.100.64/26,1200000
    cedar,198.51.100.128/26,300000
    (unassigned),198.51.100.0/24,500000
    (unassigned),2001:db8::/32,400000
    (unmatched),,600000

Each customer and each listed prefix gets a row, even at 0. Customers are in ASCII order, so `Zed`
comes before `acme`. A customer's prefixes go by address, with IPv4 first, and the shorter comes first
at the same address.

Read [Limits](#limits) before you send a bill, since some mistakes in the input aren't noticed.

### Bill several exports together

If you name no file of records, the command reads standard input, so you can join a month's exports.
Pass `--header` if they begin with a line of column names, as these two do.

    $ cat examples/2027-01-*.csv | tmp/flow-rollup examples/prefixes.txt --header --bill customers
    customer,bytes
    acme,3500
    birch,1200
    cedar,300
    (unassigned),500
    (unmatched),600

### Change the list for one run

`--withdraw PREFIX` takes a prefix off the list, and `--add PREFIX` or `--add PREFIX=NAME` puts one on
it. Every `--withdraw` applies first, to the list as its file has it, and then every `--add`, wherever
they stand. So this moves birch's block to cedar.

    $ tmp/flow-rollup examples/prefixes.txt examples/flows.txt --bill customers \
        --withdraw 198.51.100.64/26 --add 198.51.100.64/26=cedar
    customer,bytes
    acme,7000000
    cedar,1500000
    (unassigned),900000
    (unmatched),600000

## See where the traffic went

Without `--bill`, the command prints a tree. Each prefix is shown with its *rollup*, which is its
direct bytes plus its children's rollups.

    $ tmp/flow-rollup examples/prefixes.txt examples/flows.txt --top 2
         bytes   share  prefix
    10,000,000  100.0%  total
     6,000,000   60.0%  ├─ 198.51.100.0/24
     4,000,000   40.0%  │  ├─ 198.51.100.0/26 acme
     1,000,000   10.0%  │  │  ├─ 198.51.100.16/28
     3,000,000   30.0%  │  │  └─ direct
     1,200,000   12.0%  │  ├─ 198.51.100.64/26 birch
       300,000    3.0%  │  ├─ 1 more prefix
       500,000    5.0%  │  └─ direct
     3,400,000   34.0%  ├─ 2001:db8::/32
     3,000,000   30.0%  │  ├─ 2001:db8:a::/48 acme
       400,000    4.0%  │  └─ direct
       600,000    6.0%  └─ unmatched
       600,000    6.0%     └─ 203.0.113.9

`--top` says how many children to name under each line, and `--depth` says how many levels to show.
They're 5 and 3 unless you give them. `--under PREFIX` starts the tree at any prefix, listed or not.
A bill is never trimmed, so `--bill` can't go with any of these three.

## What the input may hold

In both files, spaces or a comma go between the two parts of a line. A name is an ASCII letter, and
then any ASCII letters, digits, `-`, `_` and `.`. Its case matters.

A bare address in the list is a prefix of that one address. A prefix with bits set past its length,
such as 10.1.0.0/8, is refused and not rounded.

A `#` starts a comment at the start of a line, or after a space or a tab. Anywhere else it's part of
its word, so `shop#1` is a bad name and `15#` is a bad count.

An IPv4-mapped address or prefix counts as IPv4, so ::ffff:10.0.0.1 is 10.0.0.1, and
::ffff:10.0.0.0/104 is 10.0.0.0/8. No IPv6 prefix outside ::ffff:0:0/96 gets IPv4 traffic, not
even ::/0.

One byte order mark at the start of any line is ignored, so files that each begin with one can
be joined.

Both inputs must end in LF or CR LF, whether they come from a file, a pipe or standard input, unless
they're empty or have only a byte order mark. Any other input is refused, whatever its last line holds,
and no option turns that off.

    $ printf '198.51.100.1 15' | tmp/flow-rollup examples/prefixes.txt
    flow-rollup: standard input:1: the last line has no line end, so the input may be cut short

### Column names

With `--header`, the first line of the records that isn't blank or a comment is taken for column names,
such as `"Src IPv4 Addr","In Bytes"`. It's passed over, and so is each later line that's exactly the
same, with its blanks and any comment. Only its line end and a byte order mark may differ. Other column
names on a later line are a bad line, and line numbers count the headers. The option doesn't apply to
the list of prefixes.

Three kinds of first line aren't taken for column names. They're counted or refused as they would be
without the option.

- A line that holds an address isn't. It holds one if, outside its comment, some whole run of ASCII
  letters, digits, `.` and `:` is an address, as in `10.0.0.1;1500`, `1500,10.0.0.1` or
  `"2001:db8::1","1500"`.
- A mistyped address and a count aren't. That means a word with a `.` or a `:` in it, and then only a
  number of any length, as in `10.1.2.300,1500`.
- A line with a CR in the middle isn't, since records could follow the CR.

### Exit codes

If there's trouble with its input, the command says so, and prints no tree or bill. It exits with 1
for a bad or unfinished line, a total that's too large, a prefix with two names or a bad withdrawal. It
exits with 2 for a bad option or a file that can't be read. If some of its output was lost, it exits
with 3, though a closed pipe, as after `| head`, ends it with the usual 141.

## The library

A billing job has to live in this project, since another project can't `stet add` the modules in src/.
This one is examples/billing.stet. To start your own, copy it to src/billing/main.stet.

```stet
import /src/bills
import /src/customers { PrefixList }
import /src/lines
import /src/prefixes { Prefix }
import /src/rollups { Tally }

fn main() {
  var list = PrefixList.new(), tally = Tally.new()
  for line in ["10.0.0.0/8 acme", "10.1.0.0/16 birch"] {
    if lines.parse_listing(line) is some(listing) { list.add(listing) }
  }

  tally.add_list(list)
  for line in ["10.1.2.3 1500", "10.9.9.9 40", "192.0.2.1 7"] {
    if lines.parse_record(line) is some(record) { tally.add_record(record) }
  }

  for row in bills.by_customer(tally).rows { Console.print("{row.customer} {row.bytes}") }
  for row in bills.by_block(tally).rows { Console.print("{row.prefix} {row.bytes}") }

  asked = ["10.1.2.0/24", "10.0.0.0/12", "::/0"].filter_map(text => Prefix.parse(text))
  for at, bytes in tally.rollups(asked) { Console.print("{asked[at]} {bytes}") }
}
```

It prints each customer's bytes, then each block's, and then the rollups of three prefixes that aren't
listed.

    $ stet run examples/billing.stet
    acme 40
    birch 1500
    10.0.0.0/8 40
    10.1.0.0/16 1500
    10.1.2.0/24 1500
    10.0.0.0/12 1540
    ::/0 0

| To | Call this method of a `Tally` |
|-|-|
| Change the list, before or after the records | `add_list(list)`, `add_prefixes(prefixes)`, `withdraw(prefix)` |
| Count a record | `add_record(record)` |
| Get a number of bytes | `total()`, `rollup(prefix)`, `direct(prefix)`, `unmatched()` |
| Get many rollups at once | `rollups(prefixes)` |
| Look under a block, or with `none` at the top level | `children(parent)`, `heaviest_children(parent, limit)` |
| See what fell outside every prefix | `heaviest_unmatched(limit)` |
| See where an address's bytes go | `longest_match(address)` |
| See what's listed | `prefixes()` |
| Ask whose a prefix is, listed or not, or for its own name | `customer_of(prefix)`, `name_of(prefix)` |

`list.add` and `add_list` fail with a `customers.Clash` if a prefix already has another name, and
`withdraw` fails with a `rollups.NotListed` if the prefix isn't listed.

`rollups(prefixes)` returns their bytes in the order that they were asked for. They may be nested,
repeated, listed or not, and of either family, and asking doesn't list them.

In src/lines.stet, `parse_listing` reads a line of the list, and `parse_record` reads a record.
`parse_prefix` reads a line that has no name, and refuses one that has. In src/bills.stet,
`by_customer(tally)` and `by_block(tally)` return the bills, and a bill's `csv()` is what the command
prints.

## Limits

### Mistakes that aren't noticed

Each of these can give a wrong bill with no warning.

- An export that's missing or given twice isn't noticed.
- A file that's cut exactly between lines isn't noticed. Nor is every cut in files that were joined,
  since the cut line runs into the next file's first line, and the two may read as a record or a
  comment. So check that each file ends in LF before you join them.
- A file that's appended to or overwritten during a run can give a wrong bill.
- No records at all give a bill of zeros, and exit code 0.
- A prefix that lost its length is one address, so its block's bytes go elsewhere. With
  `10.1.0.0 birch` in place of `10.1.0.0/16 birch`, birch isn't billed for 10.1.2.3.
- The prefix ::ffff:0:0/96, which lists of reserved IPv6 blocks often have, means 0.0.0.0/0. It takes
  all the IPv4 traffic that would have been unmatched.
- Column names aren't read, so a record is always an address and then a count of bytes. An export
  headed `src_addr,packets` is billed as bytes.
- With `--header`, any first line but the three kinds under [Column names](#column-names) is passed
  over, along with its repeats.
  - That line may be a record whose address is mistyped, and which is damaged in a second way, such as
    `10.1.2.300;1500`, `"10.1.2.300","1500"` or `10.1.2.300,15x0`.
  - Its address may run into more letters, digits, `.` or `:`, as in `10.0.0.1:80;1500` or
    `src:10.0.0.1 bytes:1500`.
  - Its address may be missing or a plain number, as in `,1500` or `167772161,1500`.
  - It may be no export at all, such as `Error: query timed out`. If there's nothing else, everyone is
    billed 0.
- The library's `parse_listing`, `parse_prefix` and `parse_record` accept a line without its end, so
  they can't tell that it was cut short. A billing job that splits a file into lines itself has to check
  that the file ends in LF.

### Other limits

- A record has one address, and whoever exports it chooses the source or the destination. To bill both
  directions, make a rollup for each.
- The records' total can be at most 2^63 - 1 bytes.
- Memory grows with the prefixes and the distinct addresses. A million prefixes and 100 million records
  from 10 million addresses took about 50 seconds and 840 MB. With 40,000 prefixes, 8,000 customers and
  a million records, either bill took about 0.5 seconds, and the tree took 0.6.
- Each call of `add_list` or `add_prefixes` visits every address that's been seen, so pass the whole
  list at once.
- So does each call of `rollup(prefix)`, unless the prefix is listed. That takes about 4 ms for a
  million addresses. To get many, pass them all to `rollups(prefixes)`, which visits each address once.
  With a million addresses, the 65,536 /24s of a /8 took about 0.1 seconds.

## What's proved

`stet prove` proves the rules below. They rest on two things that aren't proved here. One is how an
address is spelled in the input, which is the standard library's definition. The other is how an
address or a prefix is printed.

**The library's answers** are proved in src/rollups.stet and its parts, for every list of prefixes
and of records.

- A prefix's direct bytes are those of just the records whose longest match it is, and the unmatched
  bucket has just those with no match. So billing distinct prefixes for their direct bytes never
  charges for a byte twice, and billing them all charges for every matched byte.
- Any prefix's rollup, asked for alone or among many, is the bytes of just the records inside it.
- A listed prefix's rollup is its direct bytes plus its immediate children's rollups. No prefix
  exceeds one that it's inside.
- The top-level rollups plus the unmatched bucket equal the total of the records.
- Withdrawing a prefix moves its direct bytes to its nearest remaining ancestor, or to the unmatched
  bucket. It moves no other bytes, and changes no rollup.
- The heaviest children come in order of weight and then of address, each once, and none that's left
  out ranks higher.
- The heaviest unmatched addresses are ranked in the same way. Each has been seen, has no match,
  appears once and has the total of its own records. If there are fewer than were asked for, they add
  up to the unmatched bucket.
- The same records and list give the same answer to every question in the table above, down to the
  order of ties, whatever their order and whatever was added or withdrawn on the way.
- A record is refused just when the total would pass 2^63 - 1, and then nothing changes. No other sum
  can overflow, and every call ends without a panic, unless memory or the stack runs out.

**Names and bills** are proved in src/customers.stet, src/listed.stet, src/charges.stet and
src/bills.stet.

- A prefix keeps its name until it's withdrawn, and then loses it. A well-formed name is refused
  just when the prefix has another, and then nothing changes.
- A prefix belongs to the customer of the longest named prefix that covers it, if there is one.
- The bill by block has one row for each listed prefix, with its customer and its direct bytes. The
  bill by customer has one for each name that a prefix has. Both are in the order given above.
- Every byte is on exactly one row of a bill. A customer is charged for just the records whose longest
  named prefix is theirs, and both bills agree on that.
- Adding or withdrawing a prefix that has no name changes no customer's bytes.
- The same records, list and names give the same bills, whatever their order. No sum in a bill can
  overflow.
- A bill's CSV is its header and then each of its rows, once and in order, with the row's own values.

**Reading the input** is proved in src/prefixes.stet, src/lines.stet, src/headers.stet,
src/splitting.stet, src/inputs.stet, src/changes.stet and src/main.stet.

- A prefix's text is accepted just when it's well formed and has no bits set past its length. The
  prefix then contains just the addresses of its family that begin with the bits that were written.
  An IPv4-mapped address or prefix counts as IPv4.
- Apart from a header, a line is skipped only if it's blank or a comment. Any other is accepted just
  when all of it, up to a comment, is one prefix and at most one name, or one address and one byte
  count, and it's read as what it says.
- A line that holds an address outside its comment is counted or refused, and never passed over. Once
  there's a header, it never changes, and just it and its repeats are passed over.
- A comment never cuts a word short.
- Lines that arrive as one, as when they end in a bare CR, are refused if reading them as one could
  drop a prefix or a record, or make one from parts of two.
- The command lists or counts each good line that it's handed, once. It prints no tree or bill after
  a refused line, name, total or withdrawal, or a failed read.
- It prints neither unless the list and the records each end in LF, are empty or have only a byte
  order mark. That supposes that a file isn't changed while it's being read. Files that were joined
  count as one, so only the end of the last is checked.
- If the withdrawals and additions are accepted, the list then has just the prefixes and names that
  weren't withdrawn, and those that were added. Only a prefix that was listed to begin with can be
  withdrawn, and only once.
- Withdrawing prefixes from the list, as the command does, leaves every byte where the library's
  `withdraw` would have moved it.

**The tree** is proved in src/outline.stet.

- The first line has the total, or the rollup of the prefix that was asked for, and the lines under
  any line add up to it.
- Trimming keeps the heaviest children and unmatched addresses, each with its own bytes. A listed
  prefix's label has its own name, if it was given one.
- Each line of the tree becomes one row of the table, in order, with its own bytes and label.

## What's only tested

`stet test --scripts` runs the tests, which also compare the library with a slow model. These are
tested, and aren't proved.

- The command splits a file into the right lines, ignores a byte order mark and hands each line on.
- The tree or the bill is made from just what was read, and the right one is printed for good input.
- The options do what this page says, including `--add`, `--withdraw`, `--bill` and `--header`.
- After `--withdraw` and `--add`, the bills are those of a list that was edited by hand.
- The header can only be the first line that isn't blank or a comment, and its line end is ignored.
  A mistyped address and a count aren't taken for one.
- Addresses and prefixes are printed correctly, in the tree and in the bills.
- Each child or address is shown under the right line of the tree. The other labels, such as "direct"
  and "unmatched", are right, and so are the rows' indentation, shares and columns.
- The messages and exit codes are right, and so is the choice of which trouble to report first.
- Many rollups at once take only seconds.
- The examples on this page, including the billing job, print what's shown.

Two more things are checked as the program runs. The command's count of lines mustn't overflow, and
recursion must stay within the stack. A test runs the deepest nesting that there can be.
