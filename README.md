# flow-rollup

A library, with a small command, that adds up flow records by IPv4 and IPv6 prefix. Each record's
bytes go to the longest listed prefix that contains its address, as that prefix's *direct* bytes, or
else to the *unmatched* bucket. A prefix's *rollup* is its direct bytes plus its children's rollups.
It prints those as a tree, or bills each customer for the direct bytes of their prefixes.

A record has one address, and whoever exports it chooses the source or the destination. To bill both
directions, make a rollup for each.

An IPv4-mapped address or prefix is IPv4: ::ffff:10.0.0.1 is 10.0.0.1, and ::ffff:10.0.0.0/104 is
10.0.0.0/8. **So ::ffff:0:0/96, which lists of reserved IPv6 blocks often have, means 0.0.0.0/0,** and
takes all the IPv4 traffic that would have been unmatched. No IPv6 prefix outside it, not even ::/0,
gets IPv4 traffic.

## The command

    $ stet build -o tmp/flow-rollup
    $ tmp/flow-rollup examples/prefixes.txt examples/flows.txt --top 2
         bytes   share  prefix
    10,000,000  100.0%  total
     6,000,000   60.0%  ├─ 198.51.100.0/24
     4,000,000   40.0%  │  ├─ 198.51.100.0/26 acme
     1,000,000   10.0%  │  │  ├─ 198.51.100.16/28
     3,000,000   30.0%  │  │  └─ direct
     1,200,000   12.0%  │  ├─ 198.51.100.64/26 birch
       300,000    3.0%  │  ├─ 1 more prefix
       500,000    5.0%  │  └─ direct
     3,400,000   34.0%  ├─ 2001:db8::/32
     3,000,000   30.0%  │  ├─ 2001:db8:a::/48 acme
       400,000    4.0%  │  └─ direct
       600,000    6.0%  └─ unmatched
       600,000    6.0%     └─ 203.0.113.9

The first file has a prefix on each line, and may have a customer's name after it. The second, or
standard input, has an address and a byte count on each line. In both, spaces or a comma go between
the two. `#` starts a comment at the start of a line, or after a space or a tab. Anywhere else it's
part of its word, so `shop#1` is a bad name and `15#` is a bad count.

One byte order mark at the start of any line is ignored, so files that each begin with one can be joined.

Both must end in LF or CR LF, whether they come from a file, a pipe or standard input, unless they're
empty or have only a byte order mark. Any other input is refused, whatever its last line holds, and no
option turns that off:

    flow-rollup: flows.txt:2: the last line has no line end, so the input may be cut short

**A file that's cut exactly between lines isn't noticed. Nor is every cut in files that were joined,**
since the cut line runs into the next file's first line, and the two may read as a record. So check
that each file ends in LF before you join them.

`--top` and `--depth` trim the tree, and `--under PREFIX` starts it at any prefix, listed or not.
`--add PREFIX`, `--add PREFIX=NAME` and `--withdraw PREFIX` change the list for one run. Every
`--withdraw` applies first, to the list as its file has it, and then every `--add`, wherever they stand.
So `--withdraw 10.1.0.0/16 --add 10.1.0.0/16=cedar` moves that block to cedar.

It exits with 1 for a bad or unfinished line, a prefix with two names or a bad withdrawal, with 2 for a
bad option or a file that can't be read, and with 3 if output was lost. A closed pipe, as after
`| head`, ends it with the usual 141.

Memory grows with the prefixes and the distinct addresses. A million prefixes and 100 million records
from 10 million addresses took about 50 seconds and 840 MB.

## Column names

If the records begin with a line of column names, such as `"Src IPv4 Addr","In Bytes"`, pass
`--header`. The first line that isn't blank or a comment is then passed over, and so is each later line
that's exactly the same, whether it ends in LF or CR LF. So a month's exports can be joined:

    $ cat 2027-01-*.csv | tmp/flow-rollup examples/prefixes.txt --header --bill customers

Other column names on a later line are a bad line, and line numbers count the headers. A byte order
mark at the start of a line isn't part of the header. The names aren't used, so a record is still
an address and then a byte count. The option doesn't apply to the list of prefixes.

**A line that holds an address is never column names.** It's counted or refused as it would be without
the option. It holds one if, outside its comment, some whole run of ASCII letters, digits, `.` and `:`
is an address, as in `10.0.0.1;1500`, `1500,10.0.0.1` or `"2001:db8::1","1500"`. A mistyped address and
a count are refused too: that's a word with a `.` or a `:` in it and then only a number of any length,
as in `10.1.2.300,1500`.

**Any other first line is still taken for column names,** unless it has a CR in the middle, and is passed
over along with its repeats. That includes:

- A record whose address is mistyped, and which is damaged in a second way, such as `10.1.2.300;1500`,
  `"10.1.2.300","1500"` or `10.1.2.300,15x0`.
- One whose address runs into more letters, digits, `.` or `:`, such as `10.0.0.1:80;1500` or
  `src:10.0.0.1 bytes:1500`.
- One whose address is missing or is a plain number, such as `,1500` or `167772161,1500`.
- Text that's no export, such as `Error: query timed out`. If there's nothing else, everyone is billed 0.

## Bills

`--bill` prints CSV in place of the tree. A bill is never trimmed, so it can't go with `--under`,
`--top` or `--depth`.

    $ tmp/flow-rollup examples/prefixes.txt examples/flows.txt --bill customers
    customer,bytes
    acme,7000000
    birch,1200000
    cedar,300000
    (unassigned),900000
    (unmatched),600000

    $ tmp/flow-rollup examples/prefixes.txt examples/flows.txt --bill blocks
    customer,prefix,bytes
    acme,198.51.100.0/26,3000000
    acme,198.51.100.16/28,1000000
    acme,2001:db8:a::/48,3000000
    birch,198.51.100.64/26,1200000
    cedar,198.51.100.128/26,300000
    (unassigned),198.51.100.0/24,500000
    (unassigned),2001:db8::/32,400000
    (unmatched),,600000

A name is an ASCII letter, then any ASCII letters, digits, `-`, `_` and `.`. Case matters. A prefix
with no name belongs to the customer of its nearest listed ancestor that has one, or else is
*unassigned*.

Each customer and each listed prefix gets a row, even at 0. Customers are in ASCII order, so `Zed`
comes before `acme`. A customer's prefixes go by address, IPv4 first, and the shorter first at the
same address.

With 40,000 prefixes, 8,000 customers and a million records, either bill took about 0.5 seconds, and
the tree 0.6.

## The library

A billing job lives in this project, since another project can't `stet add` the modules in src/. As
src/billing/main.stet, this prints `acme 40` and `birch 1500`, then each one's block, and then the
rollups of three prefixes that aren't listed.

```stet
import /src/bills
import /src/customers { PrefixList }
import /src/lines
import /src/prefixes { Prefix }
import /src/rollups { Tally }

fn main() {
  var list = PrefixList.new(), tally = Tally.new()
  for line in ["10.0.0.0/8 acme", "10.1.0.0/16 birch"] {
    if lines.parse_listing(line) is some(listing) { list.add(listing) }
  }

  tally.add_list(list)
  for line in ["10.1.2.3 1500", "10.9.9.9 40", "192.0.2.1 7"] {
    if lines.parse_record(line) is some(record) { tally.add_record(record) }
  }

  for row in bills.by_customer(tally).rows { Console.print("{row.customer} {row.bytes}") }
  for row in bills.by_block(tally).rows { Console.print("{row.prefix} {row.bytes}") }

  asked = ["10.1.2.0/24", "10.0.0.0/12", "::/0"].filter_map(text => Prefix.parse(text))
  for at, bytes in tally.rollups(asked) { Console.print("{asked[at]} {bytes}") }
}
```

`list.add` and `add_list` fail with a `Clash` if a prefix already has another name. Each `add_list` or
`add_prefixes` visits every address that's been seen, so pass the whole list at once. `parse_prefix`
reads a line that has no name, and refuses one that has.

**`rollup(prefix)` visits every address that's been seen, unless the prefix is listed.** That's about
4 ms for a million addresses, on each call. To get many, pass them all to `rollups(prefixes)`, which
visits each address once and returns their bytes in the same order. They may be nested, repeated, listed
or not, and of either family, and asking doesn't list them. With a million addresses, the 65,536 /24s of
a /8 took about 0.1 seconds.

`parse_listing`, `parse_prefix` and `parse_record` accept a line without its end, so they can't tell
that it was cut short. **A billing job that splits a file into lines itself has to check that the file
ends in LF.**

| To | Call, from src/rollups.stet |
|-|-|
| Change the list, before or after the records | `add_list(list)`, `add_prefixes(prefixes)`, `withdraw(prefix)` |
| Count a record | `add_record(record)` |
| Get a number of bytes | `total()`, `rollup(prefix)`, `direct(prefix)`, `unmatched()` |
| Get many rollups at once | `rollups(prefixes)` |
| Look under a block, or with `none` at the top level | `children(parent)`, `heaviest_children(parent, limit)` |
| See what fell outside every prefix | `heaviest_unmatched(limit)` |
| See where an address's bytes go | `longest_match(address)` |
| See what's listed | `prefixes()` |
| Ask whose a prefix is, or for its own name | `customer_of(prefix)`, `name_of(prefix)` |

In src/bills.stet, `by_customer(tally)` and `by_block(tally)` return the bills, and a bill's `csv()`
is what the command prints.

## What's proved

Two things that these rules rest on aren't proved here. How an address is spelled in the input is the
standard library's definition. How an address or a prefix is printed, in the tree or in a bill, is only
tested.

**The library's answers,** for every list of prefixes and of records (src/rollups.stet and
src/laws.stet):

- A prefix's direct bytes are those of just the records whose longest match it is, and the unmatched
  bucket has just those with no match. So billing distinct prefixes for their direct bytes never
  charges for a byte twice, and billing them all charges for every matched byte.
- Any prefix's rollup, asked for alone or among many, is the bytes of just the records inside it.
- A listed prefix's rollup is its direct bytes plus its immediate children's rollups. No prefix
  exceeds one that it's inside.
- The top-level rollups plus the unmatched bucket equal the total of the records.
- Withdrawing a prefix moves its direct bytes to its nearest remaining ancestor, or to the unmatched
  bucket. It moves no other bytes, and changes no rollup.
- The heaviest children come in order of weight and then of address, each once, and none that's left
  out ranks higher.
- The heaviest unmatched addresses are ranked in the same way. Each has been seen, has no match,
  appears once and has the total of its own records. If there are fewer than were asked for, they add
  up to the unmatched bucket.
- The same records and list give the same answer to every question in the table above, down to the
  order of ties, whatever their order and whatever was added or withdrawn on the way.
- A record is refused just when the total would pass 2^63 - 1, and then nothing changes. No other sum
  can overflow, and every call ends without a panic, unless memory or the stack runs out.

**Names and bills** (src/customers.stet, src/rollups.stet and src/bills.stet):

- A prefix keeps its name until it's withdrawn, and then loses it. A well-formed name is refused
  just when the prefix has another, and then nothing changes.
- A prefix belongs to the customer of the longest named prefix that covers it, if there is one.
- The bill by block has one row for each listed prefix, with its customer and its direct bytes. The
  bill by customer has one for each name that a prefix has. Both are in the order given above.
- Every byte is on exactly one row of a bill. A customer is charged for just the records whose longest
  named prefix is theirs, and both bills agree on that.
- Adding or withdrawing a prefix that has no name changes no customer's bytes.
- The same records, list and names give the same bills, whatever their order. No sum in a bill can
  overflow.
- A bill's CSV is its header and then each of its rows, once and in order, with the row's own values.

**Reading the input** (src/prefixes.stet, src/lines.stet, src/headers.stet and src/main.stet):

- A prefix's text is accepted just when it's well formed and has no bits set past its length. The
  prefix then contains just the addresses of its family that begin with the bits that were written.
  An IPv4-mapped address or prefix counts as IPv4.
- Apart from a header, a line is skipped only if it's blank or a comment. Any other is accepted just
  when all of it, up to a comment, is one prefix and at most one name, or one address and one byte
  count, and it's read as what it says.
- A line that holds an address outside its comment is counted or refused, and never passed over. Once
  there's a header, it never changes, and just it and its repeats are passed over. That it can only be
  the first line that isn't blank or a comment is only tested.
- A comment never cuts a word short.
- Lines that arrive as one, as when they end in a bare CR, are refused if reading them as one could
  drop a prefix or a record, or make one from parts of two.
- The command lists or counts each good line that it's handed, once. It prints no tree or bill after
  a refused line, name, total or withdrawal, or a failed read.
- If the withdrawals and additions are accepted, the list then has just the prefixes and names that
  weren't withdrawn, and those that were added. Only a prefix that was listed to begin with can be
  withdrawn. That the bills are those of a list that was edited by hand is only tested.
- It prints neither unless the list and the records each end in LF, are empty or have only a byte
  order mark. That supposes that a file isn't changed while it's being read. Files that were joined
  count as one, so only the end of the last is checked.

Splitting a file into lines, handing each one on, and making the tree or the bill from just what was
read are only tested. So are telling column names from a mistyped address and a count, and ignoring a
header's line end or a line's byte order mark.

**The tree** (src/outline.stet):

- The first line has the total, or the rollup of the prefix that was asked for, and the lines under
  any line add up to it.
- Trimming keeps the heaviest children and unmatched addresses, each with its own bytes. A listed
  prefix's label has its own name, if it was given one.
- Each line of the tree becomes one row of the table, in order, with its own bytes and label.

That each child or address is shown under the right line is only tested. So are the other labels, such
as "direct" and "unmatched", and the rows' indentation, shares and columns.

**Also only tested:** the command's options, including `--add`, `--withdraw`, `--bill` and `--header`,
its messages and exit codes, which trouble it reports first, that it does print the right tree or bill
for good input, the billing job above, and that many rollups take seconds. The library is also
compared with a slow model.

**Checked as it runs:** that the command's count of lines doesn't overflow, and that recursion stays
within the stack. A test runs the deepest nesting that there can be.
