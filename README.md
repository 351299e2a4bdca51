# flow-rollup

A library, with a small command, that adds up flow records by IPv4 and IPv6 prefix. Each record's
bytes go to the longest listed prefix that contains its address, as that prefix's *direct* bytes, or
else to the *unmatched* bucket. A prefix's *rollup* is its direct bytes plus its children's rollups.

## The command

    $ stet build -o tmp/flow-rollup
    $ tmp/flow-rollup examples/prefixes.txt examples/flows.txt --top 2
         bytes   share  prefix
    10,000,000  100.0%  total
     6,000,000   60.0%  ├─ 198.51.100.0/24
     4,000,000   40.0%  │  ├─ 198.51.100.0/26
     1,000,000   10.0%  │  │  ├─ 198.51.100.16/28
     3,000,000   30.0%  │  │  └─ direct
     1,200,000   12.0%  │  ├─ 198.51.100.64/26
       300,000    3.0%  │  ├─ 1 more prefix
       500,000    5.0%  │  └─ direct
     3,400,000   34.0%  ├─ 2001:db8::/32
     3,000,000   30.0%  │  ├─ 2001:db8:a::/48
       400,000    4.0%  │  └─ direct
       600,000    6.0%  └─ unmatched
       600,000    6.0%     └─ 203.0.113.9

The first file has a prefix on each line. The second, or standard input, has an address and a byte
count on each line, with spaces or a comma between them. In both, `#` starts a comment.

`--top` and `--depth` trim the tree, and `--under PREFIX` starts it at any prefix. `--add PREFIX` and
`--withdraw PREFIX` change the list for one run. It exits with 1 for a bad line or withdrawal, with 2
for a bad option or a file that can't be read, and with 3 if output was lost.

Memory grows with the prefixes and the distinct addresses. A million prefixes and 100 million records
from 10 million addresses took about 50 seconds and 840 MB.

## The library

A billing job charges for direct bytes, since nested prefixes' rollups overlap. As
src/billing/main.stet, this prints `10.0.0.0/8 40` and `10.1.0.0/16 1500`.

```stet
import /src/lines
import /src/rollups { Tally }

fn main() {
  blocks = ["10.0.0.0/8", "10.1.0.0/16"].filter_map(line => lines.parse_prefix(line))
  var tally = Tally.new()
  tally.add_prefixes(blocks)
  for line in ["10.1.2.3 1500", "10.9.9.9 40", "192.0.2.1 7"] {
    if lines.parse_record(line) is some(record) { tally.add_record(record) }
  }

  for block in blocks {
    if tally.direct(block) is some(bytes) { Console.print("{block} {bytes}") }
  }
}
```

| To | Call, from src/rollups.stet |
|-|-|
| Change the list, before or after the records | `add_prefixes(prefixes)`, `withdraw(prefix)` |
| Count a record | `add_record(record)` |
| Get a number of bytes | `total()`, `rollup(prefix)`, `direct(prefix)`, `unmatched()` |
| Look under a block, or with `none` at the top level | `children(parent)`, `heaviest_children(parent, limit)` |
| See what fell outside every prefix | `heaviest_unmatched(limit)` |
| See where an address's bytes go | `longest_match(address)` |

## What's proved

These hold of the library's answers, for every list of prefixes and of records. The claims are in
src/rollups.stet and src/laws.stet.

- A prefix's direct bytes are those of just the records whose longest match it is, and the unmatched
  bucket has just those with no match. So billing distinct prefixes for their direct bytes never
  charges for a byte twice, and billing them all charges for every matched byte.
- A listed prefix's rollup is its direct bytes plus its immediate children's rollups. No prefix
  exceeds one that it's inside.
- The top-level rollups plus the unmatched bucket equal the total of the records.
- Withdrawing a prefix moves its direct bytes to its nearest remaining ancestor, or to the unmatched
  bucket. It moves no other bytes, and changes no rollup.
- The same records and list give the same total, rollups, direct bytes and unmatched bytes, whatever
  their order and whatever was added or withdrawn on the way.
- The heaviest children come in order of weight, each once, and none that's left out is heavier.
- A record is refused just when the total would pass 2^63 - 1, and then nothing changes.

**Only tested:** reading and printing addresses, prefixes and lines, the order of ties, the list of
unmatched addresses, the printed tree and the command. The library is also compared with a slow model.

**Checked as it runs:** that the sums inside the library don't overflow. The proofs are about calls
that return.
