# Reviews

## 2027-01-07, at e7584d4

**No bug found.**

### What I tried
- 3,000 random lists and exports against a separate model built on Python's `ipaddress`, with both
  families, mapped spellings, ties, names, `--add`, `--withdraw`, `--under`, trimming and repeated
  headers. The tree and both bills matched each time.
- About 50 odd headers and first lines, odd addresses, lengths and counts, the edge of 2^63, repeated
  and misplaced options, and the command's output as its own input.
- Links, FIFOs, folders, closed input and output, a full disk, signals, a byte at a time, pauses of
  100 to 200 s in either pipe, and a file that's replaced or truncated while it's read.
- A million prefixes with two million records, patterned IPv6 addresses, 129 levels of nesting, 30,000
  options and a 300 MB line each took under 10 s. A 5 GB file took 27 s.
- A billing job that withdraws, lists again and asks about 200,000 prefixes through the library.

### Gaps for the owner to decide
The program is as designed in each, but a user could be hurt. Worst first. Unless it says otherwise,
the list is `10.0.0.0/8 acme`, the output is `--bill customers`, and the exit code is 0.

1. **Joining exports can hide one that was cut in the middle of a line.** README.md suggests
   `cat 2027-01-*.csv`, and only the end of the joined input is checked.
   - Day 1 stops at `10.0.0.1,15`, of `10.0.0.1,1500`, and is refused by itself. If day 2 begins with
     `# exported 2027-01-06`, as one of the ticket's cases does, the two make a good line with a
     comment, and acme is billed 15.
   - With no headers, day 1 stops at `1` and day 2 begins `10.0.0.2,700`. Those 700 bytes go to
     whoever has 110.0.0.2.
   - A cut is caught if the next day begins with column names such as `src_addr,bytes`.

   Should the command take several files of records, and check the end of each?
2. **An export that's cut between lines, missing or given twice isn't noticed.** `cat d1 d1 missing`
   bills d1 twice, and only `cat` complains. Should a job be able to say what total it expects?
3. **`--withdraw P --add P=birch` doesn't give P to birch.** Every `--add` comes first, so if P was
   listed without a name, it ends up withdrawn. For 10.1.0.0/16, acme is billed and birch has no row.
   If P had another name, it's refused as a clash. Should adding and withdrawing one prefix be refused?
4. **`#` starts a comment even inside a word.** `10.0.0.0/8 shop#1` and `10.1.0.0/16 shop#2` are billed
   together, to `shop`. Should a comment need a blank before it? That would also catch the first case
   of gap 1.
5. **With `--header`, a damaged first record is passed over, and so are its repeats.** That includes
   some with a good address: `10.0.0.1;1500`, `"10.0.0.1","1500"`, or a no-break space for the gap.
   `10.0.0.1;1500`, `10.0.0.2,7` and `10.0.0.1;1500` bill 7. The ticket does ask for the first line to
   be passed over, and a second, different line of that kind is refused.
6. **The header's names aren't read,** as the ticket says, so an export headed `src_addr,packets` is
   billed as bytes.
7. **`::ffff:0:0/96 reserved` in the list** bills `reserved` for all the IPv4 traffic that would have
   been unmatched. README.md warns of it. Should that one prefix be refused?
8. **`cat list | flow-rollup /dev/stdin`, with the records forgotten,** prints a bill of zeros, since
   the list has used up standard input.
9. **Exports that each begin with a byte order mark can't be joined** (NOTES.md, question 2). The
   second day's header is refused, with exit code 1. No bill is wrong, but the owner would be back to
   editing each file.

## 2027-01-07, second review, at bfd2885

**One bug, of speed, in the library.** I found no wrong answer.

### Bug: rollups at prefixes that aren't listed take minutes
An analyst wants to see how a busy block's traffic is spread over its /24s, which aren't listed.

- **Input.** Through the library, list 10.0.0.0/8, and add a record of 100 bytes for every 16th address
  in it, which makes 1,048,576. Then call `tally.rollup(p)` for each of its 65,536 /24s.
- **Right answer.** 1,600 for each, within seconds. SPEC.md has the analyst ask for "a rollup at any
  prefix", and NOTES.md says that it needn't be listed. Loading the records takes 0.1 s, and listing
  the same /24s and then asking for them all takes 0.2 s.
- **What it did.** The rollups added up to the right total, but took **344 s**. With README.md's 10
  million addresses (10.0.0.0 and up), just the first 4,096 /24s took **241 s**, against 0.1 s.

A comment on `Tally.rollup` warns of the cost, but README.md and NOTES.md don't. The command isn't
affected, since `--under` asks only once.

### What else I tried
- 69,515 prefixes, with every length, every pattern of zero groups and the neighbours of
  ::ffff:0:0/96, and records on and just past their edges. The bill by block matched Python's
  `ipaddress` in spelling, order and bytes. In the untrimmed tree of 102,526 lines, each share and each
  "direct" line was right, and each prefix was inside the one that it's drawn under.
- Standard input as a partly read file, a non-blocking pipe, a terminal that ends or hangs up, and a
  socket that's reset. Non-blocking output, a limit on its size, and a file that's appended to or
  overwritten while it's read.
- File names that aren't UTF-8, look like options, pass through a link and `..`, or are 3,000 bytes
  long. Options with missing or extra words, and about 20 more headers and joins.
- 100 million records with a million prefixes: 69 s and 1.0 GB from 10 million addresses, and 230 s
  and 5.3 GB when every address differs. Ranking 5 million unmatched addresses took 6 s.

### More gaps for the owner to decide
The nine above are still open. Worst first. Unless it says otherwise, the list is `10.0.0.0/8 acme` and
`10.1.0.0/16 birch`, the output is `--bill customers`, and the exit code is 0.

10. **A file that changes while it's read can give a wrong bill.** README.md supposes that it doesn't.
    With 20 million lines of `10.0.0.1,10`, by name or on standard input:
    - `10.1.0.1,700`, appended during the run, was left out. So an export that's still being written
      is billed as far as it had got at the start, if that was the end of a line.
    - Overwriting it in place with as many lines of `10.1.0.1,10` billed acme about 73 million and
      birch about 127 million, which fits neither version.

    Should a file be refused if its size or time has changed by the end?
11. **With `--header`, an export of one line that isn't CSV gives a bill of zeros.** That's so for
    `Error: query timed out`, and for a day's records as one line of JSON. It's gap 5 at its worst, as
    the ticket wants a total of 0 for a header alone. Should a bill made from no records give a warning?
12. **A prefix that lost its length is one address.** With `10.1.0.0 birch` for `10.1.0.0/16 birch`,
    the record `10.1.2.3,1500` is billed to acme, and birch gets 0. NOTES.md gives the rule. Should a
    line with a name have to spell out /32 or /128?
13. **Column names don't always reveal a cut in joined exports,** which adds to gap 1. If day 1 stops
    inside a comment, as at `# second rou`, day 2's header becomes part of that comment, and the bill
    lacks the rest of day 1. With no headers, day 2's first record is lost too.
14. **Listing prefixes one at a time after the records is slow,** as README.md warns. With a million
    addresses, 8,000 calls of `add_prefixes` took 59 s, and one call with 65,536 prefixes took 0.2 s.
