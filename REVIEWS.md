# Reviews

## 2027-01-07, at e7584d4

**No bug found.**

### What I tried
- 3,000 random lists and exports against a separate model built on Python's `ipaddress`, with both
  families, mapped spellings, ties, names, `--add`, `--withdraw`, `--under`, trimming and repeated
  headers. The tree and both bills matched each time.
- About 50 odd headers and first lines, odd addresses, lengths and counts, the edge of 2^63, repeated
  and misplaced options, and the command's output as its own input.
- Links, FIFOs, folders, closed input and output, a full disk, signals, a byte at a time, pauses of
  100 to 200 s in either pipe, and a file that's replaced or truncated while it's read.
- A million prefixes with two million records, patterned IPv6 addresses, 129 levels of nesting, 30,000
  options and a 300 MB line each took under 10 s. A 5 GB file took 27 s.
- A billing job that withdraws, lists again and asks about 200,000 prefixes through the library.

### Gaps for the owner to decide
The program is as designed in each, but a user could be hurt. Worst first. Unless it says otherwise,
the list is `10.0.0.0/8 acme`, the output is `--bill customers`, and the exit code is 0.

1. **Joining exports can hide one that was cut in the middle of a line.** README.md suggests
   `cat 2027-01-*.csv`, and only the end of the joined input is checked.
   - Day 1 stops at `10.0.0.1,15`, of `10.0.0.1,1500`, and is refused by itself. If day 2 begins with
     `# exported 2027-01-06`, as one of the ticket's cases does, the two make a good line with a
     comment, and acme is billed 15.
   - With no headers, day 1 stops at `1` and day 2 begins `10.0.0.2,700`. Those 700 bytes go to
     whoever has 110.0.0.2.
   - A cut is caught if the next day begins with column names such as `src_addr,bytes`.

   Should the command take several files of records, and check the end of each?
2. **An export that's cut between lines, missing or given twice isn't noticed.** `cat d1 d1 missing`
   bills d1 twice, and only `cat` complains. Should a job be able to say what total it expects?
3. **`--withdraw P --add P=birch` doesn't give P to birch.** Every `--add` comes first, so if P was
   listed without a name, it ends up withdrawn. For 10.1.0.0/16, acme is billed and birch has no row.
   If P had another name, it's refused as a clash. Should adding and withdrawing one prefix be refused?
4. **`#` starts a comment even inside a word.** `10.0.0.0/8 shop#1` and `10.1.0.0/16 shop#2` are billed
   together, to `shop`. Should a comment need a blank before it? That would also catch the first case
   of gap 1.
5. **With `--header`, a damaged first record is passed over, and so are its repeats.** That includes
   some with a good address: `10.0.0.1;1500`, `"10.0.0.1","1500"`, or a no-break space for the gap.
   `10.0.0.1;1500`, `10.0.0.2,7` and `10.0.0.1;1500` bill 7. The ticket does ask for the first line to
   be passed over, and a second, different line of that kind is refused.
6. **The header's names aren't read,** as the ticket says, so an export headed `src_addr,packets` is
   billed as bytes.
7. **`::ffff:0:0/96 reserved` in the list** bills `reserved` for all the IPv4 traffic that would have
   been unmatched. README.md warns of it. Should that one prefix be refused?
8. **`cat list | flow-rollup /dev/stdin`, with the records forgotten,** prints a bill of zeros, since
   the list has used up standard input.
9. **Exports that each begin with a byte order mark can't be joined** (NOTES.md, question 2). The
   second day's header is refused, with exit code 1. No bill is wrong, but the owner would be back to
   editing each file.
