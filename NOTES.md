# Notes

## Open questions
None.

## Rules that must always hold
1. No byte is billed twice or to the wrong block. A record's bytes go to the longest listed prefix
   that contains its address, or to the unmatched bucket if there's none.
2. A prefix's rollup is its direct bytes plus its immediate children's rollups, so no child ever
   exceeds its parent.
3. No byte is lost. The top-level rollups plus the unmatched bucket equal the total of the input.
4. Withdrawing a prefix moves its direct bytes to its nearest remaining ancestor, or to the
   unmatched bucket, and changes no other rollup.
5. The same records and the same list give the same answers, whatever order they came in, and
   whatever was added or withdrawn on the way.
6. Trimming the tree hides no bytes. The lines under a line add up to it.
7. Input that can't be counted is refused, and is never skipped or counted in part.
8. Input that stops in the middle of a line is never counted, however long it is and wherever in the
   line it stops.

## Other rules
- A prefix with bits set past its length, such as 10.1.0.0/8, is refused and not rounded. A bare
  address is a prefix of that one address.
- A prefix that's listed twice counts once. A record that appears twice counts twice, since two flows
  can look alike.
- Withdrawing a prefix that isn't listed is an error. The command applies every `--add` before any
  `--withdraw`.
- A rollup may be asked for at a prefix that isn't listed. It has children too, but no direct bytes.
  In the tree, what its children leave is called "other".
- Equal weights are ranked by address, with IPv4 first.
- The tree leaves out a "direct" or "other" line that would be 0, and a "direct" line that would only
  repeat a prefix with no children. Shares are of its first line.
- A comment with a CR or an LF and more text after it makes its line bad, since the lines after it
  would otherwise be skipped. That happens if a line in a file ends in a bare CR, or if a caller of
  the library doesn't split its lines.
- Only blanks, tabs and one comma may come between an address and its count.
- The command stops at the first bad line, such as a CSV header, names it, and prints no tree. It
  reads the list before the records, and reports a bad line before a later one that has no end.
