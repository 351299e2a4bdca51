# Notes

## Open questions
None.

## Rules that must always hold
1. No byte is lost, billed twice or billed to the wrong block. A record's bytes go to the longest
   listed prefix that contains its address, or to the unmatched bucket if there's none.
2. The sums add up. A prefix's rollup is its direct bytes plus its immediate children's rollups, so no
   child ever exceeds its parent. The top-level rollups plus the unmatched bucket equal the total of
   the input. However the tree is trimmed, the lines under a line add up to it.
3. Withdrawing a prefix moves its direct bytes to its nearest remaining ancestor, or to the
   unmatched bucket, and changes no other rollup.
4. The same records and the same list give the same answers, whatever order they came in, and
   whatever was added or withdrawn on the way. So `--withdraw` and `--add` give the same tree and bills
   as a list that was edited by hand, unless the run is refused for a clash or a bad withdrawal.
5. Every byte is on exactly one row of a bill. A customer is charged for just the records whose
   longest named prefix is theirs, and both bills agree on that. So adding or withdrawing a prefix that
   has no name changes no customer's bytes.
6. A prefix has at most one name. A second one is refused, and never replaces the first.
7. Input is read whole or refused, and is never skipped or counted in part. That goes for a name, a
   prefix, an address and a count, and for input that stops anywhere in a line, however long it is.
8. With `--header`, an export gives the same tree and bills as it does without the option once its
   lines of column names have been taken out. No line that holds an address is passed over, unless
   it's only a comment that holds it.

## Other rules

### The list
- A prefix that's listed twice counts once, and has a name if either line gives one.
- Two names clash only on the same prefix, however it's spelled. They clash in the file even if the
  prefix is withdrawn, and also among the `--add`s. The message gives the prefix as the tree would
  print it, and the earlier name first.
- Withdrawing a prefix twice is an error, even with an `--add` between.
- `--add PREFIX=` has a malformed name, though a comma with nothing after it gives no name in the
  list.

### Lines
- A record that appears twice counts twice, since two flows can look alike.
- Only blanks, tabs and one comma may come between an address and its count, or a prefix and its name.
- A comment with a CR or an LF and more text after it makes its line bad, since the lines after it
  would otherwise be skipped. That happens if a line in a file ends in a bare CR, or if a caller of
  the library doesn't split its lines.
- Only the command ignores a byte order mark. The library refuses a line that begins with one.

### Column names
- With `--header`, a first line that's a good record means that there's no header, so column names on
  any later line are bad.
- A mistyped address and a count aren't column names even if the count runs into a `#`, as in
  `10.1.2.300,15# exported`.

### The tree and its rankings
- A prefix that isn't listed has children too, but no direct bytes. In the tree, what its children
  leave is called "other".
- Equal weights are ranked by address, with IPv4 first.
- The tree leaves out a "direct" or "other" line that would be 0, and a "direct" line that would only
  repeat a prefix with no children. Shares are of its first line.

### Which trouble is reported
- The command reports only the first trouble, and names its line if it has one. Trouble in the list
  comes first, then a clash of an `--add`, and then trouble in the records. In either file, a bad line
  comes before a later one that has no end.
- A bad withdrawal is reported after any trouble in the records, but before a clash of an `--add`,
  since nothing is added after one.
