# Notes

## Open questions
None.

## Rules that must always hold
1. No byte is billed twice or to the wrong block. A record's bytes go to the longest listed prefix
   that contains its address, or to the unmatched bucket if there's none.
2. A prefix's rollup is its direct bytes plus its immediate children's rollups, so no child ever
   exceeds its parent.
3. No byte is lost. The top-level rollups plus the unmatched bucket equal the total of the input.
4. Withdrawing a prefix moves its direct bytes to its nearest remaining ancestor, or to the
   unmatched bucket, and changes no other rollup.
5. The same records and the same list give the same answers, whatever order they came in, and
   whatever was added or withdrawn on the way.
6. Trimming the tree hides no bytes. The lines under a line add up to it.
7. Input that can't be counted is refused, and is never skipped or counted in part.
8. Input that stops in the middle of a line is never counted, however long it is and wherever in the
   line it stops.
9. Every byte is on exactly one row of a bill. A customer is charged for just the records whose
   longest named prefix is theirs, and both bills agree on that.
10. Adding or withdrawing a prefix that has no name changes no customer's bytes.
11. A prefix has at most one name. A second one is refused, and never replaces the first.
12. With `--header`, an export gives the same tree and bills as it does without the option once its
    lines of column names have been taken out. No line that holds an address is passed over, unless
    it's only a comment that holds it.
13. Without `--header`, a line of column names is a bad line.
14. A name, a prefix, an address or a count is read whole, or refused.
15. Withdrawing and adding give the same tree and bills as a list that was edited that way by hand,
    unless the run is refused for a clash or a bad withdrawal.

## Other rules
- A prefix with bits set past its length, such as 10.1.0.0/8, is refused and not rounded. A bare
  address is a prefix of that one address.
- A prefix that's listed twice counts once, and has a name if either line gives one. A record that
  appears twice counts twice, since two flows can look alike.
- Two names clash only on the same prefix, however it's spelled. The message gives the prefix as the
  tree would print it, and the earlier name first.
- Withdrawing a prefix that isn't listed is an error, and so is withdrawing one twice, even with an
  `--add` between. Two names for one prefix clash in the file, withdrawn or not, and among the `--add`s.
- A withdrawn prefix loses its name, and may be listed again with another or with none.
- The library says whose any prefix is, listed or not, by the longest named prefix that covers it.
- `--add PREFIX=` has a malformed name, though a comma with nothing after it gives no name in the
  list.
- `--bill` is refused with `--top` or `--depth` even if they're given their usual values.
- A rollup may be asked for at a prefix that isn't listed. It has children too, but no direct bytes.
  In the tree, what its children leave is called "other".
- Equal weights are ranked by address, with IPv4 first.
- The tree leaves out a "direct" or "other" line that would be 0, and a "direct" line that would only
  repeat a prefix with no children. Shares are of its first line.
- A comment with a CR or an LF and more text after it makes its line bad, since the lines after it
  would otherwise be skipped. That happens if a line in a file ends in a bare CR, or if a caller of
  the library doesn't split its lines.
- Only the command ignores a byte order mark. The library refuses a line that begins with one.
- Only blanks, tabs and one comma may come between an address and its count, or a prefix and its name.
- With `--header`, a first line that's a good record is counted. It means that there's no header, so
  column names on any later line are bad.
- A mistyped address and a count aren't column names even if the count runs into a `#`, as in
  `10.1.2.300,15# exported`.
- A first line with a CR in the middle is bad, and isn't a header, since records could follow the CR.
- A later header has to match byte for byte, with its blanks and any comment, apart from its line end
  and a byte order mark. A header needs a line end like any other line.
- The command stops at the first bad line, such as a clash, names it, and prints no tree or bill. It
  reads the list, applies each `--withdraw` and then each `--add`, and then reads the records. After a
  bad withdrawal nothing is added, but trouble in the records is still reported in its place. It
  reports a bad line before a later one that has no end.
