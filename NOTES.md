# Notes

## Open questions about the spec
None.

## Rules that must always hold
1. A person's father has twice their number, and their mother the next number, on every sheet.
2. Two entries are one person only if references join them, never because of their names. Every reference joins its two entries, or is reported. It's called missing only if its entry isn't there.
3. Nobody is their own ancestor. A link between two entries that exist is refused exactly when its ends are different people in the printed family. Every refused link is marked in a real loop, and every loop that's shown has a marked link.
4. Renumbering the sheets and their references, or naming the files in another order, never changes a relationship, which links are refused, who is listed for different names, or who the suggestions would make one person.
5. Repeating a reference, or writing the same kind back from its other end, never changes a relationship, which links are refused, or how many loops are shown.
6. Every ancestor is listed once, and every line of descent is printed once.
7. No conflicting parent claim is hidden, and none is made up.
8. No ancestry is printed from a sheet that the two readers read differently, or that has one of the slips in README.md.
9. A suggestion joins nobody until it's written, so `--proofread` changes nothing but its own two sections. Writing all the suggestions gets no link refused, never brings together two entries whose names don't agree, and leaves nothing to suggest.
10. Naming a file a second time changes only the `Skipped` line. Files are never taken for copies because of what they're called, or if they differ in an entry's name or in which entries they have.

## Other rules that a user would notice
- When several links close a loop together, those that are equally to blame are all left out, even though some may be right. Choosing the first or the last would depend on the sheets' numbers. Continuations are settled first, and then cross-references. Among entries that loops tie together, the links that are on every loop are left out. If there are none, those on the loops of fewest links are, and the rest are looked at again. So several mistakes in one closely linked family can cost many good links.
- People are listed in the order of their first entries, by sheet and number, under that entry's spelling.
- The sheets' numbers can change which loop explains a refusal. The end that a link is written at can change which of several equally short loops are shown, and their order.
- When two entries are one person, their fathers or their mothers conflict until a reference joins them too, even if they have the same name or one of them is `?`.
- A reference to its own entry changes nothing.
- A reference to a missing entry is listed and counted each time that it's written, except in a skipped copy.
- The blank space around a name isn't part of it, so copies may differ in that.
- Every bad file is named, each with one mistake, before the command stops. If none is bad, one sheet is named: of those whose files aren't all copies, the first to be given a second time. Only if there's none is a sheet named for its copies' references.
- A skipped copy is still read by both readers, and stops the run if they disagree.
- The message about readers that disagree shows a name's tabs and direction marks as escapes, since they may be the difference.
- The counts of sheets and of skipped copies write thousands with a comma.
