# Notes

## Open questions about the spec
None.

## Rules that must always hold
1. A person's father has twice their number, and their mother the next number, on every sheet.
2. Two entries are one person only if references join them, never because of their names. Every reference joins its two entries, or is reported. It's called missing only if its entry isn't there.
3. Nobody is their own ancestor. Every refused link is marked in a real loop, and every loop that's shown has a marked link.
4. Renumbering the sheets and their references, or naming the files in another order, never changes a relationship, or which links are refused.
5. Every ancestor is listed once, and every line of descent is printed once.
6. No conflicting parent claim is hidden, and none is made up.
7. No sheet is used unless the old reader and the new one read it the same way.
8. A link between two entries that exist is reported as refused exactly when its ends are different people in the printed family.
9. Repeating a reference, or writing the same kind back from its other end, never changes who is one person, who is whose parent, or which links are refused.
10. No ancestry is printed from a sheet that has a reference's words in a name, a digit directly after an entry's dot, a hidden line or page break, or a carriage return in the middle of a line.
11. Writing all the suggested references gets no link refused, and never brings together two entries whose names don't agree. Proofreading again then suggests nothing.
12. A suggestion joins nobody until it's written. Without its two sections, the report is exactly as it is without `--proofread`, and so is the exit code.
13. Renumbering the sheets, or naming the files in another order, never changes who is listed for different names, or who the suggestions would make one person.
14. Naming a file a second time changes nothing in a report or its exit code, except the `Skipped` line.
15. Files that differ in an entry's name, or in which entries they have, are never taken for copies.
16. Two different files are never taken for one because of their names.

## Other rules that a user would notice
- When several links close a loop together, those that are equally to blame are all left out, even though some may be right. Choosing the first or the last would depend on the sheets' numbers. Continuations are settled first, and then cross-references. Among entries that loops tie together, the links that are on every loop are left out. If there are none, those on the loops of fewest links are, and the rest are looked at again. So several mistakes in one closely linked family can cost many good links.
- A link that was left out isn't refused if other links join its ends. It isn't counted or marked, though it may be a step in a loop that's shown.
- When two entries are one person, their fathers aren't one person too, unless a reference says so. Even under the same name they stay two people, and are reported as a conflict.
- Neither side of a conflict is dropped. Lines of descent run through both, and are marked as disputed.
- Everyone who is nobody's parent is a subject, so charts that don't meet give several subjects. Sheet 1 isn't special.
- If the old reader and the new one disagree, the sheet is named, and no ancestry is printed.
- A sheet has the format that README.md defines.
- People are listed in the order of their first entries, by sheet and number, under that entry's spelling. So renumbering can change the order, the spelling shown first and which loop explains a refusal.
- A refused or missing link doesn't stop the run. Its two ends stay apart, so a sheet that it cuts off appears with a subject of its own.
- The end that a link is written at can change which of several equally short loops are shown, and their order, but never how many.
- A reference to its own entry changes nothing.
- A reference to a missing entry is listed and counted each time that it's written, except in a skipped copy.
- Someone who's a father on one line and a mother on another is a conflict too.
- Outside proofreading, `?` is a name like any other, so an unknown father conflicts with a named one until a reference joins them.
- Proofreading compares names as they're written, and not as they're printed. `?, b. 1750` isn't just `?`, a space before a comma is part of the name, and `Per,` agrees with `Per`.
- Suggestions go on above someone who's listed for different names.
- Someone whose own names don't agree can still match another person, whose names agree with all of theirs.
- A group that's held back as its own ancestor is joined in a later round, if another group on its loop has by then come to have two people who don't fit.
- Renumbering can change which entry a suggested reference is written at, and which it names.
- Every bad file is named, each with one mistake, before the command stops. If none is bad, one sheet is named: of those whose files aren't all copies, the first to be given a second time. Only if there's none is a sheet named for its copies' references.
- Copies' names are compared as they're read, so the blank space around a name doesn't matter, but case and the spaces inside it do.
- A skipped copy is still read by both readers, and stops the run if they disagree.
- The `Skipped` line writes thousands with a comma, as the line above it does.
- Charts with thousands of mistakes, or a loop through thousands of sheets, needn't be quick.
- The message about readers that disagree shows a name's tabs and direction marks as escapes, since they may be the difference.
