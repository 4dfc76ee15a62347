# Notes

## Open questions about the spec
The spec is silent on each of these. The program does what follows the question until the owner says otherwise.

- **Which link is refused when several close a loop together?** Choosing the first or the last would depend on the sheets' numbers, so links that are equally to blame are all refused, even though some may be right. Continuations are settled first, and then cross-references. Among entries that loops tie together, the links that are on every loop are refused. If there are none, those on the loops of fewest links are, and the rest are looked at again. So several mistakes in one closely linked family can cost many good links.
- **When two entries are one person, are their fathers one person too?** No, unless a reference says so. Even under the same name they stay two people, and are reported as a conflict.
- **Which side of a conflict is believed?** Neither is dropped. Lines of descent run through both, and are marked as disputed.
- **Whose ancestry is it?** Sheet 1 can't be special, since sheets may be renumbered. Everyone who is nobody's parent is a subject, so charts that don't meet give several subjects.
- **What if the old reader and the new one disagree?** The sheet is named, and no ancestry is printed.
- **What does a sheet look like?** The spec gives no format, so README.md defines one.

## Rules that must always hold
1. A person's father has twice their number, and their mother the next number, on every sheet.
2. Two entries are one person only if references join them, never because of their names. Every reference joins its two entries, or is reported.
3. Nobody is their own ancestor. A link is refused only for a real loop, and the loop is shown.
4. Renumbering the sheets and their references, or naming the files in another order, never changes a relationship.
5. Every ancestor is listed once, and every line of descent is printed once.
6. No conflicting parent claim is hidden.
7. No sheet is used unless the old reader and the new one read it the same way.

## Other rules that a user would notice
- People are listed in the order of their first entries, by sheet and number, under that entry's spelling. So renumbering can change the order, the spelling shown first and which loop explains a refusal.
- A refused or missing link doesn't stop the run. Its two ends stay apart, so a sheet that it cuts off appears with a subject of its own.
- A reference to its own entry changes nothing. One that repeats another counts as a second link, so in a loop a link that is written twice can outlast one that is written once.
- Someone who's a father on one line and a mother on another is a conflict too.
- `?` is a name like any other, so an unknown father conflicts with a named one until a reference joins them.
- Every bad file is named, each with one mistake, before the command stops.
- Control characters in a name are printed as U+FFFD.
