# Linked Pedigree Chart Reader

Joins the sheets of numbered ancestor charts into one ancestry. It prints the distinct ancestors, every line of descent, conflicting parent claims, and any link that it refused because it would make someone their own ancestor.

It replaces the Python reader in legacy/pedigree_sheet.py. That module still reads every sheet too, in a sandbox, and the two readings have to agree.

## Running it
The build needs Python 3.11 and a C compiler. Keep out/pedigree.foreign beside the program.

    stet release -o out/pedigree
    out/pedigree examples/lind/*.txt
    out/pedigree --no-lines examples/lind/*.txt examples/disputed/*.txt

The first run joins an invented family in which cousins married, and prints [examples/lind.out](examples/lind.out). The second adds a sheet with a rival father and a loop, and its full report is [examples/disputed.out](examples/disputed.out). The lines of descent can double with each generation, so they come last, and `--no-lines` leaves them out.

    Per Lind [1:8], on 2 lines
      also Pehr Lindh [1:14]
      also Per Lind [2:1]

    no. 14: Per Lind [1:8] > Stina Lind [1:7] > Karin Ek [1:3] > Anna Lind, b. 1851 [1:1]

`[1:8]` is no. 8 on sheet 1. A line runs from an ancestor down to a subject, who is anyone that's nobody's parent. It begins with the number that the ancestor would have if the sheets were one, and ends with `(disputed)` if it rests on a conflicting claim.

Each refused link is marked `<- refused` in a loop that it would close. A link whose two ends are one person is never refused, so a loop's other links may have no mark.

| Exit code | Meaning |
|-|-|
| 0 | The sheets were joined, with no problems. |
| 1 | They were joined, and the report has conflicts, refused links or references to missing entries. |
| 2 | The command line or a file is bad, a sheet is given twice, or the output couldn't be written. |
| 3 | The old and new readers disagree about a sheet. |

## A sheet
Each file is one sheet, in UTF-8. Blank lines, and lines that begin with `#`, are skipped.

    Sheet 1
    1. Anna Lind, b. 1851
    2. Johan Lind
    3. ?
    4. Per Lind | continued on sheet 2
    6. Pehr Lindh | same as sheet 1 no. 4

- A person's father has twice their number, and their mother the next. Numbers start at 1, and have up to 18 digits.
- Entries may be in any order, but a parent's child has to be on the sheet. Write `?` for an unknown name.
- A name is any text without a `|`, and each `|` begins a reference. `continued on sheet 2` says that this person is no. 1 there.

## What's proved, and what isn't
**Proved,** of the chart and the family that the report is made from:
- A father has twice the child's number and a mother the next, on the same sheet, and every entry but no. 1 is someone's parent.
- Two entries are one person only if a chain of written references connects them. Every reference joins its two entries, unless it's recorded as refused or as leading to a missing entry.
- A link between two entries that exist is recorded as refused exactly when its ends are different people.
- Whenever two claims give a person different fathers or different mothers, or make someone both a father and a mother, they're found together as a conflict.

**Checked on every run,** with a proof that the check can't be skipped:
- Nobody in the joined family is their own ancestor. If a loop were missed, the program would panic.
- A sheet is accepted only if both readers return the same one.

**Only tested:**
- Which links are blamed for a loop, that each explanation is a real loop with a refused link in it, that the report counts and marks just the refused links, the lines of descent, that no false conflict is found, and that renumbering changes no relationship and no refusal. Over a thousand invented families are compared with a slow model, under three numberings each.
- The two readers and the Python writer, gathering the entries into one chart, telling that an entry is missing, and the report's wording.
- Size. 70,000 entries on 4,681 sheets take about a second. The search for loops is quadratic at worst: one ring of 20,000 sheets takes about 15 seconds.
