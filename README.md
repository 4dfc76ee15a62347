# Linked Pedigree Chart Reader

This command joins the sheets of numbered ancestor charts into one ancestry. It lists each ancestor once, prints every line of descent, and reports the places where the charts can't all be right. Only a written reference makes two entries one person, and a name never does.

It replaces the Python reader in legacy/pedigree_sheet.py. That module still reads every sheet too, in a sandbox, and no ancestry is printed unless the two readers agree.

## A first run
The folder examples/siblings has three sheets, one in each file. On a sheet, a person's father has twice their number, and their mother has the next number. 1.txt gives Anna's parents:

    Sheet 1
    1. Anna Lind
    2. Per Lind | continued on sheet 2
    3. Karin Ek

`continued on sheet 2` says that Per is no. 1 on that sheet. So 2.txt gives his father:

    Sheet 2
    1. Per Lind
    2. Nils Lind

3.txt is the chart of Anna's half-brother. There `same as sheet 1 no. 2` says that his father is the person at that entry, however the name is spelled:

    Sheet 3
    1. Erik Lind
    2. Pehr Lindh | same as sheet 1 no. 2

Build the program, which needs Python 3.11 and a C compiler, and give it the sheets. If you move it, keep out/pedigree.foreign beside it.

    stet release -o out/pedigree
    out/pedigree examples/siblings/*.txt

It prints this report:

    The old and new readers agree on 3 sheets.

    Subjects (2)
      Anna Lind [1:1]
      Erik Lind [3:1]

    Distinct ancestors (3)
      Per Lind [1:2], on 2 lines
        also Per Lind [2:1]
        also Pehr Lindh [3:2]
      Karin Ek [1:3]
      Nils Lind [2:2], on 2 lines

    Lines of descent (5)
      no. 2: Per Lind [1:2] > Anna Lind [1:1]
      no. 2: Per Lind [1:2] > Erik Lind [3:1]
      no. 3: Karin Ek [1:3] > Anna Lind [1:1]
      no. 4: Nils Lind [2:2] > Per Lind [1:2] > Anna Lind [1:1]
      no. 4: Nils Lind [2:2] > Per Lind [1:2] > Erik Lind [3:1]

`[1:2]` is no. 2 on sheet 1. A *subject* is anyone who is nobody's parent. A line of descent runs from an ancestor down to a subject, and begins with the number that the ancestor would have if the sheets were one. The lines can double with each generation, so `--no-lines` leaves them out.

## What is proved, checked and tested
**These rules are proved,** each for one step of a run that finishes its report:
- Each sheet comes from its own file. It has no hidden break, no carriage return inside a line, and no line that begins like a date.
- A file is skipped only if an earlier one has the same sheet, entry numbers and names. Files of one sheet that differ in those are never used.
- Every entry of the sheets that are used is kept once, with the parents that its number gives it.
- Two entries are one person exactly when they're connected by a chain of references that weren't refused.
- A conflict is found exactly when someone has different fathers or mothers, or is both a father and a mother.
- The report quotes every conflict, every refused link and every reference to a missing entry. The exit code is 1 exactly when there is one.
- Each of an ancestor's lines of descent is found once, with the right number, and none is made up.
- Proofreading finds exactly the people whose names don't agree.
- Renumbering the sheets never changes which entry is whose parent, or whether the charts have a refused link. If they have none, it doesn't change who is one person.

**These are checked on every run,** and the program stops if one fails:
- Both readers return the same sheet.
- Nobody in the joined family is their own ancestor.
- A link is refused only for a real loop that it's in.
- Writing any of the suggested references would get no link refused, and would join no names that don't agree.

**The rest is only tested,** mostly by comparing the command with slow models on invented families:
- The readers follow the format, and a forgotten `|` is found.
- The search finds every loop, and refuses the same links however the sheets are numbered or the references repeated.
- Copies with different references stop the run when they should, and otherwise any copy gives the same family.
- The suggested references follow the rounds that are described below.
- The names, the lists of people, the lines of descent and the messages are printed correctly.
- Each step hands its result to the next, and a run ends without crashing.

## The format of a sheet
Each file is one sheet, in UTF-8, with or without a byte order mark. Blank lines, and lines that begin with `#`, are skipped.
- A heading such as `Sheet 1` comes first. Each further line is an entry, with a number, a dot, a name and any references.
- Numbers start at 1, and have up to 18 digits.
- Entries may be in any order, but a parent's child has to be on the sheet. Write `?` for an unknown name.
- A name is any text without a `|`. Each `|` begins a reference, which is `continued on sheet N` or `same as sheet N no. M`.

These *slips* make a file bad, though the old reader accepts them:
- **A forgotten `|`.** A name can't contain `continued on sheet` or `same as sheet`, in any ASCII case, with any run of spaces or tabs between the words. Other wording, such as `see sheet 2`, is just part of the name.
- **A digit, 0 to 9, directly after an entry's dot,** as when the date `3.5.1820` wraps onto its own line. `1.Anna`, `2. 2nd Earl` and even `3. 5. 1820` are entries.
- **A carriage return or a form feed in the middle of a line,** even a comment. Only a line feed ends a line. These two do no harm in the blank space at either end, so Windows line endings work.
- **A vertical tab, U+0085, U+2028 or U+2029 anywhere in a line,** even a comment.

Names are compared as they're written, so two that look the same can differ. `ä` as one character differs from `a` followed by U+0308, and a name with a direction mark differs from one without.

A report prints a tab in a name as one space. It prints U+FFFD for the other control characters (U+0000 to U+001F and U+007F to U+009F), and for U+202A to U+202E, U+2066 to U+2069 and U+10FE80 to U+10FEFF. All others, including direction marks, are printed as they are.

## Problems in the charts
A report has up to three sections of problems. [examples/disputed.out](examples/disputed.out) has the first two, for the sheets in examples/lind and examples/disputed.
- **Conflicting parent claims.** Neither side of a conflict is dropped. Lines of descent run through both, and end with `(disputed)`.
- **Refused links.** A link that would make someone their own ancestor is counted once, and is marked `<- refused` in a loop that it would close. Its ends stay apart, so a sheet that it cuts off has a subject of its own. A refused link may be right, if the mistake is elsewhere in its loop.
- **References to missing entries.** These join nobody.

References of one kind between the same two entries are one *link*, whichever end they're written at, and however often. In a loop, a link has a row for each entry that writes it, in order of sheet and number. It has no mark if other links make its ends one person.

| Exit code | Meaning |
|-|-|
| 0 | The sheets were joined, with no problems. |
| 1 | They were joined, and the report has problems. |
| 2 | The command line or a file is bad, a sheet's files [differ](#copies), or the output couldn't be written. |
| 3 | The old and new readers disagree about a sheet, which is named. |

## Copies
Related families' folders may have some of the same sheets, and you can give them all. Two files are *copies* if they have the same sheet number and the same entry numbers, each with exactly the same name. The order of the entries, comments, blank lines and line endings don't matter, and a file that's named twice is a copy of itself. The copy that's named first is used, and the report counts the others in a line such as `Skipped 2 copies.`

A bad file stops the run even if another file has its sheet. So do files that have one sheet number and aren't all copies, and then every file with that number is listed.

Copies with different references stop the run too, if skipping one could lose a link or let the order of the files decide who is related. Make the copies agree, or leave one out.

    pedigree: sheet 2 is given more than once: lind/2.txt, ek/2.txt
    pedigree: ek/2.txt has a reference that another copy lacks: no. 3 | continued on sheet 5

A link is *sure* if every file of some sheet writes it, at either end. A reference that isn't sure stops the run, unless it names its own entry, or the sure links alone make its two entries one person and none of them is refused. If a sure link is refused, the message goes on to show the refused links, as a report on the first-named copies and their sure links would. Correct those first, since the reference may then be harmless.

## Proofreading
`--proofread` adds two sections between the problems and the lines of descent, and leaves out an empty one. It writes no file, and doesn't change the exit code.
- **People with different names** lists everyone who has two entries whose names don't agree. That's either another spelling or a reference to the wrong entry. Settle these first, since suggestions go on above a wrong reference too. A wrong reference between namesakes, or to a `?`, can't be listed.
- **References to write** would join the people that overlapping charts have twice, through all their generations. While any link is refused, it only says that none is suggested. References to missing entries don't stop it.

Two names *agree* if either is just `?`, or they're equal, or one is the other followed directly by a comma and anything. ASCII case is ignored, and a run of spaces or tabs is one space. So `Per Lind` agrees with `per lind, b. 1750`, which doesn't agree with `Per Lind, b. 1790`. `Märta` doesn't agree with `Märtha`, nor `Åsa` with `åsa`.

The two charts in examples/overlap share Johan Lind and his ancestors, but so far only he has a reference.

    out/pedigree --proofread --no-lines examples/overlap/*.txt

[The report](examples/overlap.out) ends:

    References to write (2)
      Per Lind [2:2] | same as sheet 1 no. 4
        which is Per Lind, b. 1790 [1:4]
      ? [2:4] | same as sheet 1 no. 8
        which is Nils Lind [1:8]

Check each suggestion, and add the text from its `|` on to the entry in brackets, in every copy of that sheet. Johan's mothers are spelled `Märta` and `Märtha`, so that conflict is yours to decide. If you join them, the next run suggests joining their fathers too.

The suggestions are worked out in rounds, on a trial copy of the family:
1. Two people *fit* if every name of one agrees with every name of the other. They *match* if they fit, they're both fathers or both mothers of one person, and neither is both a father and a mother. Chains of matches make groups.
2. Each group in which any two people don't fit is held back.
3. Suppose that each remaining group were one person, all at once. Each group that would then be its own ancestor is held back.
4. Each of the rest becomes one person, with all their names and parents. The next round looks at everyone afresh, until a round joins nobody.

Wherever several people have become one, the one with the earliest entry, by sheet and then number, is the target. Each of the others gets one reference, from their first entry to the target's first. The references are listed by the entry to write at.

## Limits
Thousands of sheets with a few mistakes take seconds. The time grows with the number of mistakes and the length of their loops, so hundreds of mistakes, or one loop through 20,000 sheets, can take a minute. So can proofreading charts that disagree about tens of thousands of generations.
