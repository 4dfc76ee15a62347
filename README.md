# Linked Pedigree Chart Reader

Joins the sheets of numbered ancestor charts into one ancestry. It prints the distinct ancestors, every line of descent, conflicting parent claims, and any link that it refused because it would make someone their own ancestor. With `--proofread`, it also lists the joins that look wrong, and suggests references that look missing.

It replaces the Python reader in legacy/pedigree_sheet.py. That module still reads every sheet too, in a sandbox, and the two readings have to agree. The old reader accepts the slips that are listed under "A sheet". Such a file is bad, and that isn't a disagreement.

## Running it
The build needs Python 3.11 and a C compiler. Keep out/pedigree.foreign beside the program.

    stet release -o out/pedigree
    out/pedigree examples/lind/*.txt
    out/pedigree --no-lines examples/lind/*.txt examples/disputed/*.txt

The first run joins an invented family in which cousins married, and prints [examples/lind.out](examples/lind.out). The second adds a sheet with a rival father and a loop, and its full report is [examples/disputed.out](examples/disputed.out). The lines of descent can double with each generation, so they come last, and `--no-lines` leaves them out.

    Per Lind [1:8], on 2 lines
      also Pehr Lindh [1:14]
      also Per Lind [2:1]

    no. 14: Per Lind [1:8] > Stina Lind [1:7] > Karin Ek [1:3] > Anna Lind, b. 1851 [1:1]

`[1:8]` is no. 8 on sheet 1. A line runs from an ancestor down to a subject, who is anyone that's nobody's parent. It begins with the number that the ancestor would have if the sheets were one, and ends with `(disputed)` if it rests on a conflicting claim.

References of one kind between the same two entries are one link, whichever end they're written at, and however often. A continuation and a cross-reference between them are two links.

Each refused link is counted once, and is marked `<- refused` in a loop that it would close. There a link has a row for each entry that writes it, in order of sheet and number. A link whose two ends are one person is never refused, so a loop's other links may have no mark.

| Exit code | Meaning |
|-|-|
| 0 | The sheets were joined, with no problems. |
| 1 | They were joined, and the report has conflicts, refused links or references to missing entries. |
| 2 | The command line or a file is bad, a sheet's files [differ](#copies), or the output couldn't be written. |
| 3 | The old and new readers disagree about a sheet. |

## A sheet
Each file is one sheet, in UTF-8. Blank lines, and lines that begin with `#`, are skipped.

    Sheet 1
    1. Anna Lind, b. 1851
    2. Johan Lind
    3. ?
    4. Per Lind | continued on sheet 2
    6. Pehr Lindh | same as sheet 1 no. 4

- A person's father has twice their number, and their mother the next. Numbers start at 1, and have up to 18 digits.
- Entries may be in any order, but a parent's child has to be on the sheet. Write `?` for an unknown name.
- A name is any text without a `|`, and each `|` begins a reference. `continued on sheet 2` says that this person is no. 1 there.

A report prints each tab inside a name as one space. It prints U+FFFD for the characters that could control a terminal or reorder a line: the other control characters (U+0000 to U+001F and U+007F to U+009F), U+202A to U+202E, and U+2066 to U+2069. So it does for the private-use U+10FE80 to U+10FEFF. All others are printed as they are, including the direction marks U+200E, U+200F and U+061C.

Names are compared as they're written, so two that look the same can differ, both in copies and in proofreading. `ä` as one character differs from `a` followed by U+0308, and a name with a direction mark differs from one without.

These slips make a file bad:
- **A forgotten `|`.** A name can't have `continued on sheet` or `same as sheet` anywhere in it, in any mix of ASCII capitals and small letters, with one or more spaces or tabs between the words. A comment can. No other wording is guessed at, so `2. Johan, see sheet 2` and `2. Johan cont. on sheet 2` are just names.
- **A digit directly after an entry's dot,** as when the date `3.5.1820` wraps onto its own line. Only 0 to 9 count, and `1.Anna` and `2. 2nd Earl` are good. No more is guessed, so `3. 5. 1820` is still an entry, for a mother named `5. 1820`.
- **A carriage return in the middle of a line,** even a comment. Only a line feed ends a line. A carriage return in the blank space at either end does no harm, so Windows line endings work.
- **A hidden line or page break,** even in a comment. That's a form feed in the middle of a line, or a vertical tab, U+0085, U+2028 or U+2029 anywhere in one. A form feed in the blank space at either end does no harm.

## Copies
Related families' folders may have some of the same sheets, and you can give them all. Two files are **copies** if they have the same sheet number and the same entry numbers, each with exactly the same name. The order of the entries, comments, blank lines and line endings don't matter, and a file that's named twice is a copy of itself. The copy that's named first is used. The others are counted, and have no say in the exit code:

    The old and new readers agree on 3 sheets.
    Skipped 2 copies.

A bad file stops the run even if another file has its sheet. So do files that have one sheet number and aren't all copies, and then every file with that number is listed.

**Copies with different references** stop the run too, if skipping one could lose a link or let the order of the files decide who is related. Make the copies agree, or leave one out.

    pedigree: sheet 2 is given more than once: lind/2.txt, ek/2.txt
    pedigree: ek/2.txt has a reference that another copy lacks: no. 3 | continued on sheet 5

A link is *sure* if every file of some sheet writes it, at either end and however often. A reference that isn't sure stops the run, unless it names its own entry, or the sure links alone make its two entries one person and none of them is refused. So each family's copy may point back to the entry that it continues, as long as the charts have no loop.

If the run stops and the sure links alone have a refused link, those two lines are followed by the refused links, as a report would print them for the first-named copies with only their sure references. The reference that was named may be harmless once the loop is gone.

    pedigree: the links that don't depend on the copies have a loop, so correct that first:
    Refused links (1)
      Bo [9:1] would be their own ancestor:
        Bo [9:1] has the father Ulf [9:2]
        Ulf [9:2] | same as sheet 9 no. 1  <- refused

## Proofreading
`--proofread` prints two more sections, after the problems and before the lines of descent. An empty one is left out. The rest of the report and the exit code don't change, and no file is written, so a suggestion joins nobody until you write it. If its sheet has copies, write it in each.

- **People with different names** lists everyone who has two entries whose names don't agree. That's either another spelling or a reference to the wrong entry. Settle these first, since suggestions go on above a wrong reference too.
- **References to write** would join the people that overlapping charts have twice, through all their generations. If any link is refused, it only says that none is suggested. References to missing entries don't stop it.

Two names **agree** if either is just `?`, or they're equal, or one is the other followed directly by a comma and anything. ASCII case is ignored, and a run of spaces or tabs is one space. So `Per Lind` agrees with `per lind, b. 1750`, which doesn't agree with `Per Lind, b. 1790`. No other spelling is guessed at: `Märta` doesn't agree with `Märtha`, nor `Åsa` with `åsa`. A wrong reference between two namesakes, or to a `?`, isn't listed.

### From start to end
Two compilers' charts, in [examples/overlap](examples/overlap), share Johan Lind. So far only he has a reference.

    Sheet 1                   Sheet 2
    1. Anna Lind, b. 1851     1. Johan Lind | same as sheet 1 no. 2
    2. Johan Lind             2. Per Lind
    4. Per Lind, b. 1790      3. Märtha Holm
    5. Märta Holm             4. ?
    8. Nils Lind              6. Olof Holm
    10. Olof Holm

1. Copy the sheets, and proofread them.

       cp examples/overlap/*.txt .
       out/pedigree --proofread --no-lines 1.txt 2.txt

   [The report](examples/overlap.out) gives Johan two fathers and two mothers, so it exits with 1. It ends:

       References to write (2)
         Per Lind [2:2] | same as sheet 1 no. 4
           which is Per Lind, b. 1790 [1:4]
         ? [2:4] | same as sheet 1 no. 8
           which is Nils Lind [1:8]

2. Check each suggestion, and add the text from its `|` on to the entry in brackets. The mothers' names don't agree, so that conflict is yours to decide. Here they're one woman, and 2.txt gets three references:

       2. Per Lind | same as sheet 1 no. 4
       3. Märtha Holm | same as sheet 1 no. 5
       4. ? | same as sheet 1 no. 8

3. Run it again. Your own reference is listed for its spelling, and has led to one more suggestion:

       People with different names (1)
         Märta Holm [1:5]
           also Märtha Holm [2:3]

       References to write (1)
         Olof Holm [2:6] | same as sheet 1 no. 10
           which is Olof Holm [1:10]

4. Write that one too. The next run suggests nothing, and exits with 0. Märta stays listed while her spellings differ, which isn't a problem.

### How references are suggested
They're worked out in rounds, on a trial copy of the family:
1. Two people *fit* if every name of one agrees with every name of the other. They *match* if they fit, they're both fathers or both mothers of one person, and neither is both a father and a mother. Chains of matches make groups.
2. Each group in which any two people don't fit is held back.
3. Suppose that each remaining group were one person, all at once. Each group that would then be its own ancestor is held back.
4. Each of the rest becomes one person, with all their names and parents. The next round looks at everyone afresh, until a round joins nobody.

Wherever several of the report's people have become one, the one with the earliest entry, by sheet and then number, is the target. Each of the others gets one reference, from their first entry to the target's first. They're listed by the entry to write at.

## What's proved, and what isn't
Each proof is about one step of the program. Handing one step's result to the next is only tested. Nothing proves that a run ends, or doesn't crash (panic).

**Proved,** for every run that finishes its report:
- **Files.** Each file's sheet comes from the text that was read at that file's own path, whatever the other files are called. That a file that's named twice is read only once is only tested.
- **Slips.** A sheet that's used has no hidden break, no carriage return in the middle of a line, and no line that begins with digits, a dot and another digit. Each of its names has been searched for a reference's words. That the search finds them is only tested.
- **Copies.** A file is skipped exactly when an earlier one has its sheet number, and all the files with that number have the same entry numbers and names. So skipping loses and renames nobody. That it changes no relationship is only tested. The rules below are about the sheets that are used.
- **Entries.** Each entry is kept once, with its name and references, and none is made up. One entry is another's father exactly when it has twice the number on the same sheet, and the mother when it has the next. A reference is called missing exactly when no entry has the place that it names. The other references of one kind between two entries are exactly one link.
- **People.** Two entries are one person exactly when a chain of written references connects them, none of which is refused. A link is refused exactly when its two entries aren't made one person. A subject is exactly someone who's nobody's parent.
- **Conflicts.** A conflict is found exactly when the sheets give a person different fathers or different mothers, or make someone both a father and a mother. The step from a parent to a child counts as disputed exactly when it's part of a conflict.
- **The printed problems.** Any two parent claims that conflict are quoted together, below a row that says who it's about and what's wrong. Each reference to a missing entry is quoted. Each refused link is shown in a loop, where each link has a row for each entry that writes it, and just the refused links' rows are marked. The exit code is 1 if there's any such problem, and else 0. That the right name and place are printed for each entry is only tested.
- **Lines of descent.** For any ancestor, each line down to a subject is found once, and none is made up. Their count and each line's number are right. That they're printed, and for every ancestor, is only tested.
- **Proofreading.** The people who are found to have different names are exactly those with two entries whose names don't agree. Printing that list is only tested. No suggestion is made while a link is refused. What's said above of the printed problems and the exit code holds with `--proofread` too.
- **Renumbering** never changes which entry is whose parent, or whether there's a refused link. If there's none, it doesn't change who is one person either. If a link is refused, that part is only tested.

**Checked on every run,** with a proof that the check can't be skipped. The program panics if one of the first three fails.
- Nobody in the joined family is their own ancestor.
- A link is left out only for a real loop that it's in, which visits no entry twice. It's proved from this that a chart without a loop loses no link, and that each loop has a refused link in it. A refused link may still be a right one, when the mistake is elsewhere in its loop.
- With `--proofread`, the suggested references, taken together, make nobody their own ancestor and join no names that don't agree. It's proved from this that writing all of them, or only some, gets no link refused and brings together no two entries whose names don't agree.
- A sheet is accepted only if both readers return the same one.

**Only tested:**
- That the search finds every loop, and which of a loop's links it blames. So also that renumbering never changes which links are refused, and that repeating a reference or writing it back never changes the people, their parents, the refused links or how many loops are shown.
- The rest of the report: the list of people, the printed lines with their counts and `(disputed)` marks, the counts in headings, the order of a link's two rows, and that nothing else is printed.
- Both of those are tested by running the command on over 1,400 invented families, under three numberings each, and once more with many of their links written again. All that it prints is read back, and compared with a slow model. They have up to 12 sheets of up to 31 entries, with namesakes, long loops, and repeated and missing references. The number of loops is compared on 4,000 families, with and without repeats.
- That the suggestions are the ones that the rounds give, that proofreading suggests nothing once they're written, and that renumbering changes neither who is listed nor who would be joined. Also the wording, order and counts of the two sections, and that the rest of the report is unchanged. The command is compared with a slow model on over 400 invented families, under two numberings each, and is run again with the suggestions written. The suggestions alone are compared on thousands more.
- When copies' references stop the run, which refused links are then shown, and that otherwise every choice of copies gives the same family, in which each copy's references are joined or reported. That's compared with a slow model on 1,000 invented pairs of folders, of up to 4 sheets each. Also the counts of sheets and copies, and that naming a file again changes only the `Skipped` line.
- How each character of a name is printed, which is tried for all of Unicode.
- That the two readers and the Python writer follow the format, and that a file is called bad for a slip only if it has one. Also the messages and exit codes for bad files, files that differ and lost output.
- Size. 70,000 entries on 4,681 sheets take about a second, or under two with a copy of each, and 6,000 closely linked sheets with a few mistakes take about four. The time grows with the number of mistakes and the length of their loops, times the size of the family. Measured by hand, one ring of 20,000 sheets takes 15 to 30 seconds. Proofreading two overlapping charts of 400 sheets takes under a second, with 31 entries or 59 generations to a sheet. A round searches the whole family if it joins people whom the charts put in different generations, so where that happened in every round, 4,000 generations took 2 seconds and 23,600 took 49.
