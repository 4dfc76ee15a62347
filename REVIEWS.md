# Reviews

## 2027-01-09, at 27215d1
**No bug found.** The cases for the owner below all follow README.md and NOTES.md.

### What I tried
- 60,000 small invented families against a model written from README.md and NOTES.md, with shuffled files and entries, copies and Windows line endings. It compared the people, the number of refused links, the suggestions, and each line of descent with its number and `(disputed)` mark.
- 60,000 sheets damaged with odd spaces, controls, byte order marks and digits. The readers never disagreed.
- Empty, cut and Latin-1 files, a folder, links, a slow pipe, the report piped back in, closed output, and Python files in the working folder. Also different files whose paths are long, or differ only in an invalid byte or a control character. None was taken for a copy.
- Size. One sheet of 2 million entries took 13 s and 1 GB. Two cross-referenced charts of 4,681 sheets took 3 s at most, with up to 200 mistakes. 6,000 closely linked sheets with 200 random references took 19 s.

### For the owner to decide
A `/` stands for a new line.

1. **Copies with different references stop the run, though the ticket says to use the first.** It also says that `sheet N is given more than once` never picks a sheet whose files are all copies. This is the open question in NOTES.md.
   - ek/2.txt is `Sheet 2 / 1. Per / 2. Nils | continued on sheet 5`, lind/2.txt is the same without the reference, and ek/5.txt is `Sheet 5 / 1. Nils / 2. Olof`. `ek/2.txt ek/5.txt lind/2.txt` gives that message and exit code 2, even with the fuller copy first. Following the ticket would lose the link silently when lind/2.txt came first.
   - It stops even where the choice can't matter. Take `Sheet 1 / 1. Anna / 2. Per | continued on sheet 2`, lind/2.txt, and a copy of that with `1. Per | same as sheet 1 no. 2`. Those exit with 0. Add the unrelated `Sheet 9 / 1. Bo / 2. Ulf | same as sheet 9 no. 1`, and the run exits with 2. It names the copy's harmless reference, and says nothing of the loop on sheet 9, which is the real mistake.
2. **A wrong continuation beats a right cross-reference.** With `Sheet 1 / 1. Anna / 2. Per | same as sheet 2 no. 1` and `Sheet 2 / 1. Per / 2. Nils | continued on sheet 1`, Anna and Nils become one person, and only the link between the two Pers is marked refused. The loop is shown, and the exit code is 1. If both links are continuations, both are refused. In a closely linked family of 1,000 sheets, 5 random references got 57 links refused.
3. **A mistyped sheet number joins strangers with exit code 0,** if it makes no loop or conflict. `Sheet 1 / 1. Anna / 2. Johan | continued on sheet 2` with lind/2.txt makes Johan and Per one person. Only `--proofread` calls that out.
4. **Some forgotten `|`s still pass with exit code 0.** `2. Per continued on sheet 2` is just a name if one of the spaces between the reference's words is a no-break space, as in text pasted from a web page. So is `2. Per cont. on sheet 2`. Sheet 2 then appears with a subject of its own.
5. **A tab or a direction mark in a name is printed as U+FFFD,** as in `1. Anna<tab>Lind`, or a Hebrew name that ends in U+200F. NOTES.md says that only of control characters. Nobody is joined or lost by it.

## 2027-01-09, a second look, at 91c2bbf
**One bug found.** It loses a sheet without warning, but needs a rare pair of file names.

### The bug: two different files are taken for copies
It happens when one file's name has an invalid byte, a control character or a direction mark, and another's spells that out as the program's messages do. In bash, where the first name is `Märta.txt` in Latin-1:

    printf 'Sheet 1\n1. Anna\n2. Per\n' > $'M\xe4rta.txt'
    printf 'Sheet 2\n1. Bo\n2. Ulf\n' > 'M\x{e4}rta.txt'
    tmp/main $'M\xe4rta.txt' 'M\x{e4}rta.txt'

- **The right answer** is 2 sheets, with the subjects Anna and Bo, and no `Skipped` line. The ticket says that sheets with different numbers are never copies. The program gives that answer if the second file is named as `./M\x{e4}rta.txt`.
- **The program** prints `The old and new readers agree on 1 sheet.` and `Skipped 1 copy.`, leaves out Bo and Ulf, and exits with 0. With the files in the other order, it leaves out Anna and Per. That breaks rules 4 and 15 in NOTES.md.
- It prints the same report, with exit code 0, if the second file is `Sheet 1 / 1. Anna / 2. Nils`, isn't a sheet, or doesn't exist. Each of those should stop the run with exit code 2.
- The first file can also be `$'x\r.txt'` with `'x\x0d.txt'` as the second, or `'{"a'` with `'\x7b"a'`.

### What else I tried
- 17,600 families of 8 to 35 sheets, drawn from one true pedigree with uneven generations and up to 9 wrong references. A new model agreed on the people, on exactly which links are refused, and on the suggestions. 6,750 had refused links, and writing links back changed neither those nor the number of loops. In the others, nothing more was suggested once the suggestions were written.
- 21,118 files in one run, whose names differ in one byte or character, and paths of up to 3,700 bytes. None was taken for a copy.
- Interrupting, ending and suspending a run, `nohup`, twelve runs at once, an empty or odd environment, closed input, 64 file descriptors, and the program reached through a link or moved without its folder. None gave a false disagreement, or passed for a finished run when it wasn't.
- Size. Twenty cross-referenced charts of 585 sheets with 100 mistakes took 2 s. 1,800 sheets that were renumbered without their references took 10 s. 4.9 million lines of descent took 8 s. The slowest was 6,000 closely linked sheets with wrong continuations: 2 s for 20, 17 s for 100 and 58 s for 400.

### For the owner to decide
These follow README.md, and are in addition to the five above.

1. **A date that wraps onto its own line can become a parent.** `Sheet 1 / 1. Anna / 2. Per Lind, b. / 3.5.1820` gives Anna a mother named `5.1820`, with exit code 0. An entry needs no space after its number's dot.
2. **A form feed or a Unicode line separator (U+2028) loses entries, as a lone carriage return used to.** In `Sheet 1 / 1. Anna / # page 2<form feed>2. Per`, Per vanishes. In `1. Anna<U+2028>2. Per`, he becomes part of her name. Both exit with 0.
3. **Names that look the same can differ,** if one has `ä` as one character and the other as `a` and U+0308. Two such copies of a sheet stop the run, with no hint of where they differ. Two such parents are a conflict, and `--proofread` suggests nothing for them.
