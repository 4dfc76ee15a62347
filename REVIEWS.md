# Reviews

## 2027-01-09, at 27215d1
**No bug found.** The cases for the owner below all follow README.md and NOTES.md.

### What I tried
- 60,000 small invented families against a model written from README.md and NOTES.md, with shuffled files and entries, copies and Windows line endings. It compared the people, the number of refused links, the suggestions, and each line of descent with its number and `(disputed)` mark.
- 60,000 sheets damaged with odd spaces, controls, byte order marks and digits. The readers never disagreed.
- Empty, cut and Latin-1 files, a folder, links, a slow pipe, the report piped back in, closed output, and Python files in the working folder. Also different files whose paths are long, or differ only in an invalid byte or a control character. None was taken for a copy.
- Size. One sheet of 2 million entries took 13 s and 1 GB. Two cross-referenced charts of 4,681 sheets took 3 s at most, with up to 200 mistakes. 6,000 closely linked sheets with 200 random references took 19 s.

### For the owner to decide
A `/` stands for a new line.

1. **Copies with different references stop the run, though the ticket says to use the first.** It also says that `sheet N is given more than once` never picks a sheet whose files are all copies. This is the open question in NOTES.md.
   - ek/2.txt is `Sheet 2 / 1. Per / 2. Nils | continued on sheet 5`, lind/2.txt is the same without the reference, and ek/5.txt is `Sheet 5 / 1. Nils / 2. Olof`. `ek/2.txt ek/5.txt lind/2.txt` gives that message and exit code 2, even with the fuller copy first. Following the ticket would lose the link silently when lind/2.txt came first.
   - It stops even where the choice can't matter. Take `Sheet 1 / 1. Anna / 2. Per | continued on sheet 2`, lind/2.txt, and a copy of that with `1. Per | same as sheet 1 no. 2`. Those exit with 0. Add the unrelated `Sheet 9 / 1. Bo / 2. Ulf | same as sheet 9 no. 1`, and the run exits with 2. It names the copy's harmless reference, and says nothing of the loop on sheet 9, which is the real mistake.
2. **A wrong continuation beats a right cross-reference.** With `Sheet 1 / 1. Anna / 2. Per | same as sheet 2 no. 1` and `Sheet 2 / 1. Per / 2. Nils | continued on sheet 1`, Anna and Nils become one person, and only the link between the two Pers is marked refused. The loop is shown, and the exit code is 1. If both links are continuations, both are refused. In a closely linked family of 1,000 sheets, 5 random references got 57 links refused.
3. **A mistyped sheet number joins strangers with exit code 0,** if it makes no loop or conflict. `Sheet 1 / 1. Anna / 2. Johan | continued on sheet 2` with lind/2.txt makes Johan and Per one person. Only `--proofread` calls that out.
4. **Some forgotten `|`s still pass with exit code 0.** `2. Per continued on sheet 2` is just a name if one of the spaces between the reference's words is a no-break space, as in text pasted from a web page. So is `2. Per cont. on sheet 2`. Sheet 2 then appears with a subject of its own.
5. **A tab or a direction mark in a name is printed as U+FFFD,** as in `1. Anna<tab>Lind`, or a Hebrew name that ends in U+200F. NOTES.md says that only of control characters. Nobody is joined or lost by it.
