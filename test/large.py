#!/usr/bin/env python3
"""Runs the built program, $PROGRAM, on large invented families that the Python module writes."""
import sys

sys.dont_write_bytecode = True
from families import (
    DEPTH, FIRST_TOP_SHEET, WIDTH, blank_sheet, run, same_as_first, time_limit_for, village_sheets,
)
from pedigree_sheet import ContinuedOn, SameAs


def join(title, sheets, options, exit_code, headings, time_limit=300):
    lines, _ = run(title, sheets, options, exit_code, time_limit)
    printed = [line for line in lines[1:] if line and not line.startswith(" ")]
    assert printed == headings, printed
    return lines


def tree_sheets():
    """Sixteen whole generations, four to a sheet."""
    count = 1 + 8 + 64 + 512 + 4096
    sheets = {number: blank_sheet() for number in range(1, count + 1)}
    for at in range(count - 1):
        sheets[at // 8 + 1][8 + at % 8].append(ContinuedOn(at + 2))
    return sheets


def full_tree():
    """Each number has to come out exactly once."""
    lines = join("tree", tree_sheets(), [], 0,
                 ["Subjects (1)", "Distinct ancestors (65534)", "Lines of descent (65534)"])
    numbers = [int(line.split()[1].rstrip(":")) for line in lines if line.startswith("  no. ")]
    assert sorted(numbers) == list(range(2, 65536))


def confirmed_sheets():
    """Each sheet says where its no. 1 came from."""
    sheets = tree_sheets()
    for at in range(len(sheets) - 1):
        sheets[at + 2][1].append(SameAs(at // 8 + 1, 8 + at % 8))
    return sheets


def copied_tree():
    """Only the copies have the confirmations, so the family is joined twice."""
    alone, _ = run("alone", tree_sheets(), [], 0, 300)
    lines, _ = run("with copies", tree_sheets(), [], 0, 300, copies=confirmed_sheets())
    assert lines == [alone[0], "Skipped 4,681 copies.", *alone[1:]], lines[:3]


def confirmed_tree():
    """Every continuation is confirmed, so only the one mistake is refused."""
    sheets = confirmed_sheets()
    sheets[len(sheets)][8].append(ContinuedOn(1))
    lines = join("confirmed", sheets, ["--no-lines"], 1,
                 ["Subjects (1)", "Distinct ancestors (65534)", "Refused links (1)"])
    marked = [line for line in lines if line.endswith("<- refused")]
    assert marked == [f"    Per [{len(sheets)}:8] | continued on sheet 1  <- refused"], marked


def village(title, first_link, at_both_ends=False):
    """One mistake loops through all the generations."""
    sheets = village_sheets(first_link)
    sheets[FIRST_TOP_SHEET][8].append(SameAs(1, 1))
    if at_both_ends:
        sheets[1][1].append(SameAs(FIRST_TOP_SHEET, 8))
    ancestors = WIDTH * (DEPTH - 1) * 11 + WIDTH * 14
    join(title, sheets, ["--no-lines"], 1,
         ["Subjects (200)", f"Distinct ancestors ({ancestors})", "Refused links (1)"])


def village_with_two_mistakes():
    """No link is on every loop, and all the loops are as long, so every link on one is refused."""
    sheets = village_sheets(same_as_first)
    time_limit = time_limit_for("two mistakes", sheets)
    sheets[FIRST_TOP_SHEET][8].append(SameAs(1, 1))
    sheets[FIRST_TOP_SHEET + 1][8].append(SameAs(2, 1))
    join("two mistakes", sheets, ["--no-lines"], 1,
         ["Subjects (4473)", "Distinct ancestors (80084)", "Refused links (17759)"], time_limit)


def ring():
    """The slowest shape for the search, where one loop needs every link."""
    count = 2000
    sheets = {at + 1: {1: [], 2: [ContinuedOn((at + 1) % count + 1)]} for at in range(count)}
    lines = join("ring", sheets, ["--no-lines"], 1,
                 [f"Subjects ({count})", f"Distinct ancestors ({count})", f"Refused links ({count})"])

    # When a copy's reference stops the run, all of that long section goes to standard error.
    complaints = [
        "pedigree: sheet 1 is given more than once: 1, copies/1",
        "pedigree: copies/1 has a reference that another copy lacks: no. 1 | same as sheet 3 no. 1",
        "pedigree: the links that don't depend on the copies have a loop, so correct that first:",
        *lines[lines.index(f"Refused links ({count})"):],
    ]
    copies = {1: sheets[1] | {1: [SameAs(3, 1)]}}
    printed, _ = run("ring with a copy", sheets, [], 2, 300, copies, complaints)
    assert printed == [], printed[:3]


full_tree()
copied_tree()
confirmed_tree()
village("continued", ContinuedOn)
village("cross-referenced", same_as_first)
village("written at both ends", same_as_first, at_both_ends=True)
village_with_two_mistakes()
ring()
