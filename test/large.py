#!/usr/bin/env python3
"""Runs the built program, $PROGRAM, on large invented families that the Python module writes."""
import os
import pathlib
import random
import subprocess
import sys
import time

sys.dont_write_bytecode = True
sys.path.insert(0, str(pathlib.Path(__file__).resolve().parent.parent / "legacy"))
from pedigree_sheet import ContinuedOn, Entry, SameAs, Sheet, write_sheet

# A few mistakes may make a run this many times as long as it is without them.
MAX_SLOWDOWN = 25


def run(title, sheets, options, exit_code, time_limit):
    """Each sheet is a dict from an entry's number to its references.

    Returns the printed lines, and the seconds that the run took.
    """
    os.mkdir(title)
    for number, entries in sheets.items():
        sheet = Sheet(number, tuple(Entry(n, "Per", tuple(links)) for n, links in entries.items()))
        pathlib.Path(title, str(number)).write_text(write_sheet(sheet))

    start = time.monotonic()
    command = [os.environ["PROGRAM"], *options, *map(str, sheets)]
    try:
        ran = subprocess.run(command, cwd=title, capture_output=True, encoding="utf-8", timeout=time_limit)
    except subprocess.TimeoutExpired:
        sys.exit(f"{title}: still running after {time_limit:.0f} s")
    seconds = time.monotonic() - start
    print(f"{title}: {len(sheets)} sheets in {seconds:.1f} s")

    # A development build's runtime adds this note when a library's contract is slow to test.
    errors = [line for line in ran.stderr.splitlines() if not line.startswith("note: Testing a `require`")]
    assert (ran.returncode, errors) == (exit_code, []), (ran.returncode, errors)
    return ran.stdout.splitlines(), seconds


def join(title, sheets, options, exit_code, headings, time_limit=300):
    lines, _ = run(title, sheets, options, exit_code, time_limit)
    printed = [line for line in lines[1:] if line and not line.startswith(" ")]
    assert printed == headings, printed
    return lines


def time_limit_for(title, sound_sheets):
    _, seconds = run(f"{title}, with no mistake", sound_sheets, ["--no-lines"], 0, 300)
    return MAX_SLOWDOWN * seconds


def blank_sheet():
    return {number: [] for number in range(1, 16)}


def tree_sheets():
    """Sixteen whole generations, four to a sheet."""
    count = 1 + 8 + 64 + 512 + 4096
    sheets = {number: blank_sheet() for number in range(1, count + 1)}
    for at in range(count - 1):
        sheets[at // 8 + 1][8 + at % 8].append(ContinuedOn(at + 2))
    return sheets


def full_tree():
    """Each number has to come out exactly once."""
    lines = join("tree", tree_sheets(), [], 0,
                 ["Subjects (1)", "Distinct ancestors (65534)", "Lines of descent (65534)"])
    numbers = [int(line.split()[1].rstrip(":")) for line in lines if line.startswith("  no. ")]
    assert sorted(numbers) == list(range(2, 65536))


def confirmed_tree():
    """Each sheet says where its no. 1 came from, so only the one mistake is refused."""
    sheets = tree_sheets()
    for at in range(len(sheets) - 1):
        sheets[at + 2][1].append(SameAs(at // 8 + 1, 8 + at % 8))
    sheets[len(sheets)][8].append(ContinuedOn(1))
    lines = join("confirmed", sheets, ["--no-lines"], 1,
                 ["Subjects (1)", "Distinct ancestors (65534)", "Refused links (1)"])
    marked = [line for line in lines if line.endswith("<- refused")]
    assert marked == [f"    Per [{len(sheets)}:8] | continued on sheet 1  <- refused"], marked


WIDTH, DEPTH = 200, 30
FIRST_TOP_SHEET = WIDTH * (DEPTH - 1) + 1


def same_as_first(sheet):
    return SameAs(sheet, 1)


def village_sheets(first_link):
    """Ninety generations who marry each other, in rows of sheets that each lead to the next row."""
    rng = random.Random(1)
    sheets = {number: blank_sheet() for number in range(1, WIDTH * DEPTH + 1)}
    for at in range(WIDTH * (DEPTH - 1)):
        above = (at // WIDTH + 1) * WIDTH + 1
        sheets[at + 1][8].append(first_link(above + at % WIDTH))
        for number in range(10, 16, 2):
            sheets[at + 1][number].append(SameAs(above + rng.randrange(WIDTH), 1))
    return sheets


def village(title, first_link):
    """One mistake loops through all the generations."""
    sheets = village_sheets(first_link)
    sheets[FIRST_TOP_SHEET][8].append(SameAs(1, 1))
    ancestors = WIDTH * (DEPTH - 1) * 11 + WIDTH * 14
    join(title, sheets, ["--no-lines"], 1,
         ["Subjects (200)", f"Distinct ancestors ({ancestors})", "Refused links (1)"])


def village_with_two_mistakes():
    """No link is on every loop, and all the loops are as long, so every link on one is refused."""
    sheets = village_sheets(same_as_first)
    time_limit = time_limit_for("two mistakes", sheets)
    sheets[FIRST_TOP_SHEET][8].append(SameAs(1, 1))
    sheets[FIRST_TOP_SHEET + 1][8].append(SameAs(2, 1))
    join("two mistakes", sheets, ["--no-lines"], 1,
         ["Subjects (4473)", "Distinct ancestors (80084)", "Refused links (17759)"], time_limit)


def ring():
    """The slowest shape for the search, where one loop needs every link."""
    count = 2000
    sheets = {at + 1: {1: [], 2: [ContinuedOn((at + 1) % count + 1)]} for at in range(count)}
    join("ring", sheets, ["--no-lines"], 1,
         [f"Subjects ({count})", f"Distinct ancestors ({count})", f"Refused links ({count})"])


full_tree()
confirmed_tree()
village("continued", ContinuedOn)
village("cross-referenced", same_as_first)
village_with_two_mistakes()
ring()
