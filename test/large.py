#!/usr/bin/env python3
"""Runs the built program, $PROGRAM, on large invented families that the Python module writes."""
import os
import pathlib
import random
import subprocess
import sys
import time

sys.dont_write_bytecode = True
sys.path.insert(0, str(pathlib.Path(__file__).resolve().parent.parent / "legacy"))
from pedigree_sheet import ContinuedOn, Entry, SameAs, Sheet, write_sheet


def join(title, sheets, options, exit_code, headings):
    """Each sheet is a dict from an entry's number to its references. Returns the printed lines."""
    os.mkdir(title)
    for number, entries in sheets.items():
        sheet = Sheet(number, tuple(Entry(n, "Per", tuple(links)) for n, links in entries.items()))
        pathlib.Path(title, str(number)).write_text(write_sheet(sheet))

    start = time.monotonic()
    command = [os.environ["PROGRAM"], *options, *map(str, sheets)]
    ran = subprocess.run(command, cwd=title, capture_output=True, encoding="utf-8", timeout=300)
    print(f"{title}: {len(sheets)} sheets in {time.monotonic() - start:.1f} s")

    # A development build's runtime adds this note when a library's contract is slow to test.
    errors = [line for line in ran.stderr.splitlines() if not line.startswith("note: Testing a `require`")]
    assert (ran.returncode, errors) == (exit_code, []), (ran.returncode, errors)
    lines = ran.stdout.splitlines()
    printed = [line for line in lines[1:] if line and not line.startswith(" ")]
    assert printed == headings, printed
    return lines


def blank_sheet():
    return {number: [] for number in range(1, 16)}


def tree_sheets():
    """Sixteen whole generations, four to a sheet."""
    count = 1 + 8 + 64 + 512 + 4096
    sheets = {number: blank_sheet() for number in range(1, count + 1)}
    for at in range(count - 1):
        sheets[at // 8 + 1][8 + at % 8].append(ContinuedOn(at + 2))
    return sheets


def full_tree():
    """Each number has to come out exactly once."""
    lines = join("tree", tree_sheets(), [], 0,
                 ["Subjects (1)", "Distinct ancestors (65534)", "Lines of descent (65534)"])
    numbers = [int(line.split()[1].rstrip(":")) for line in lines if line.startswith("  no. ")]
    assert sorted(numbers) == list(range(2, 65536))


def confirmed_tree():
    """Each sheet says where its no. 1 came from, so only the one mistake is refused."""
    sheets = tree_sheets()
    for at in range(len(sheets) - 1):
        sheets[at + 2][1].append(SameAs(at // 8 + 1, 8 + at % 8))
    sheets[len(sheets)][8].append(ContinuedOn(1))
    lines = join("confirmed", sheets, ["--no-lines"], 1,
                 ["Subjects (1)", "Distinct ancestors (65534)", "Refused links (1)"])
    marked = [line for line in lines if line.endswith("<- refused")]
    assert marked == [f"    Per [{len(sheets)}:8] | continued on sheet 1  <- refused"], marked


def village(title, first_link):
    """Ninety generations who marry each other, and one mistake that loops through them all."""
    rng, width, depth = random.Random(1), 200, 30
    sheets = {number: blank_sheet() for number in range(1, width * depth + 1)}
    for at in range(width * (depth - 1)):
        above = (at // width + 1) * width + 1
        sheets[at + 1][8].append(first_link(above + at % width))
        for number in range(10, 16, 2):
            sheets[at + 1][number].append(SameAs(above + rng.randrange(width), 1))
    sheets[width * (depth - 1) + 1][8].append(SameAs(1, 1))
    ancestors = width * (depth - 1) * 11 + width * 14
    join(title, sheets, ["--no-lines"], 1,
         ["Subjects (200)", f"Distinct ancestors ({ancestors})", "Refused links (1)"])


def ring():
    """The slowest shape for the search, where one loop needs every link."""
    count = 2000
    sheets = {at + 1: {1: [], 2: [ContinuedOn((at + 1) % count + 1)]} for at in range(count)}
    join("ring", sheets, ["--no-lines"], 1,
         [f"Subjects ({count})", f"Distinct ancestors ({count})", f"Refused links ({count})"])


full_tree()
confirmed_tree()
village("continued", ContinuedOn)
village("cross-referenced", lambda sheet: SameAs(sheet, 1))
ring()
