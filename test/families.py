"""Helpers for the scripts that run the built program, $PROGRAM, on large families."""
import os
import pathlib
import random
import subprocess
import sys
import time

sys.path.insert(0, str(pathlib.Path(__file__).resolve().parent.parent / "legacy"))
from pedigree_sheet import Entry, SameAs, Sheet, write_sheet

# A few mistakes may make a run this many times as long as it is without them.
MAX_SLOWDOWN = 25


def write_folder(folder, sheets):
    os.mkdir(folder)
    for number, entries in sheets.items():
        sheet = Sheet(number, tuple(Entry(n, "Per", tuple(links)) for n, links in entries.items()))
        pathlib.Path(folder, str(number)).write_text(write_sheet(sheet))


def run(title, sheets, options, exit_code, time_limit, copies=None, complaints=()):
    """Each sheet is a dict from an entry's number to its references. Any copies are named last.

    Standard error has to have just the complaints. Returns the printed lines, and the seconds
    that the run took.
    """
    write_folder(title, sheets)
    command = [os.environ["PROGRAM"], *options, *map(str, sheets)]
    if copies:
        write_folder(f"{title}/copies", copies)
        command += [f"copies/{number}" for number in copies]

    start = time.monotonic()
    try:
        ran = subprocess.run(command, cwd=title, capture_output=True, encoding="utf-8", timeout=time_limit)
    except subprocess.TimeoutExpired:
        sys.exit(f"{title}: still running after {time_limit:.0f} s")
    seconds = time.monotonic() - start
    print(f"{title}: {len(sheets)} sheets in {seconds:.1f} s")

    # A development build's runtime adds this note when a library's contract is slow to test.
    errors = [line for line in ran.stderr.splitlines() if not line.startswith("note: Testing a `require`")]
    assert (ran.returncode, errors) == (exit_code, list(complaints)), (ran.returncode, errors)
    return ran.stdout.splitlines(), seconds


def time_limit_for(title, sound_sheets):
    _, seconds = run(f"{title}, with no mistake", sound_sheets, ["--no-lines"], 0, 300)
    return MAX_SLOWDOWN * seconds


def blank_sheet():
    return {number: [] for number in range(1, 16)}


WIDTH, DEPTH = 200, 30
FIRST_TOP_SHEET = WIDTH * (DEPTH - 1) + 1


def same_as_first(sheet):
    return SameAs(sheet, 1)


def village_sheets(first_link):
    """Ninety generations who marry each other, in rows of sheets that each lead to the next row."""
    rng = random.Random(1)
    sheets = {number: blank_sheet() for number in range(1, WIDTH * DEPTH + 1)}
    for at in range(WIDTH * (DEPTH - 1)):
        above = (at // WIDTH + 1) * WIDTH + 1
        sheets[at + 1][8].append(first_link(above + at % WIDTH))
        for number in range(10, 16, 2):
            sheets[at + 1][number].append(SameAs(above + rng.randrange(WIDTH), 1))
    return sheets
