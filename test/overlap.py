#!/usr/bin/env python3
"""Proofreads large charts that overlap, and checks that it adds little to the time of a run."""
import sys

sys.dont_write_bytecode = True
from families import run
from pedigree_sheet import ContinuedOn, SameAs

SHEETS = 400

# Proofreading may make a run this many times as long as it is without it.
MAX_SLOWDOWN = 8


def chart(first, numbers):
    """Each sheet has these entries, and its furthest father is continued on the next."""
    sheets = {first + at: {number: [] for number in numbers} for at in range(SHEETS)}
    furthest = 2 ** (max(numbers).bit_length() - 1)
    for sheet in range(first, first + SHEETS - 1):
        sheets[sheet][furthest].append(ContinuedOn(sheet + 1))
    return sheets


def two_charts(numbers):
    """One reference joins their subjects, and each generation above takes a round."""
    sheets = chart(1, numbers) | chart(SHEETS + 1, numbers)
    sheets[SHEETS + 1][1].append(SameAs(1, 1))
    return sheets


def proofread(title, sheets):
    """Returns the rows that suggest a reference."""
    plain, seconds = run(title, sheets, ["--no-lines"], 1, 300)
    options = ["--no-lines", "--proofread"]
    lines, _ = run(f"{title}, proofread", sheets, options, 1, MAX_SLOWDOWN * max(seconds, 0.5))
    assert lines[:len(plain)] == plain
    _, heading, *rows = lines[len(plain):]
    assert heading == f"References to write ({len(rows) // 2})", heading
    return rows[::2]


def second_chart_is_first(numbers):
    return [
        f"  Per [{SHEETS + sheet}:{number}] | same as sheet {sheet} no. {number}"
        for sheet in range(1, SHEETS + 1) for number in numbers if number > 1
    ]


def whole_sheets():
    numbers = range(1, 32)
    assert proofread("whole sheets", two_charts(numbers)) == second_chart_is_first(numbers)


def uneven_generations():
    """Only the first chart knows of a second, longer line to each sheet's furthest father."""
    numbers = range(1, 32)
    sheets = two_charts(numbers)
    for sheet in range(1, SHEETS + 1):
        sheets[sheet][62] = [SameAs(sheet, 16)]
    assert proofread("uneven", sheets) == second_chart_is_first(numbers)


def long_line_and_a_loop():
    """It takes 23,600 rounds, and all through them two fathers are held back for a loop."""
    numbers = [2 ** generation for generation in range(60)]
    sheets = two_charts(numbers)
    sheets[1001] = {1: [], 2: [], 4: []}
    sheets[1002] = {1: [SameAs(1001, 1)], 2: [SameAs(1001, 4)]}
    assert proofread("long line", sheets) == second_chart_is_first(numbers)


def many_fathers():
    """Every two of one person's twenty thousand fathers match."""
    sheets = {sheet: {1: [SameAs(1, 1)], 2: []} for sheet in range(1, 20_001)}
    expected = [f"  Per [{sheet}:2] | same as sheet 1 no. 2" for sheet in range(2, 20_001)]
    assert proofread("many fathers", sheets) == expected


whole_sheets()
uneven_generations()
long_line_and_a_loop()
many_fathers()
