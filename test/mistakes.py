#!/usr/bin/env python3
"""Draws a few mistakes of each kind into large families, and checks that they cost little time."""
import copy
import random
import sys

sys.dont_write_bytecode = True
from families import run, same_as_first, time_limit_for, village_sheets
from pedigree_sheet import ContinuedOn, SameAs


def continued_village():
    """Continuations are settled apart from cross-references, so this one has nothing else."""
    return {
        number: {n: [ContinuedOn(link.sheet) for link in links] for n, links in entries.items()}
        for number, entries in village_sheets(same_as_first).items()
    }


def common_father():
    """Twenty thousand subjects have one father, whose own father is on the last sheet."""
    last = 20_001
    sheets = {number: {1: [], 2: [SameAs(last, 1)]} for number in range(1, last)}
    return sheets | {last: {1: [], 2: []}}


def add_cross_reference(sheets, ancestor, descendant):
    sheets[ancestor[0]][ancestor[1]].append(SameAs(descendant, 1))


def add_at_both_ends(sheets, ancestor, descendant):
    add_cross_reference(sheets, ancestor, descendant)
    sheets[descendant][1].append(SameAs(*ancestor))


def add_continuation(sheets, ancestor, descendant):
    sheets[ancestor[0]][ancestor[1]].append(ContinuedOn(descendant))


def draw_ancestor(sheets, descendant, rng):
    """Returns the place of an ancestor of that sheet's no. 1, up to 20 sheets away."""
    sheet = descendant
    for _ in range(rng.randint(10, 20)):
        above = [link.sheet for links in sheets[sheet].values() for link in links]
        sheet = rng.choice(above or [sheet])
    return sheet, rng.choice([number for number in sheets[sheet] if number > 1])


def check(title, sound, kinds):
    rng = random.Random(title)
    time_limit = time_limit_for(title, sound)
    for add_mistake in kinds:
        sheets = copy.deepcopy(sound)
        for descendant in rng.sample(range(1, len(sound) // 3), rng.randint(2, 6)):
            add_mistake(sheets, draw_ancestor(sound, descendant, rng), descendant)
        lines, _ = run(f"{title}, {add_mistake.__name__}", sheets, ["--no-lines"], 1, time_limit)
        assert any(line.endswith("<- refused") for line in lines)


check("village", village_sheets(same_as_first), [add_cross_reference, add_at_both_ends])
check("continued village", continued_village(), [add_continuation, add_at_both_ends])
check("common father", common_father(), [add_cross_reference, add_continuation])
