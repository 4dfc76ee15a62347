"""Writes and reads single sheets of a numbered ancestor chart.

    Sheet 1
    1. Anna Lind
    2. Johan Lind | continued on sheet 2
    3. Karin Ek | same as sheet 4 no. 6

This is the older reader. It knows one sheet at a time, and doesn't follow references.
"""
import re
from dataclasses import dataclass

SPACE = " \t\r\f"
NUMBER = "([0-9]{1,18})"
HEADING = re.compile(f"Sheet {NUMBER}")
ENTRY = re.compile(rf"{NUMBER}\.(.*)")
CONTINUED_ON = re.compile(f"continued on sheet {NUMBER}")
SAME_AS = re.compile(rf"same as sheet {NUMBER} no\. {NUMBER}")


@dataclass(frozen=True)
class ContinuedOn:
    sheet: int


@dataclass(frozen=True)
class SameAs:
    sheet: int
    number: int


@dataclass(frozen=True)
class Entry:
    number: int
    name: str
    references: tuple = ()


@dataclass(frozen=True)
class Sheet:
    number: int
    entries: tuple


class SheetError(ValueError):
    """A text that isn't a sheet. Lines count from 1."""

    def __init__(self, line, problem):
        super().__init__(f"line {line}: {problem}")
        self.line = line
        self.problem = problem


def write_sheet(sheet):
    """Returns the sheet's text, or raises ValueError if it wouldn't read back as the same sheet."""
    lines = [f"Sheet {sheet.number}"]
    for entry in sheet.entries:
        fields = [f"{entry.number}. {entry.name}", *map(_write_reference, entry.references)]
        lines.append(" | ".join(fields))
    text = "\n".join(lines) + "\n"
    if read_sheet(text) != sheet:
        raise ValueError("the sheet wouldn't read back as it was written")
    return text


def _write_reference(reference):
    if isinstance(reference, ContinuedOn):
        return f"continued on sheet {reference.sheet}"
    return f"same as sheet {reference.sheet} no. {reference.number}"


def read_sheet(text):
    """Returns the Sheet that the text holds, or raises SheetError."""
    lines = [line.strip(SPACE) for line in text.removeprefix("\ufeff").split("\n")]
    rows = [(at, line) for at, line in enumerate(lines, 1) if line and not line.startswith("#")]
    heading_at, heading = rows[0] if rows else (1, "")
    numbers = _match_numbers(HEADING, heading)
    if not numbers:
        raise SheetError(heading_at, "no_heading")

    entries, line_of = [], {}
    for at, line in rows[1:]:
        entry = _read_entry(at, line)
        if entry.number in line_of:
            raise SheetError(at, "repeated_number")
        line_of[entry.number] = at
        entries.append(entry)

    if not entries:
        raise SheetError(heading_at, "no_entries")
    for number, at in line_of.items():
        if number > 1 and number // 2 not in line_of:
            raise SheetError(at, "no_child")
    return Sheet(numbers[0], tuple(entries))


def _read_entry(at, line):
    match = ENTRY.fullmatch(line)
    if not match or int(match[1]) == 0:
        raise SheetError(at, "bad_number")
    name, *references = [field.strip(SPACE) for field in match[2].split("|")]
    if not name:
        raise SheetError(at, "no_name")
    return Entry(int(match[1]), name, tuple(_read_reference(at, field) for field in references))


def _read_reference(at, field):
    for pattern, kind in [(CONTINUED_ON, ContinuedOn), (SAME_AS, SameAs)]:
        if numbers := _match_numbers(pattern, field):
            return kind(*numbers)
    raise SheetError(at, "bad_reference")


def _match_numbers(pattern, text):
    """Returns the numbers in a phrase, or None if it doesn't match or one of them is zero."""
    match = pattern.fullmatch(re.sub(f"[{SPACE}]+", " ", text))
    numbers = [int(digits) for digits in match.groups()] if match else None
    return numbers if numbers and all(numbers) else None
