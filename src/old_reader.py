"""The Python side of old_reader.stet, which converts between the old module's types and Stet's."""
import pedigree_sheet as old
from stet import Entry, Malformed, Place, Problem, Reference, Sheet


def read(text):
    try:
        sheet = old.read_sheet(text)
    except old.SheetError as error:
        raise Malformed(error.line, Problem(error.problem)) from None
    return Sheet(sheet.number, [
        Entry(entry.number, entry.name, list(map(from_old_reference, entry.references)))
        for entry in sheet.entries
    ])


def write(sheet):
    return old.write_sheet(old.Sheet(sheet.number, tuple(
        old.Entry(entry.number, entry.name, tuple(map(to_old_reference, entry.references)))
        for entry in sheet.entries
    )))


def from_old_reference(reference):
    match reference:
        case old.ContinuedOn(sheet):
            return Reference.continued_on(sheet)
        case old.SameAs(sheet, number):
            return Reference.same_as(Place(sheet, number))


def to_old_reference(reference):
    match reference:
        case Reference.continued_on(sheet):
            return old.ContinuedOn(sheet)
        case Reference.same_as(place):
            return old.SameAs(place.sheet, place.number)
