#!/usr/bin/env python3
"""Tests the Python module by itself."""
import pathlib
import sys
import unittest

sys.dont_write_bytecode = True
sys.path.insert(0, str(pathlib.Path(__file__).resolve().parent.parent / "legacy"))
from pedigree_sheet import ContinuedOn, Entry, SameAs, Sheet, SheetError, read_sheet, write_sheet

SHEET = Sheet(7, (
    Entry(1, "Anna Lind, b. 1851"),
    Entry(2, "Göran Lind", (ContinuedOn(2), SameAs(4, 6))),
))
TEXT = "Sheet 7\n1. Anna Lind, b. 1851\n2. Göran Lind | continued on sheet 2 | same as sheet 4 no. 6\n"


class SheetTests(unittest.TestCase):
    def test_writes_and_reads_a_sheet(self):
        self.assertEqual(write_sheet(SHEET), TEXT)
        self.assertEqual(read_sheet(TEXT), SHEET)

    def test_skips_comments_and_blank_lines(self):
        self.assertEqual(read_sheet("\ufeff# Ekeby\n\n" + TEXT.replace("\n", " \r\n")), SHEET)

    def test_says_where_a_text_is_wrong(self):
        for text, line, problem in [
            ("", 1, "no_heading"),
            ("\nSheet 0\n1. A", 2, "no_heading"),
            ("Sheet 1", 1, "no_entries"),
            ("Sheet 1\nA", 2, "bad_number"),
            ("Sheet 1\n1. | continued on sheet 2", 2, "no_name"),
            ("Sheet 1\n1. A | see sheet 2", 2, "bad_reference"),
            ("Sheet 1\n1. A\n1. B", 3, "repeated_number"),
            ("Sheet 1\n1. A\n4. B", 3, "no_child"),
        ]:
            with self.subTest(text), self.assertRaises(SheetError) as caught:
                read_sheet(text)
            self.assertEqual((caught.exception.line, caught.exception.problem), (line, problem))

    def test_never_writes_a_name_that_would_be_read_as_something_else(self):
        for name in ["", " A", "A\n2. B", "A | same as sheet 1 no. 1"]:
            with self.subTest(name), self.assertRaises(ValueError):
                write_sheet(Sheet(1, (Entry(1, name),)))


unittest.main()
