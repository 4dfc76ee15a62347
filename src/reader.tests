test "a sheet has a number, and entries with names and references" {
  text = "Sheet 7\n1. Anna Lind, b. 1851\n3. Märta | continued on sheet 2 | same as sheet 4 no. 6\n"
  references: List<Reference> = [:continued_on(2), :same_as(Place { sheet: 4, number: 6 })]
  expect read_sheet(text) == Sheet {
    number: 7,
    entries: [
      Entry { number: 1, name: "Anna Lind, b. 1851" },
      Entry { number: 3, name: "Märta", references },
    ],
  }
}

test "comments, blank lines, spacing and a byte-order mark are skipped" {
  expect read_sheet("\u{feff}# Ekeby\r\n\r\n Sheet\t07\r\n  1.A|continued  on sheet 2 \r\n")
    == read_sheet("Sheet 7\n1. A | continued on sheet 2")
}

test "a parent may be written before the child" {
  expect read_sheet("Sheet 1\n2. B\n1. A").entries.map(entry => Int(entry.number)) == [2, 1]
}

expect read_sheet("Sheet 999999999999999999\n1. A").number == 999_999_999_999_999_999

expect read_sheet("Sheet 1000000000000000000\n1. A") fails Malformed {
  line: 1,
  problem: :no_heading,
}

expect read_sheet("") fails Malformed { line: 1, problem: :no_heading }
expect read_sheet("\nSheet 0\n1. A") fails Malformed { line: 2, problem: :no_heading }
expect read_sheet("Sheet 1") fails Malformed { line: 1, problem: :no_entries }
expect read_sheet("Sheet 1\n+1. A") fails Malformed { line: 2, problem: :bad_number }
expect read_sheet("Sheet 1\n1. A\nSheet 2") fails Malformed { line: 3, problem: :bad_number }
expect read_sheet("Sheet 1\n1. |") fails Malformed { line: 2, problem: :no_name }
expect read_sheet("Sheet 1\n1. A |") fails Malformed { line: 2, problem: :bad_reference }
expect read_sheet("Sheet 1\n1. A\n01. B") fails Malformed { line: 3, problem: :repeated_number }
expect read_sheet("Sheet 1\n1. A\n2. B\n6. C") fails Malformed { line: 4, problem: :no_child }
expect read_sheet("Sheet 1\n2. B") fails Malformed { line: 2, problem: :no_child }
