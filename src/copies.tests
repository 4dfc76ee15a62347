import ./samples { sheets_of }

test "the copy that's named first is kept, in whatever order the others have their entries" {
  given = sheets_of([
    "Sheet 2; 2. Nils; 1. Per",
    "Sheet 1; 1. Anna",
    "Sheet 2; 1. Per; # From the register; 2.   Nils ",
    "Sheet 1; 1. Anna",
    "Sheet 2; 1. Per | continued on sheet 1; 2. Nils",
  ])

  expect differing_sheet(given) is none and first_copies(given) == given[..2]
}

test "a sheet with another number isn't a copy" {
  given = sheets_of(["Sheet 2; 1. Per Lind; 2. Nils", "Sheet 3; 1. Per Lind; 2. Nils"])
  expect settle_copies(given) == given
  expect settle_copies(given.reversed()) == given.reversed()
}

test "nor is one with another name or entry" {
  other = each(
    "Sheet 2; 1. Per LIND; 2. Nils",
    "Sheet 2; 1. Per  Lind; 2. Nils",
    "Sheet 2; 1. Per Lind, b. 1790; 2. Nils",
    "Sheet 2; 1. Per Lind; 2. ?",
    "Sheet 2; 1. Nils; 2. Per Lind",
    "Sheet 2; 1. Per Lind; 3. Nils",
    "Sheet 2; 1. Per Lind",
    "Sheet 2; 1. Per Lind; 2. Nils; 3. Nils",
  )

  given = sheets_of(["Sheet 2; 1. Per Lind; 2. Nils", other])
  expect settle_copies(given) fails FilesDiffer { number: 2 }
  expect settle_copies(given.reversed()) fails FilesDiffer { number: 2 }
}

test "one file that differs is found among copies, and only its sheet is named" {
  given = sheets_of([
    "Sheet 1; 1. Anna",
    "Sheet 2; 1. Per",
    "Sheet 2; 1. Per",
    "Sheet 2; 1. Pehr",
    "Sheet 2; 1. Per",
    "Sheet 1; 1. Anna",
  ])

  expect settle_copies(given) fails FilesDiffer { number: 2 }
  expect settle_copies([given[0], given[5]] + given[1..5]) fails FilesDiffer { number: 2 }
}

expect settle_copies(sheets_of(["Sheet 4; 1. A", "Sheet 4; 1. B"])) fails FilesDiffer { number: 4 }
