import ./samples { sheets_of }

test "the copy that's named first is kept, in whatever order the others have their entries" {
  given = sheets_of([
    "Sheet 2; 2. Nils; 1. Per",
    "Sheet 1; 1. Anna",
    "Sheet 2; 1. Per; # From the register; 2.   Nils ",
    "Sheet 1; 1. Anna",
    "Sheet 2; 1. Per | continued on sheet 1; 2. Nils",
  ])

  expect without_copies(given) == given[..2]
}

test "a sheet with another number, name or entry isn't a copy" {
  other = each(
    "Sheet 3; 1. Per Lind; 2. Nils",
    "Sheet 2; 1. Per LIND; 2. Nils",
    "Sheet 2; 1. Per  Lind; 2. Nils",
    "Sheet 2; 1. Per Lind, b. 1790; 2. Nils",
    "Sheet 2; 1. Per Lind; 2. ?",
    "Sheet 2; 1. Nils; 2. Per Lind",
    "Sheet 2; 1. Per Lind; 3. Nils",
    "Sheet 2; 1. Per Lind",
    "Sheet 2; 1. Per Lind; 2. Nils; 3. Nils",
  )

  given = sheets_of(["Sheet 2; 1. Per Lind; 2. Nils", other])
  expect without_copies(given) == given
  expect without_copies(given.reversed()) == given.reversed()
}

test "one file that differs keeps all of its sheet's, and no other sheet's" {
  given = sheets_of([
    "Sheet 1; 1. Anna",
    "Sheet 2; 1. Per",
    "Sheet 2; 1. Per",
    "Sheet 2; 1. Pehr",
    "Sheet 2; 1. Per",
    "Sheet 1; 1. Anna",
  ])

  expect without_copies(given) == given[..5]
}
