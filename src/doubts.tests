import ./samples { sheets_of }

fn doubt_about(given: [Sheet]) -> Mention? {
  _ = settle_copies(given) catch Doubt(doubt) { return doubt.mention }
  none
}

// Whether there's a doubt mustn't depend on the order of the files, so this tries them backwards
// too.
fn doubt_in(texts: [Str]) -> Text? {
  given = sheets_of(texts)
  found = doubt_about(given)
  expect (doubt_about(given.reversed()) is none) == (found is none)
  found.map(mention => "file {mention.file}: {mention.from} | {mention.reference}")
}

test "a link that only one copy has is in doubt" {
  expect doubt_in([
    "Sheet 1; 1. Anna; 2. Per",
    "Sheet 2; 1. Per",
    "Sheet 1; 1. Anna; 2. Per | continued on sheet 2",
  ]) == "file 2: 1:2 | continued on sheet 2"
}

test "so is one that a copy writes twice, or that's at another entry in the other copy" {
  twice = "Sheet 1; 1. Anna; 2. Per | continued on sheet 2 | continued on sheet 2; 3. Karin"
  other = each(
    "Sheet 1; 1. Anna; 2. Per; 3. Karin",
    "Sheet 1; 1. Anna; 2. Per; 3. Karin | continued on sheet 2",
  )
  expect doubt_in([twice, other, "Sheet 2; 1. ?"]) == "file 0: 1:2 | continued on sheet 2"
}

test "so is a reference to a missing entry, unless every copy has it" {
  loose = "Sheet 1; 1. Anna | continued on sheet 9"
  expect doubt_in([loose, loose, "Sheet 1; 1. Anna"]) == "file 0: 1:1 | continued on sheet 9"
  expect doubt_in([loose, "{loose} | continued on sheet 9"]) is none
}

test "so is a link that each of two sheets has in only one copy" {
  expect doubt_in([
    "Sheet 1; 1. Anna; 2. Per | same as sheet 2 no. 1",
    "Sheet 1; 1. Anna; 2. Per",
    "Sheet 2; 1. Per",
    "Sheet 2; 1. Per | same as sheet 1 no. 2",
  ]) == "file 0: 1:2 | same as sheet 2 no. 1"
}

const looping = "Sheet 9; 1. Olof; 2. Olof | continued on sheet 9"

test "a link's order, repeats and end don't matter, nor a reference to its own entry" {
  expect doubt_in([
    "Sheet 1; 1. A; 2. B; 3. C; 4. D | same as sheet 1 no. 6 | continued on sheet 2; 6. D",
    "Sheet 1; 1. A; 2. B; 3. C; 4. D | continued on sheet 2 | same as sheet 1 no. 6; 6. D",
    "Sheet 1; 1. A; 2. B; 3. C; 4. D | continued on sheet 2; 6. D | same as sheet 1 no. 4",
    "Sheet 2; 1. D | same as sheet 3 no. 1 | same as sheet 3 no. 1",
    "Sheet 2; 1. D | continued on sheet 2",
    "Sheet 3; 1. D | same as sheet 2 no. 1",
    looping,
  ]) is none
}

test "each family's copy may confirm its own continuation, while no link is refused" {
  sheets: List<Str> = [
    "Sheet 1; 1. Anna; 2. Per | continued on sheet 2",
    "Sheet 2; 1. Per | same as sheet 1 no. 2",
    "Sheet 3; 1. Karin; 2. Per | continued on sheet 2",
    "Sheet 2; 1. Per | same as sheet 3 no. 2",
  ]

  expect doubt_in(sheets) is none
  expect doubt_in(sheets + [looping]) == "file 1: 2:1 | same as sheet 1 no. 2"
}

test "a confirmation that would save a continuation from being refused is in doubt" {
  expect doubt_in([
    "Sheet 1; 1. Anna; 2. Johan | continued on sheet 2",
    "Sheet 2; 1. Johan; 2. Per | continued on sheet 1",
    "Sheet 2; 1. Johan | same as sheet 1 no. 2; 2. Per | continued on sheet 1",
  ]) == "file 2: 2:1 | same as sheet 1 no. 2"
}
