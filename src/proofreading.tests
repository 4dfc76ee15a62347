import ./samples { family_of }

// Each suggestion as "2:2 = 1:2", with the entry to write at first.
fn suggested(sheets: [Str]) -> Text {
  joined = family_of(sheets)
  links = suggestions(joined) else return "refused"
  links.map(link => "{joined.chart.slots[link.from].place} = {link.reference.target()}").join(", ")
}

const also_anna = "1. Anna | same as sheet 1 no. 1"

test "namesakes match only as fathers, or as mothers, of one person" {
  expect suggested(["Sheet 1; 1. Anna; 2. Per", "Sheet 2; 1. Anna; 2. Per"]) == ""
  expect suggested(["Sheet 1; 1. Anna; 2. ?", "Sheet 2; {also_anna}; 3. ?"]) == ""
  expect suggested(["Sheet 1; 1. Anna; 2. Per", "Sheet 2; {also_anna}; 2. Per"]) == "2:2 = 1:2"
}

test "a name that one round adds counts in the next" {
  // The ? is Per by the time that joining the Johans makes Olof his rival.
  expect suggested([
    "Sheet 1; 1. Anna; 2. Johan; 4. ? | same as sheet 4 no. 2",
    "Sheet 2; {also_anna}; 2. Johan; 4. Olof",
    "Sheet 4; 1. Erik; 2. ?",
    "Sheet 5; 1. Erik | same as sheet 4 no. 1; 2. Per",
  ]) == "2:2 = 1:2, 5:2 = 1:4"
}

test "matches through different children make one group, which is held back as a whole" {
  expect suggested([
    "Sheet 1; 1. Anna; 2. ? | same as sheet 3 no. 2",
    "Sheet 2; {also_anna}; 2. Olof",
    "Sheet 3; 1. Erik; 2. ?",
    "Sheet 4; 1. Erik | same as sheet 3 no. 1; 2. Per",
  ]) == ""
}

test "someone with different names matches only a person who agrees with them all" {
  first = "Sheet 1; 1. Anna; 2. Per, b. 1750 | continued on sheet 3"
  third = "Sheet 3; 1. Per, b. 1790"
  expect suggested([first, "Sheet 2; {also_anna}; 2. Per", third]) == "2:2 = 1:2"
  expect suggested([first, "Sheet 2; {also_anna}; 2. Per, b. 1750", third]) == ""
}

test "a group on a loop is joined later, once another group on that loop no longer fits" {
  // The two ? and the two Karins would make a loop together.
  looped = [
    "Sheet 1; 1. Anna; 2. ?; 3. Karin; 5. Karin; 6. ?",
    "Sheet 2; {also_anna}; 2. ? | same as sheet 1 no. 6; 3. Karin | same as sheet 1 no. 5",
  ]

  expect suggested(looped) == ""

  // A round later, Erik turns out to have three fathers: Per, Olof and one of those ?.
  expect suggested([
    looped[0],
    looped[1],
    "Sheet 3; 1. Nils; 2. Erik; 4. ? | same as sheet 1 no. 2",
    "Sheet 4; 1. Nils | same as sheet 3 no. 1; 2. Erik; 4. Per",
    "Sheet 5; 1. Nils | same as sheet 3 no. 1; 2. Erik; 4. Olof",
  ]) == "1:5 = 1:3, 4:2 = 3:2, 5:2 = 3:2"
}

expect suggested([]) == ""
expect suggested(["Sheet 1; 1. Per; 2. Per | same as sheet 1 no. 1"]) == "refused"
