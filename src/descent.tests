import ./samples { family_of }

// Returns the number and the names of each line from the first slot that has this name.
fn lines_from(joined: Family, name: Str) -> List<Text> {
  slots = joined.chart.slots
  ancestor = slots.find_where(slot => slot.name == name) else panic("nobody has that name")
  var lines = List<Text>()
  Descent.of(joined).each_line(ancestor, line => {
    lines.push("{number_on_one_sheet(line)} {line.map(tie => slots[tie.child].name).join(" ")}")
  })

  lines
}

test "a repeated ancestor's parents are on each of the lines" {
  joined = family_of([
    "Sheet 1; 1. A; 2. B; 3. C; 4. D | continued on sheet 2; 6. D | same as sheet 1 no. 4",
    "Sheet 2; 1. D; 3. E",
  ])

  expect lines_from(joined, "E") == ["9 D B A", "13 D C A"]
  expect lines_from(joined, "A").is_empty()
}

test "an ancestor of two subjects has a line to each" {
  joined = family_of(["Sheet 1; 1. A; 2. C", "Sheet 2; 1. B; 2. C | same as sheet 1 no. 2"])
  expect lines_from(joined, "C") == ["2 A", "2 B"]
}

test "a number may be too large for one sheet" {
  var sheets = List.filled_by(64, at => "Sheet {at + 1}; 1. A; 3. A | continued on sheet {at + 2}")
  sheets.push("Sheet 65; 1. A; 2. Z")
  lines = lines_from(family_of(sheets.map(text => text[..])), "Z")
  expect lines == ["73786976294838206462" + " A".repeat(65)]  // 2^66 - 2
}

test "lines are counted even if there are too many to follow" {
  // On each sheet, no. 1's parents have the same father.
  var sheets = List.filled_by(100, at => {
    father = "A | continued on sheet {at + 2}"
    "Sheet {at + 1}; 1. A; 2. B; 3. C; 4. {father}; 6. {father}"
  })

  sheets.push("Sheet 101; 1. A; 2. Z")
  joined = family_of(sheets.map(text => text[..]))
  expect Descent.of(joined).line_counts.last() == Nat.from_u64(2).pow(100)
}
