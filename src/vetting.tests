import ./samples { family_of }

test "the check of names rejects two people who don't fit, even with a ? between them" {
  joined = family_of(["Sheet 1; 1. Per", "Sheet 2; 1. ?", "Sheet 3; 1. Olof"])
  known = joined.chart.slots.map(slot => Names.of(slot.name))
  expect all_fit(joined, known, [0, 0, 2]) and all_fit(joined, known, [0, 1, 1])
  expect not all_fit(joined, known, [0, 1, 0]) and not all_fit(joined, known, [0, 0, 0])
}
