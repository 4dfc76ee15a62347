import ./samples { chart_of }

test "slots are in order, however the sheets were given" {
  found = chart_of(["Sheet 10; 3. C; 1. B", "Sheet 9; 1. A"])
  expect found.slots.map(slot => "{slot.place} {slot.name}") == ["9:1 A", "10:1 B", "10:3 C"]
}

test "a father has twice the number and a mother the next, on their own sheet" {
  found = chart_of(["Sheet 1; 1. A; 3. B; 6. C; 7. D", "Sheet 2; 1. E; 2. F"])
  told = found.parentages.map(each_one => {
    "{found.slots[each_one.parent].name} {each_one.role.name} {found.slots[each_one.child].name}"
  })

  expect told == ["B mother A", "C father B", "D mother B", "F father E"]
}

test "a continuation leads to no. 1, and a cross-reference to its number" {
  found = chart_of([
    "Sheet 1; 1. A; 2. B | continued on sheet 2; 3. C | same as sheet 2 no. 3",
    "Sheet 2; 1. B; 3. C",
  ])

  expect found.links.map(link => (Int(link.from), Int(link.to))) == [(1, 3), (2, 4)]
  expect found.loose_ends.is_empty()
}

test "references of one kind between two entries are one link, and the other kind is another" {
  found = chart_of([
    "Sheet 1; 1. A | continued on sheet 2 | same as sheet 2 no. 1 | continued on sheet 2",
    "Sheet 2; 1. A | continued on sheet 1 | continued on sheet 1",
  ])

  expect found.links == [
    Link { from: 0, to: 1, reference: :continued_on(2), reply: :continued_on(1) },
    Link { from: 0, to: 1, reference: :same_as(Place { sheet: 2, number: 1 }) },
  ]
}

test "a reference to a missing sheet or number is a loose end" {
  found = chart_of(["Sheet 1; 1. A | continued on sheet 2 | same as sheet 1 no. 2"])
  expect found.links.is_empty()
  expect found.loose_ends.map(end => "{end.reference.target()}") == ["2:1", "1:2"]
}
