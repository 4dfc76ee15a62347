import ./samples { family_of }

// Returns the places of the parents in each group.
fn places(joined: Family, groups: [List<Parentage>]) -> List<Text> {
  groups.map(group => group.map(up => "{joined.chart.slots[up.parent].place}").join(" "))
}

test "two fathers conflict even under one name, and mothers who are linked don't" {
  joined = family_of([
    "Sheet 1; 1. A | continued on sheet 2; 2. B; 3. C",
    "Sheet 2; 1. A; 2. B; 3. C | same as sheet 1 no. 3",
  ])

  expect places(joined, rival_parents(joined)) == ["1:2 2:2"]
  expect mixed_roles(joined).is_empty() and disputed_ties(joined).size == 2
}

test "a father from one sheet and a mother from another don't conflict" {
  joined = family_of(["Sheet 1; 1. A | continued on sheet 2; 2. B", "Sheet 2; 1. A; 3. C"])
  expect disputed_ties(joined).is_empty()
}

test "a father who is also a mother is a conflict" {
  joined = family_of(["Sheet 1; 1. A; 2. B; 3. C; 4. D; 7. D | same as sheet 1 no. 4"])
  expect places(joined, mixed_roles(joined)) == ["1:4 1:7"]
  expect rival_parents(joined).is_empty() and disputed_ties(joined).size == 2
}
