import ./samples { family_of }

fn Family.names(self) -> Text { @people().map(person => @chart.slots[person].name).join(" ") }

fn Family.subject_names(self) -> Text {
  @people().filter(person => @is_subject(person)).map(person => @chart.slots[person].name).join(" ")
}

test "namesakes stay apart" {
  joined = family_of(["Sheet 1; 1. A; 2. A", "Sheet 2; 1. A; 2. A"])
  expect joined.names() == "A A A A" and joined.subject_names() == "A A"
}

test "a chain of references makes one person, however the name is spelled" {
  joined = family_of([
    "Sheet 1; 1. A; 2. B; 3. C; 4. Per | continued on sheet 2; 6. Pehr | same as sheet 2 no. 1",
    "Sheet 2; 1. Petrus; 2. D",
  ])

  expect joined.names() == "A B C Per D" and joined.subject_names() == "A"
}

test "a tie that two sheets state is one tie" {
  joined = family_of([
    "Sheet 1; 1. A | continued on sheet 2; 2. B",
    "Sheet 2; 1. A; 2. B | same as sheet 1 no. 2",
  ])

  expect joined.ties() == [Tie { child: 0, parent: 1, role: :father }]
}

test "a refused link joins nobody" {
  joined = family_of(["Sheet 1; 1. A; 2. B; 4. C | same as sheet 1 no. 1"])
  expect joined.names() == "A B C" and joined.loops.size == 1
}

expect family_of([]).names() == ""
