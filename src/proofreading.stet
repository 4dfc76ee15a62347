// Finds the joins that look wrong, and those that look missing. It changes nothing in the family.
import ./family { Family }
import ./names { Names }

// For each person, the names of all their entries.
fn names_of_people(joined: Family) -> List<Names> {
  var names = joined.chart.slots.map(slot => Names.of(slot.name))
  for slot, person in joined.person_of {
    if slot != person { names[person] = names[person].together_with(names[slot]) }
  }

  names
}

// Everyone who has two entries whose names don't agree, in the order of their first slots.
pub fn with_different_names(joined: Family) -> List<Size> {
  names = names_of_people(joined)
  joined.people().filter(person => names[person].is_forked)
}
