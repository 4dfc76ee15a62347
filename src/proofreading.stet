// Finds the joins that look wrong, and those that look missing. It changes nothing in the family.
import ./chart { Link }
import ./family { Family }
import ./names { Names }
import ./trial { join_on_trial }

// For each person, the names of all their entries.
fn names_of_people(joined: Family) -> List<Names> {
  var names = joined.chart.slots.map(slot => Names.of(slot.name))
  for slot, person in joined.person_of {
    if slot != person { names[person] = names[person].together_with(names[slot]) }
  }

  names
}

// Everyone who has two entries whose names don't agree, in the order of their first slots.
pub fn with_different_names(joined: Family) -> List<Size> {
  names = names_of_people(joined)
  joined.people().filter(person => names[person].is_forked)
}

// Returns the references to write, in the order of the entries to write them at. There are none to
// be had while a link is refused, since who is who isn't settled.
pub fn suggestions(joined: Family) -> List<Link>? {
  if not joined.refused.is_empty() { return none }

  target_of = join_on_trial(joined, names_of_people(joined))
  joined.people().filter(person => target_of[person] != person).map(from => {
    to = target_of[from]
    Link { from, to, reference: :same_as(joined.chart.slots[to].place) }
  })
}
