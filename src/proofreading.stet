// Finds the joins that look wrong, and those that look missing. It changes nothing in the family.
import ./chart { Link }
import ./family { Family }
import ./names { Names, agree, covers, key }
import ./trial { join_on_trial }
import ./vetting { has_everyones_names, is_harmless, vet }

pub spec fn has_different_names(joined: Family, person: Int) -> Bool {
  any a, first in joined.chart.slots {
    any b, second in joined.chart.slots {
      joined.person_of[a] == person
        and joined.person_of[b] == person
        and not agree(first.name, second.name)
    }
  }
}

// For each person, the names of all their entries.
fn names_of_people(joined: Family) -> List<Names> {
  claim has_everyones_names(result, joined)
  claim every person in joined.person_of {
    result[person].is_forked == has_different_names(joined, person)
  }

  slots = joined.chart.slots
  var names = slots.map(slot => Names.of(slot.name))
  for slot, person in joined.person_of {
    invariant names.size == slots.size
    invariant every later in slot..slots.size {
      names[later].stem == key(slots[later].name) and not names[later].is_forked
    }

    invariant every done in 0..slot { covers(names[joined.person_of[done]], key(slots[done].name)) }
    invariant every other in joined.person_of {
      if names[other].is_forked {
        has_different_names(joined, other)
      } else {
        any at, entry in slots {
          joined.person_of[at] == other and names[other].stem == key(entry.name)
        }
      }
    }

    if slot != person { names[person] = names[person].together_with(names[slot]) }
  }

  names
}

// Everyone who has two entries whose names don't agree, in the order of their first slots.
pub fn with_different_names(joined: Family) -> List<Size> {
  claim every person in result { has_different_names(joined, person) }
  claim every person in joined.person_of {
    if has_different_names(joined, person) { result.has(person) }
  }

  claim every at in 1..result.size { result[at - 1] < result[at] }

  names = names_of_people(joined)
  joined.people().filter(person => names[person].is_forked)
}

// Returns the references to write, in the order of the entries to write them at. There are none to
// be had while a link is refused, since who is who isn't settled.
pub fn suggestions(joined: Family) -> List<Link>? {
  claim (result is none) == not joined.refused.is_empty()
  claim if result is some(links) { is_harmless(links, joined) }

  if not joined.refused.is_empty() { return none }

  names = names_of_people(joined)
  target_of = join_on_trial(joined, names)
  var links = List<Link>()
  for from in joined.people() {
    to = target_of[from]
    if to != from {
      links.push(Link { from, to, reference: :same_as(joined.chart.slots[to].place) })
    }
  }

  vet(links, joined, names)
  links
}
