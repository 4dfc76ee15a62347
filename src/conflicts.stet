// Finds the parent claims that can't all be true.
import ./chart { Parentage }
import ./family { Family }

// Two statements give one child different fathers, or different mothers.
spec fn are_rivals(person_of: [Size], a: Parentage, b: Parentage) -> Bool {
  person_of[a.child] == person_of[b.child]
    and a.role == b.role
    and person_of[a.parent] != person_of[b.parent]
}

// Two statements make one person a father and a mother.
spec fn mix_roles(person_of: [Size], a: Parentage, b: Parentage) -> Bool {
  person_of[a.parent] == person_of[b.parent] and a.role != b.role
}

// Returns the claims about each child who has several different fathers, or several mothers.
pub fn rival_parents(joined: Family) -> List<List<Parentage>> {
  claim every a in joined.chart.parentages {
    every b in joined.chart.parentages {
      if are_rivals(joined.person_of, a, b) {
        any group in result { group.has(a) and group.has(b) }
      }
    }
  }

  groups = joined.chart.parentages.group_by(up => (joined.person_of[up.child], up.role)).values()
  groups.filter(group => {
    group.any(up => joined.person_of[up.parent] != joined.person_of[group[0].parent])
  })
}

// Returns the claims about each person who is both a father and a mother.
pub fn mixed_roles(joined: Family) -> List<List<Parentage>> {
  claim every a in joined.chart.parentages {
    every b in joined.chart.parentages {
      if mix_roles(joined.person_of, a, b) {
        any group in result { group.has(a) and group.has(b) }
      }
    }
  }

  groups = joined.chart.parentages.group_by(up => joined.person_of[up.parent]).values()
  groups.filter(group => group.any(up => up.role != group[0].role))
}

// Returns the ties between people that are part of either kind of conflict.
pub fn disputed_ties(joined: Family) -> Set<Parentage> {
  var disputed = Set<Parentage>()
  for group in rival_parents(joined) + mixed_roles(joined) {
    for stated in group { disputed.add(joined.between_people(stated)) }
  }

  disputed
}
