// Finds the parent claims that can't all be true.
import ./chart { Parentage }
import ./family { Family }

// Returns the claims about each child who has several different fathers, or several mothers.
pub fn rival_parents(joined: Family) -> List<List<Parentage>> {
  groups = joined.chart.parentages.group_by(up => (joined.person_of[up.child], up.role)).values()
  groups.filter(group => {
    group.any(up => joined.person_of[up.parent] != joined.person_of[group[0].parent])
  })
}

// Returns the claims about each person who is both a father and a mother.
pub fn mixed_roles(joined: Family) -> List<List<Parentage>> {
  groups = joined.chart.parentages.group_by(up => joined.person_of[up.parent]).values()
  groups.filter(group => group.any(up => up.role != group[0].role))
}

// Returns the ties between people that are part of either kind of conflict.
pub fn disputed_ties(joined: Family) -> Set<Parentage> {
  var disputed = Set<Parentage>()
  for group in rival_parents(joined) + mixed_roles(joined) {
    for stated in group { disputed.add(joined.between_people(stated)) }
  }

  disputed
}
