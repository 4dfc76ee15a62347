// Finds the parent claims that can't all be true.
import ./chart { Parentage }
import ./family { Family, Tie, tie_of }

// Two statements give one child different fathers, or different mothers.
pub spec fn are_rivals(person_of: [Size], a: Parentage, b: Parentage) -> Bool {
  person_of[a.child] == person_of[b.child]
    and a.role == b.role
    and person_of[a.parent] != person_of[b.parent]
}

// Two statements make one person a father and a mother.
pub spec fn mix_roles(person_of: [Size], a: Parentage, b: Parentage) -> Bool {
  person_of[a.parent] == person_of[b.parent] and a.role != b.role
}

// Another statement can't be true together with this one.
pub spec fn is_disputed(joined: Family, a: Parentage) -> Bool {
  any b in joined.chart.parentages {
    are_rivals(joined.person_of, a, b) or mix_roles(joined.person_of, a, b)
  }
}

pub spec fn are_stated(joined: Family, group: [Parentage]) -> Bool {
  group.size > 0 and every up in group {
    joined.chart.parentages.has(up)
      and up.child < joined.person_of.size
      and up.parent < joined.person_of.size
  }
}

// The statements are all about one child and one role, and each has a rival among them.
pub spec fn is_rivalry(joined: Family, group: [Parentage]) -> Bool {
  are_stated(joined, group) and every a in group {
    joined.person_of[a.child] == joined.person_of[group[0].child]
      and a.role == group[0].role
      and any b in group { are_rivals(joined.person_of, a, b) }
  }
}

// The statements are all about one parent, and each has another with the other role.
pub spec fn is_mix_up(joined: Family, group: [Parentage]) -> Bool {
  are_stated(joined, group) and every a in group {
    joined.person_of[a.parent] == joined.person_of[group[0].parent]
      and any b in group { mix_roles(joined.person_of, a, b) }
  }
}

// Returns the claims about each child who has several different fathers, or several mothers.
pub fn rival_parents(joined: Family) -> List<List<Parentage>> {
  claim every a in joined.chart.parentages {
    every b in joined.chart.parentages {
      if are_rivals(joined.person_of, a, b) {
        any group in result { group.has(a) and group.has(b) }
      }
    }
  }

  claim every group in result { is_rivalry(joined, group) }

  groups = joined.chart.parentages.group_by(up => (joined.person_of[up.child], up.role)).values()
  groups.filter(group => {
    group.any(up => joined.person_of[up.parent] != joined.person_of[group[0].parent])
  })
}

// Returns the claims about each person who is both a father and a mother.
pub fn mixed_roles(joined: Family) -> List<List<Parentage>> {
  claim every a in joined.chart.parentages {
    every b in joined.chart.parentages {
      if mix_roles(joined.person_of, a, b) {
        any group in result { group.has(a) and group.has(b) }
      }
    }
  }

  claim every group in result { is_mix_up(joined, group) }

  groups = joined.chart.parentages.group_by(up => joined.person_of[up.parent]).values()
  groups.filter(group => group.any(up => up.role != group[0].role))
}

// Returns the ties between people that are part of either kind of conflict.
pub fn disputed_ties(joined: Family) -> Set<Tie> {
  claim every stated in joined.chart.parentages {
    result.has(tie_of(joined.person_of, stated)) == is_disputed(joined, stated)
  }

  groups = rival_parents(joined) + mixed_roles(joined)
  prove every group in groups {
    are_stated(joined, group) and every stated in group { is_disputed(joined, stated) }
  }

  prove every stated in joined.chart.parentages {
    if is_disputed(joined, stated) {
      any group in groups { group.has(stated) }
    }
  }

  statements = groups.flat_map(group => group)
  prove every stated in statements {
    joined.chart.parentages.has(stated) and is_disputed(joined, stated)
  }

  prove every stated in joined.chart.parentages {
    if is_disputed(joined, stated) { statements.has(stated) }
  }

  Set.of(statements.map(stated => joined.between_people(stated)))
}
