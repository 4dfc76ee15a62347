// What renumbering the sheets can't change. These are only proofs. They don't say which links are
// refused when some are, since nothing is proved of how the search for loops chooses them.
import ./chart { Chart, Link, Parentage }
import ./family { Family }
import ./refusals { puts_parents_higher, sound_charts_lose_no_link }
import ./sheet { Number, Place, Reference }

// Each sheet's new number, and each slot's new index.
pub spec data Renumbering { sheets: Map<Number, Number>, slots: List<Size> }

pub spec fn renumbered_place(change: Renumbering, place: Place) -> Place {
  Place { ..place, sheet: change.sheets.get(place.sheet) else place.sheet }
}

pub spec fn renumbered(change: Renumbering, reference: Reference) -> Reference {
  match reference {
    :continued_on(page) => :continued_on(change.sheets.get(page) else page)
    :same_as(place) => :same_as(renumbered_place(change, place))
  }
}

// Each entry of `before` is in `after`, with its references, under the new numbers. Its name may
// have changed too.
pub spec fn carries(change: Renumbering, before: Chart, after: Chart) -> Bool {
  change.slots.size == before.slots.size and every at, slot in before.slots {
    change.slots[at] < after.slots.size
      and after.slots[change.slots[at]].place == renumbered_place(change, slot.place)
      and every reference in slot.references {
        after.slots[change.slots[at]].references.has(renumbered(change, reference))
      }
  }
}

pub proof fn renumbering_changes_no_relationship(
  before: Family,
  after: Family,
  change: Renumbering,
  undo: Renumbering,
) {
  require carries(change, before.chart, after.chart) and carries(undo, after.chart, before.chart)
  require every at, moved in change.slots { undo.slots[moved] == at }

  // The sheets make the same statements. Swapping the arguments shows that they make no others.
  claim every up in before.chart.parentages {
    after.chart.parentages.has(Parentage {
      ..up,
      child: change.slots[up.child],
      parent: change.slots[up.parent],
    })
  }

  claim before.refused.is_empty() == after.refused.is_empty()
  claim if before.refused.is_empty() {
    every a, moved_a in change.slots {
      every b, moved_b in change.slots {
        (before.person_of[a] == before.person_of[b])
          == (after.person_of[moved_a] == after.person_of[moved_b])
      }
    }
  }

  if after.refused.is_empty() { people_are_carried(change, before, after) }
  if before.refused.is_empty() { people_are_carried(undo, after, before) }
}

proof fn statements_are_carried(change: Renumbering, before: Chart, after: Chart) {
  require carries(change, before, after)

  claim every up in before.parentages {
    after.parentages.has(Parentage {
      ..up,
      child: change.slots[up.child],
      parent: change.slots[up.parent],
    })
  }
}

proof fn link_is_carried(change: Renumbering, before: Chart, after: Chart, link: Link) {
  require carries(change, before, after) and before.links.has(link)

  claim any other in after.links {
    (other.from == change.slots[link.from] and other.to == change.slots[link.to])
      or (other.to == change.slots[link.from] and other.from == change.slots[link.to])
  }

  reference = renumbered(change, link.reference)
  prove after.slots[change.slots[link.from]].references.has(reference)
}

proof fn people_are_carried(change: Renumbering, before: Family, after: Family) {
  require carries(change, before.chart, after.chart) and after.refused.is_empty()

  claim before.refused.is_empty()
  claim every slot, person in before.person_of {
    after.person_of[change.slots[person]] == after.person_of[change.slots[slot]]
  }

  people = change.slots.map(moved => after.person_of[moved])
  rank = people.map(person => after.generation[person])

  prove every link in before.chart.links { people[link.from] == people[link.to] } by {
    link_is_carried(change, before.chart, after.chart, link)
  }

  // The statements are carried too, so the ranks from `after` put parents higher in `before`.
  statements_are_carried(change, before.chart, after.chart)
  sound_charts_lose_no_link(before, rank)
}
