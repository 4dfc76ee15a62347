// Works out which slots hold the same person. It sees only links, so a name can't merge anyone.
import ./chart { Link }

// Whether the two ends of every link have the same label.
pub spec fn respects(labels: [Size], links: [Link]) -> Bool {
  every link in links {
    link.from < labels.size and link.to < labels.size and labels[link.from] == labels[link.to]
  }
}

// Whether `person_of` joins only slots that a chain of links connects. Those are the slots that no
// labeling can tell apart, if it respects the links.
pub spec fn joins_only_linked(person_of: [Size], links: [Link]) -> Bool {
  every labels: List<Size> {
    if labels.size == person_of.size and respects(labels, links) {
      every slot, person in person_of { person < labels.size and labels[person] == labels[slot] }
    }
  }
}

// Returns, for each slot, the first slot that the links join it to.
pub fn merge(slot_count: Size, links: [Link]) -> List<Size> {
  require every link in links { link.from < slot_count and link.to < slot_count }

  claim result.size == slot_count
  claim every slot, person in result { person <= slot and result[person] == person }
  claim respects(result, links)
  claim joins_only_linked(result, links)

  // This is a union-find in which each slot points to itself or to an earlier slot.
  var leader = List<Size>.filled_by(slot_count, slot => slot)
  spec var first: [Size] = leader  // Only the proof keeps each slot's answer so far.
  for at, link in links {
    invariant leader.size == slot_count and ends_at_firsts(leader, first)
    invariant respects(first, links[..at])
    invariant joins_only_linked(first, links)

    from = find_first(edit leader, link.from, proof_only(first))
    to = find_first(edit leader, link.to, proof_only(first))
    leader[max(from, to)] = min(from, to)
    spec first = first.map(slot => if slot == max(from, to) { min(from, to) } else { slot })
  }

  for slot in 0..slot_count {
    invariant every done in 0..slot { leader[done] == first[done] }

    leader[slot] = leader[leader[slot]]
  }

  leader
}

// Whether following the leaders from each slot ends at that slot's `first`.
spec fn ends_at_firsts(leader: [Size], first: [Size]) -> Bool {
  leader.size == first.size and every slot in 0..leader.size {
    leader[slot] <= slot
      and first[slot] <= slot
      and first[leader[slot]] == first[slot]
      and first[first[slot]] == first[slot]
      and (leader[slot] == slot) == (first[slot] == slot)
  }
}

// Halves the path as it goes, to keep later searches short.
fn find_first(edit leader: List<Size>, slot: Size, first: ProofOnly<List<Size>>) -> Size {
  proved require slot < leader.size and ends_at_firsts(leader, first)

  claim ends_at_firsts(leader, first) and result == first[slot]

  var at = slot
  while leader[at] != at {
    leader[at] = leader[leader[at]]
    at = leader[at]
  }

  at
}
