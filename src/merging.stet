// Works out which slots hold the same person. It sees only links, so a name can't merge anyone.
import ./chart { Link }

// Returns, for each slot, the first slot that the links join it to.
pub fn merge(slot_count: Size, links: [Link]) -> List<Size> {
  require every link in links { link.from < slot_count and link.to < slot_count }

  // This is a union-find in which each slot points to itself or to an earlier slot.
  var leader = List<Size>.filled_by(slot_count, slot => slot)
  for link in links {
    from = find_first(edit leader, link.from)
    to = find_first(edit leader, link.to)
    leader[max(from, to)] = min(from, to)
  }

  for slot in 0..slot_count { leader[slot] = leader[leader[slot]] }
  leader
}

// Halves the path as it goes, to keep later searches short.
fn find_first(edit leader: List<Size>, slot: Size) -> Size {
  var at = slot
  while leader[at] != at {
    leader[at] = leader[leader[at]]
    at = leader[at]
  }

  at
}
