// The lines of descent from each ancestor to the subjects.
import big { Nat }
import ./chart { Parentage }
import ./family { Family }

// For each person, the ties to their children. A subject has none.
pub type Descent { ties_below: List<List<Parentage>> }

pub fn Descent.of(joined: Family) -> Descent {
  var ties_below = List.filled(joined.person_of.size, List<Parentage>())
  for tie in joined.ties() { ties_below[tie.parent].push(tie) }
  Descent { ties_below }
}

// Passes each of an ancestor's lines to `visit`, as its ties from the ancestor down to a subject.
// The lines can double with each generation, so only one is kept at a time.
pub fn Descent.each_line<E>(self, ancestor: Size, visit: fn([Parentage]) fails E) {
  // Each tie that's still to be followed is kept with the length of the line above it.
  var line = List<Parentage>(), pending = List<(Size, Parentage)>()
  for tie in reverse @ties_below[ancestor] { pending.push((0, tie)) }
  while pending.pop() is some((length, tie)) {
    line.truncate(length)
    line.push(tie)
    if @ties_below[tie.child].is_empty() { visit(line) }
    for next in reverse @ties_below[tie.child] { pending.push((line.size, next)) }
  }
}

// Returns the number of lines from each person, without following them. A subject counts as one.
pub fn Descent.line_counts(self, joined: Family) -> List<Nat> {
  var counts = List.filled(@ties_below.size, Nat.zero())
  for person in joined.people().sorted_by(person => joined.generation[person]) {
    var count = Nat.from_u64(if joined.is_subject(person) { 1 } else { 0 })
    for tie in @ties_below[person] { count = count.add(counts[tie.child]) }
    counts[person] = count
  }

  counts
}

// Returns the number that a line's ancestor would have if all the sheets were one. In binary it's a
// 1 for the subject, and then a 0 for each father and a 1 for each mother on the way up.
pub fn number_on_one_sheet(line: [Parentage]) -> Nat {
  var limbs = List.filled(line.size / 64 + 1, u64(0))
  for bit in 0..=line.size {
    if bit == line.size or line[bit].role is :mother { limbs[bit / 64] |= u64(1) << (bit % 64) }
  }

  Nat.from_limbs(limbs)
}
