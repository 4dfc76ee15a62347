// The lines of descent from each ancestor to the subjects.
import big { Nat }
import ./chart { Parentage }
import ./family { Family, tie_of }

pub type Descent {
  pub readonly ties_below: List<List<Parentage>>,  // for each person. A subject has none.
  pub readonly line_counts: List<Nat>,             // for each person. A subject counts as one.
}
  claim is_by_parent(@ties_below)
  claim @line_counts.size == @ties_below.size
  claim every person, ties in @ties_below {
    @line_counts[person].value() == lines_through(ties, @line_counts)
  }

// Each tie is under its parent, once.
pub spec fn is_by_parent(ties_below: [List<Parentage>]) -> Bool {
  every person, ties in ties_below {
    every at, tie in ties {
      tie.parent == person
        and tie.child < ties_below.size
        and every earlier in 0..at { ties[earlier] != tie }
    }
  }
}

pub spec fn lines_through(ties: [Parentage], counts: [Nat]) -> Int {
  if ties.size == 0 { 1 } else { ties.sum(tie => count_of_child(counts, tie)) }
}

pub spec fn count_of_child(counts: [Nat], tie: Parentage) -> Int {
  if counts.get(tie.child) is some(count) { count.value() } else { 0 }
}

// It has the tie of each statement on the sheets, and no others.
pub spec fn has_the_ties(ties_below: [List<Parentage>], joined: Family) -> Bool {
  ties_below.size == joined.person_of.size
    and (every stated in joined.chart.parentages {
      ties_below[joined.person_of[stated.parent]].has(tie_of(joined.person_of, stated))
    })
    and every ties in ties_below {
      every tie in ties {
        any stated in joined.chart.parentages { tie == tie_of(joined.person_of, stated) }
      }
    }
}

pub fn Descent.of(joined: Family) -> Descent {
  claim has_the_ties(result.ties_below, joined)

  ties_below = by_parent(joined.ties(), joined.person_of.size)
  Descent { line_counts: count_lines(ties_below, joined), ties_below }
}

fn by_parent(ties: [Parentage], size: Size) -> List<List<Parentage>> {
  proved require every tie in ties {
    tie.child < size and tie.parent < size and ties.count_of(tie) == 1
  }

  claim result.size == size and is_by_parent(result)
  claim every tie in ties { result[tie.parent].has(tie) }
  claim every below in result {
    every tie in below { ties.has(tie) }
  }

  var ties_below = List.filled(size, List<Parentage>())
  for at, tie in ties {
    invariant every below in ties_below {
      every done in below { ties[..at].has(done) }
    }

    ties_below[tie.parent].push(tie)
  }

  ties_below
}

// Counts each person's lines without following them.
fn count_lines(ties_below: [List<Parentage>], joined: Family) -> List<Nat> {
  proved require is_by_parent(ties_below) and has_the_ties(ties_below, joined)

  claim result.size == ties_below.size
  claim every person, ties in ties_below { result[person].value() == lines_through(ties, result) }

  var counts = List.filled(ties_below.size, Nat.from_u64(1))
  children_first = joined.people().sorted_by(person => joined.generation[person])
  prove every person, ties in ties_below {
    every tie in ties { joined.generation[tie.child] < joined.generation[person] }
  }

  prove every person, ties in ties_below { ties.is_empty() or children_first.has(person) }
  prove every later in 0..children_first.size {
    every earlier in 0..later {
      joined.generation[children_first[earlier]] <= joined.generation[children_first[later]]
    }
  }

  for at, person in children_first {
    invariant counts.size == ties_below.size
    invariant every other, ties in ties_below {
      if ties.is_empty() or children_first[..at].has(other) {
        counts[other].value() == lines_through(ties, counts)
      }
    }

    if ties_below[person].is_empty() { continue }

    var count = Nat.zero()
    for done, tie in ties_below[person] {
      invariant count.value()
        == ties_below[person][..done].sum(each_tie => count_of_child(counts, each_tie))

      count = count.add(counts[tie.child])
    }

    spec before = counts
    counts[person] = count
    prove every other, ties in ties_below {
      if joined.generation[other] <= joined.generation[person] {
        lines_through(ties, counts) == lines_through(ties, before)
      }
    } by {
      sum_same(ties, tie => count_of_child(counts, tie), tie => count_of_child(before, tie))
    }
  }

  counts
}

// Passes each of an ancestor's lines to `visit`, as its ties from the ancestor down to a subject.
// The lines can double with each generation, so only one is kept at a time.
pub fn Descent.each_line<E>(self, ancestor: Size, visit: fn([Parentage]) fails E) {
  // Each tie that's still to be followed is kept with the length of the line above it.
  var line = List<Parentage>(), pending = List<(Size, Parentage)>()
  for tie in reverse @ties_below[ancestor] { pending.push((0, tie)) }
  while pending.pop() is some((length, tie)) {
    line.truncate(length)
    line.push(tie)
    if @ties_below[tie.child].is_empty() { visit(line) }
    for next in reverse @ties_below[tie.child] { pending.push((line.size, next)) }
  }
}

// Returns the number that a line's ancestor would have if all the sheets were one. In binary it's a
// 1 for the subject, and then a 0 for each father and a 1 for each mother on the way up.
pub fn number_on_one_sheet(line: [Parentage]) -> Nat {
  var limbs = List.filled(line.size / 64 + 1, u64(0))
  for bit in 0..=line.size {
    if bit == line.size or line[bit].role is :mother { limbs[bit / 64] |= u64(1) << (bit % 64) }
  }

  Nat.from_limbs(limbs)
}
