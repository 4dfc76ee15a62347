// The lines of descent from each ancestor to the subjects.
import big { Nat }
import ./family { Family, Tie, tie_of }

pub type Descent {
  pub readonly ties_below: List<List<Tie>>,  // for each person. A subject has none.
  pub readonly line_counts: List<Nat>,       // for each person. A subject counts as one.
}
  claim is_by_parent(@ties_below)
  claim @line_counts.size == @ties_below.size
  claim every person, ties in @ties_below {
    @line_counts[person].value() == lines_through(ties, @line_counts)
  }

// Each tie is under its parent, once.
pub spec fn is_by_parent(ties_below: [List<Tie>]) -> Bool {
  every person, ties in ties_below {
    every at, tie in ties {
      tie.parent == person
        and tie.child < ties_below.size
        and every earlier in 0..at { ties[earlier] != tie }
    }
  }
}

pub spec fn lines_through(ties: [Tie], counts: [Nat]) -> Int {
  if ties.size == 0 { 1 } else { ties.sum(tie => count_of_child(counts, tie)) }
}

pub spec fn count_of_child(counts: [Nat], tie: Tie) -> Int {
  if counts.get(tie.child) is some(count) { count.value() } else { 0 }
}

// It has the tie of each statement on the sheets, and no others.
pub spec fn has_the_ties(ties_below: [List<Tie>], joined: Family) -> Bool {
  ties_below.size == joined.person_of.size
    and (every stated in joined.chart.parentages {
      ties_below[joined.person_of[stated.parent]].has(tie_of(joined.person_of, stated))
    })
    and every ties in ties_below {
      every tie in ties {
        any stated in joined.chart.parentages { tie == tie_of(joined.person_of, stated) }
      }
    }
}

pub fn Descent.of(joined: Family) -> Descent {
  claim has_the_ties(result.ties_below, joined)

  ties_below = by_parent(joined.ties(), joined.person_of.size)
  Descent { line_counts: count_lines(ties_below, joined), ties_below }
}

fn by_parent(ties: [Tie], size: Size) -> List<List<Tie>> {
  proved require every tie in ties {
    tie.child < size and tie.parent < size and ties.count_of(tie) == 1
  }

  claim result.size == size and is_by_parent(result)
  claim every tie in ties { result[tie.parent].has(tie) }
  claim every below in result {
    every tie in below { ties.has(tie) }
  }

  var ties_below = List.filled(size, List<Tie>())
  for at, tie in ties {
    invariant every below in ties_below {
      every done in below { ties[..at].has(done) }
    }

    ties_below[tie.parent].push(tie)
  }

  ties_below
}

// Counts each person's lines without following them.
fn count_lines(ties_below: [List<Tie>], joined: Family) -> List<Nat> {
  proved require is_by_parent(ties_below) and has_the_ties(ties_below, joined)

  claim result.size == ties_below.size
  claim every person, ties in ties_below { result[person].value() == lines_through(ties, result) }

  var counts = List.filled(ties_below.size, Nat.from_u64(1))
  children_first = joined.people().sorted_by(person => joined.generation[person])
  prove every person, ties in ties_below {
    every tie in ties { joined.generation[tie.child] < joined.generation[person] }
  }

  prove every person, ties in ties_below { ties.is_empty() or children_first.has(person) }

  // So each person's children have been counted before they are.
  prove every later in 0..children_first.size {
    every earlier in 0..later {
      joined.generation[children_first[earlier]] <= joined.generation[children_first[later]]
    }
  }

  for at, person in children_first {
    invariant every other, ties in ties_below {
      if ties.is_empty() or children_first[..at].has(other) {
        counts[other].value() == lines_through(ties, counts)
      }
    }

    if ties_below[person].is_empty() { continue }

    var count = Nat.zero()
    for done, tie in ties_below[person] {
      invariant count.value()
        == ties_below[person][..done].sum(each_tie => count_of_child(counts, each_tie))

      count = count.add(counts[tie.child])
    }

    spec before = counts
    counts[person] = count
    prove every other, ties in ties_below {
      if joined.generation[other] <= joined.generation[person] {
        lines_through(ties, counts) == lines_through(ties, before)
      }
    } by {
      sum_same(ties, tie => count_of_child(counts, tie), tie => count_of_child(before, tie))
    }
  }

  counts
}

// The ties lead from the ancestor down, each from the child of the one before.
pub spec fn leads_down(ties_below: [List<Tie>], ancestor: Size, line: [Tie]) -> Bool {
  every at, tie in line {
    ties_below.get(if at == 0 { ancestor } else { line[at - 1].child }) is some(ties)
      and ties.has(tie)
  }
}

// They go all the way to someone who has no child.
pub spec fn is_line(ties_below: [List<Tie>], ancestor: Size, line: [Tie]) -> Bool {
  leads_down(ties_below, ancestor, line)
    and line.last() is some(tie)
    and ties_below.get(tie.child) is some(ties)
    and ties.is_empty()
}

// A tie that's still to be followed, with the length of the line above it.
data Fork { length: Size, tie: Tie }

// Following the fork from the present line can lead to `other`.
spec fn can_reach(fork: Fork, line: [Tie], other: [Tie]) -> Bool {
  fork.length < other.size
    and fork.length <= line.size
    and other[fork.length] == fork.tie
    and every at in 0..fork.length { other[at] == line[at] }
}

// Each fork branches off the present line, none is there twice, and the lowest are last.
spec fn are_open(ties_below: [List<Tie>], ancestor: Size, line: [Tie], pending: [Fork]) -> Bool {
  every at, fork in pending {
    fork.length <= line.size
      and (fork.length == line.size or line[fork.length] != fork.tie)
      and ties_below.get(if fork.length == 0 { ancestor } else { line[fork.length - 1].child })
        is some(ties)
      and ties.has(fork.tie)
      and every earlier in 0..at {
        pending[earlier].length <= fork.length and pending[earlier] != fork
      }
  }
}

spec fn lines_ahead(pending: [Fork], counts: [Nat]) -> Int {
  pending.sum(fork => count_of_child(counts, fork.tie))
}

// The first tie comes last, so that it's taken first.
fn forks(ties: [Tie], length: Size) -> List<Fork> {
  claim every counts: List<Nat> {
    lines_ahead(result, counts) == ties.sum(tie => count_of_child(counts, tie))
  }

  ties.reversed().map(tie => Fork { length, tie })
}

// The claims of `each_line` are about the calls of this, so nothing else may call `visit`.
fn pass_on<E>(line: [Tie], visit: fn([Tie]) fails E) { visit(line) }

// Passes each of an ancestor's lines to `visit`, as its ties from the ancestor down to a subject.
// The lines can double with each generation, so only one is kept at a time.
pub fn Descent.each_line<E>(self, ancestor: Size, visit: fn([Tie]) fails E) {
  claim before pass_on(passed, _) { is_line(@ties_below, ancestor, passed) }
  claim before pass_on(passed, _) {
    every pass_on(earlier, _) returned _ { earlier != passed }
  }

  claim if succeeds {
    every wanted: List<Tie> {
      if is_line(@ties_below, ancestor, wanted) {
        any pass_on(passed, _) returned _ { passed == wanted }
      }
    }
  }

  claim if succeeds and not @ties_below[ancestor].is_empty() {
    pass_on.calls.size == @line_counts[ancestor].value()
  }

  var line = List<Tie>(), pending = forks(@ties_below[ancestor], 0)
  while pending.pop() is some(fork) {
    invariant leads_down(@ties_below, ancestor, line)
      and are_open(@ties_below, ancestor, line, pending)
    invariant every pass_on(passed, _) returned _ {
      every open in pending { not can_reach(open, line, passed) }
    }

    invariant every wanted: List<Tie> {
      if is_line(@ties_below, ancestor, wanted) {
        (any open in pending { can_reach(open, line, wanted) })
          or any pass_on(passed, _) returned _ { passed == wanted }
      }
    }

    invariant @ties_below[ancestor].is_empty()
      or pass_on.calls.size + lines_ahead(pending, @line_counts) == @line_counts[ancestor].value()

    line.truncate(fork.length)
    line.push(fork.tie)
    if @ties_below[fork.tie.child].is_empty() { pass_on(line, visit) }
    pending.append(forks(@ties_below[fork.tie.child], line.size))
  }
}

// The subject is no. 1. A father has twice their child's number, and a mother the next.
pub spec fn ancestor_number(line: [Tie]) -> Int {
  tie = line.first() else return 1
  2 * ancestor_number(line[1..]) + if tie.role is :father { 0 } else { 1 }
}

// Returns the number that a line's ancestor would have if all the sheets were one. In binary it's a
// 1 for the subject, and then a 0 for each father and a 1 for each mother on the way up.
pub fn number_on_one_sheet(line: [Tie]) -> Nat {
  claim result.value() == ancestor_number(line)

  var limbs = List.filled(line.size / 64 + 1, u64(0))
  for bit, tie in line {
    invariant big.limbs_value(limbs) + big.power(2, bit) * ancestor_number(line[bit..])
      == ancestor_number(line)

    if tie.role is :mother { set_bit(edit limbs, bit) }
  }

  set_bit(edit limbs, line.size)
  Nat.from_limbs(limbs)
}

spec fn is_clear_from(limbs: [u64], bit: Int) -> Bool {
  bit >= 0 and every at, limb in limbs {
    at < bit / 64 or limb < if at == bit / 64 { 1 << (bit % 64) } else { 1 }
  }
}

fn set_bit(edit limbs: List<u64>, bit: Size) {
  proved require bit / 64 < limbs.size and is_clear_from(limbs, bit)

  claim limbs.size == (old limbs).size and is_clear_from(limbs, bit + 1)
  claim big.limbs_value(limbs) == big.limbs_value(old limbs) + big.power(2, bit)

  proof big.value_after_store(limbs, bit / 64, limbs[bit / 64] + (1 << (bit % 64)))
  proof big.limb_place_value(bit / 64)
  proof power_splits(64 * (bit / 64), bit % 64)
  limbs[bit / 64] += u64(1) << (bit % 64)
}

proof fn power_splits(a: Int, b: Int) {
  require a >= 0 and b >= 0
  claim big.power(2, a + b) == big.power(2, a) * (1 << b)

  if b > 0 { power_splits(a, b - 1) }
}
