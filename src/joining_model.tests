// A slow model of how sheets are joined. It knows a person only by where the invention put them,
// so it can't see a name or a sheet's number.
import ./family_generator { Invention, Pointer }

// A pointer as a report shows it, which is the same for each copy.
pub type Written = (Int, Int, Bool)

pub fn written(pointer: Pointer) -> Written { (pointer.from, pointer.to, pointer.is_continuation) }

// Everything that the command reports, with each person named by their lowest spot.
pub data Findings {
  exit_code: Int,
  people: List<(Int, Int)> = [],  // each spot, and its person
  subjects: List<Int> = [],
  line_counts: List<(Int, Int)> = [],
  conflicts: List<(Int, Text, List<(Int, Int)>)> = [],  // who, what, and each child and parent
  refused: Set<Written> = Set(),  // each refused link, at each end that writes it
  refused_count: Int = 0,
  missing: List<Written> = [],
  lines: List<(Text, Bool)> = [],  // each line, and whether it's disputed
}

// The order of a report depends on the sheets' numbers, so it isn't compared. Repeats are.
pub fn Findings.sorted(take self) -> Findings {
  @people.sort()
  @subjects.sort()
  @line_counts.sort()
  @conflicts.sort()
  @missing.sort()
  @lines.sort()
  self
}

fn Invention.people(self, pointers: [Pointer]) -> Map<Int, Int> {
  var person = Map.of(@spots, spot => (spot, spot))
  for pointer in pointers {
    (a, b) = (person[pointer.from], person[pointer.to])
    for spot in @spots {
      if person[spot] == max(a, b) { person[spot] = min(a, b) }
    }
  }

  person
}

data Tie { child: Int, parent: Int, role: Text }

fn Invention.ties(self, pointers: [Pointer]) -> List<Tie> {
  person = @people(pointers)
  var ties = List<Tie>()
  for child in @spots {
    for role, parent in @parents(child) {
      ties.push_unique(Tie { child: person[child], parent: person[parent], role })
    }
  }

  ties
}

// Takes away parents who have no parents. Only a loop leaves anything behind.
fn Invention.has_loop(self, pointers: [Pointer]) -> Bool {
  var ties = @ties(pointers)
  loop {
    children = Set.of(ties.map(tie => tie.child))
    left = ties.filter(tie => children.has(tie.parent))
    if left.size == ties.size { return not left.is_empty() }
    ties = left
  }
}

// The spots that can be reached from this one, by going to a parent or across a link.
fn Invention.reach(self, pointers: [Pointer], start: Int) -> List<Int> {
  var reached: List<Int> = [start], done = 0
  while done < reached.size {
    spot = reached[done]
    done += 1
    for _, parent in @parents(spot) { reached.push_unique(parent) }
    for pointer in pointers {
      if pointer.from == spot { reached.push_unique(pointer.to) }
      if pointer.to == spot { reached.push_unique(pointer.from) }
    }
  }

  reached
}

// Groups the links that are on trial by their tangles, in which each can reach all the others.
fn Invention.tangles(self, kept: [Pointer], trial: [Pointer]) -> List<List<Pointer>> {
  reach = Map.of(trial, pointer => (pointer, @reach(kept + trial, pointer.from)))
  Set.of(trial.map(a => trial.filter(b => reach[a].has(b.from) and reach[b].has(a.from)))).keys()
}

// Tries subsets of a tangle's links, and blames them as NOTES.md describes.
fn Invention.guilty(self, kept: [Pointer], tangle: [Pointer]) -> List<Pointer> {
  if not @has_loop(kept + tangle) { return [] }
  culprits = tangle.filter(link => not @has_loop(kept + tangle.filter(other => other != link)))
  if not culprits.is_empty() { return culprits }

  var size = 1
  loop {
    loops = subsets(tangle, size).filter(subset => @has_loop(kept + subset))
    if not loops.is_empty() {
      return tangle.filter(link => loops.any(subset => subset.has(link)))
    }

    size += 1
  }
}

fn Invention.kept(self, links: [Pointer]) -> List<Pointer> {
  var kept = List<Pointer>()
  for is_continuation in [true, false] {
    var trial = links.filter(pointer => pointer.is_continuation == is_continuation)
    while @has_loop(kept + trial) {
      guilty = @tangles(kept, trial).flat_map(tangle => @guilty(kept, tangle))
      trial = trial.filter(pointer => not guilty.has(pointer))
    }

    kept.extend(trial)
  }

  kept
}

fn subsets(pointers: [Pointer], size: Int) -> List<List<Pointer>> {
  if size == 0 { return [[]] }
  if pointers.size < size { return [] }
  subsets(pointers[1..], size) + subsets(pointers[1..], size - 1).map(rest => rest + pointers[..1])
}

fn is_rival(ties: [Tie], tie: Tie) -> Bool {
  ties.any(other => other.child == tie.child and other.role == tie.role and other != tie)
}

fn is_mixed(ties: [Tie], tie: Tie) -> Bool {
  ties.any(other => other.parent == tie.parent and other.role != tie.role)
}

// A line of descent, as its people from the ancestor down.
data Line { number: Int, people: List<Int>, is_disputed: Bool = false }

fn lines_above(ties: [Tie], below: Line) -> List<Line> {
  ties.filter(tie => tie.child == below.people[0]).flat_map(tie => {
    line = Line {
      number: 2 * below.number + if tie.role == "father" { 0 } else { 1 },
      people: [tie.parent] + below.people,
      is_disputed: below.is_disputed or is_rival(ties, tie) or is_mixed(ties, tie),
    }

    [line] + lines_above(ties, line)
  })
}

pub fn expected(invented: Invention) -> Findings {
  missing = invented.pointers.filter(pointer => not invented.spots.has(pointer.to))
  var links = List<Pointer>()
  for pointer in invented.pointers {
    if not missing.has(pointer) and not links.any(link => link.is_same_link(pointer)) {
      links.push(pointer)
    }
  }

  kept = invented.kept(links)
  person = invented.people(kept)
  ties = invented.ties(kept)
  everyone = invented.spots.filter(spot => person[spot] == spot)
  subjects = everyone.filter(who => not ties.any(tie => tie.parent == who))
  lines = subjects.flat_map(who => lines_above(ties, Line { number: 1, people: [who] }))
  refused = links.filter(link => person[link.from] != person[link.to])
  marked = invented.pointers.filter(pointer => refused.any(link => link.is_same_link(pointer)))

  // With no links, each spot is a person, and so each tie is what one sheet claims.
  claims = invented.ties([])
  var conflicts = List<(Int, Text, List<(Int, Int)>)>()
  for tie in ties {
    if is_rival(ties, tie) {
      about = claims.filter(up => person[up.child] == tie.child and up.role == tie.role)
      conflicts.push_unique((tie.child, "has different {tie.role}s:", pairs(about)))
    }

    if is_mixed(ties, tie) {
      about = claims.filter(up => person[up.parent] == tie.parent)
      conflicts.push_unique((tie.parent, "is both a father and a mother:", pairs(about)))
    }
  }

  Findings {
    exit_code: if conflicts.is_empty() and refused.is_empty() and missing.is_empty() {
      0
    } else {
      1
    },
    people: invented.spots.map(spot => (spot, person[spot])),
    subjects,
    line_counts: everyone.map(who => {
      (who, if subjects.has(who) { 1 } else { lines.count(line => line.people[0] == who) })
    }),
    conflicts,
    refused: Set.of(marked.map(written)),
    refused_count: refused.size,
    missing: missing.map(written),
    lines: lines.map(line => {
      ("no. {line.number}: {line.people.map(who => "{who}").join(" ")}", line.is_disputed)
    }),
  }.sorted()
}

fn pairs(claims: [Tie]) -> List<(Int, Int)> { claims.map(up => (up.child, up.parent)).sorted() }
