// A slow model of the command. It knows a person only by where the invention put them, so it can't
// see a name or a sheet's number.
import ./invention { Invention, Pointer }

// Everything that the command reports, with each person named by their lowest spot.
pub data Findings {
  people: Set<(Int, Int)>,
  refused: Set<Pointer>,
  rivals: Set<(Int, Bool)>,  // a child, and whether the fathers are the ones who differ
  mixed: Set<Int>,
  lines: List<Text>,
}

fn Invention.people(self, pointers: [Pointer]) -> Map<Int, Int> {
  var person = Map.of(@spots, spot => (spot, spot))
  for pointer in pointers {
    (a, b) = (person[pointer.from], person[pointer.to])
    for spot in @spots {
      if person[spot] == max(a, b) { person[spot] = min(a, b) }
    }
  }

  person
}

// Each is a child, a parent, and whether that's the father.
fn Invention.ties(self, pointers: [Pointer]) -> List<(Int, Int, Bool)> {
  person = @people(pointers)
  var ties = List<(Int, Int, Bool)>()
  for spot in @spots {
    number = spot % 10
    if number > 3 { continue }
    father = spot - number + 2 * number
    if @spots.has(father) { ties.push_unique((person[spot], person[father], true)) }
    if @spots.has(father + 1) { ties.push_unique((person[spot], person[father + 1], false)) }
  }

  ties
}

// Takes away parents who have no parents. Only a loop leaves anything behind.
fn Invention.has_loop(self, pointers: [Pointer]) -> Bool {
  var ties = @ties(pointers)
  loop {
    left = ties.filter(tie => ties.any(above => above.0 == tie.1))
    if left.size == ties.size { return not left.is_empty() }
    ties = left
  }
}

// The spots that can be reached from this one, by going to a parent or across a link.
fn Invention.reach(self, pointers: [Pointer], start: Int) -> List<Int> {
  var reached: List<Int> = [start], done = 0
  while done < reached.size {
    spot = reached[done]
    done += 1
    for parent in [spot + spot % 10, spot + spot % 10 + 1] {
      if spot % 10 <= 3 and @spots.has(parent) { reached.push_unique(parent) }
    }

    for pointer in pointers {
      if pointer.from == spot { reached.push_unique(pointer.to) }
      if pointer.to == spot { reached.push_unique(pointer.from) }
    }
  }

  reached
}

// Tries every subset of the links in this one's tangle, and blames them as NOTES.md describes.
fn Invention.is_guilty(self, kept: [Pointer], trial: [Pointer], pointer: Pointer) -> Bool {
  tangle = trial.filter(other => {
    @reach(kept + trial, pointer.from).has(other.from)
      and @reach(kept + trial, other.from).has(pointer.from)
  })

  loops = subsets(tangle).filter(subset => @has_loop(kept + subset))
  fewest = loops.map(subset => subset.size).min() else return false
  culprits = tangle.filter(other => loops.all(subset => subset.has(other)))
  if not culprits.is_empty() { return culprits.has(pointer) }
  loops.any(subset => subset.size == fewest and subset.has(pointer))
}

fn Invention.kept(self) -> List<Pointer> {
  var kept = List<Pointer>()
  for is_continuation in [true, false] {
    var trial = @pointers.filter(pointer => pointer.is_continuation == is_continuation)
    while @has_loop(kept + trial) {
      trial = trial.filter(pointer => not @is_guilty(kept, trial, pointer))
    }

    kept.extend(trial)
  }

  kept
}

fn subsets(pointers: [Pointer]) -> List<List<Pointer>> {
  if pointers.is_empty() { return [[]] }
  rests = subsets(pointers[1..])
  rests + rests.map(rest => rest + pointers[..1])
}

fn lines_above(ties: [(Int, Int, Bool)], person: Int, number: Int, below: Str) -> List<Text> {
  var lines = List<Text>()
  for (child, parent, is_father) in ties {
    if child != person { continue }
    above = if is_father { 2 * number } else { 2 * number + 1 }
    lines.push("{above}: {parent} {below}")
    lines.extend(lines_above(ties, parent, above, "{parent} {below}"))
  }

  lines
}

pub fn expected(invented: Invention) -> Findings { invented.findings() }

fn Invention.findings(self) -> Findings {
  kept = @kept()
  person = @people(kept)
  ties = @ties(kept)
  subjects = @spots.filter(spot => person[spot] == spot and not ties.any(tie => tie.1 == spot))
  rivals = ties.filter(a => ties.any(b => a.0 == b.0 and a.2 == b.2 and a.1 != b.1))
  Findings {
    people: Set.of(@spots.map(spot => (spot, person[spot]))),
    refused: Set.of(@pointers.filter(pointer => person[pointer.from] != person[pointer.to])),
    rivals: Set.of(rivals.map(tie => (tie.0, tie.2))),
    mixed: Set.of(ties.filter(a => ties.any(b => a.1 == b.1 and a.2 != b.2)).map(tie => tie.1)),
    lines: subjects.flat_map(subject => lines_above(ties, subject, 1, "{subject}")).sorted(),
  }
}
