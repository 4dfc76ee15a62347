// Joins invented families, and compares the result with a slow model. The model knows a person only
// by where the invention put them, so it can't see a name or a sheet's number.
import random
import ./chart { Chart }
import ./comparison { read_with_both }
import ./conflicts { mixed_roles, rival_parents }
import ./descent { Descent, number_on_one_sheet }
import ./family { Family }
import ./old_reader { OldReader }
import ./report { Report }
import ./sheet { Entry, Place, Reference, Sheet }

// An entry is a spot, which is 10 times its sheet's position plus its number, from 1 to 7.
data Pointer { from: Int, to: Int, is_continuation: Bool }
data Invention { sheet_count: Int, spots: List<Int>, pointers: List<Pointer> }

fn invent(edit rng: random.Rng) -> Invention {
  sheet_count = 1 + rng.below(4)
  var spots = List<Int>(), pointers = List<Pointer>()
  for page in 0..sheet_count {
    spots.push(10 * page + 1)
    for number in 2..=7 {
      if spots.has(10 * page + number / 2) and rng.below(3) > 0 { spots.push(10 * page + number) }
    }
  }

  for _ in 0..rng.below(8) {
    from = spots[rng.below(spots.size)]
    is_continuation = rng.below(3) == 0
    to = if is_continuation {
      10 * rng.below(sheet_count) + 1
    } else {
      spots[rng.below(spots.size)]
    }

    pointers.push_unique(Pointer { from, to, is_continuation })
  }

  Invention { sheet_count, spots, pointers }
}

// Everything that the command reports, with each person named by their lowest spot.
data Findings {
  people: Set<(Int, Int)>,
  refused: Set<Pointer>,
  rivals: Set<(Int, Bool)>,  // a child, and whether the fathers are the ones who differ
  mixed: Set<Int>,
  lines: List<Text>,
}

// ## The model

fn Invention.people(self, pointers: [Pointer]) -> Map<Int, Int> {
  var person = Map.of(@spots, spot => (spot, spot))
  for pointer in pointers {
    (a, b) = (person[pointer.from], person[pointer.to])
    for spot in @spots {
      if person[spot] == max(a, b) { person[spot] = min(a, b) }
    }
  }

  person
}

// Each is a child, a parent, and whether that's the father.
fn Invention.ties(self, pointers: [Pointer]) -> List<(Int, Int, Bool)> {
  person = @people(pointers)
  var ties = List<(Int, Int, Bool)>()
  for spot in @spots {
    number = spot % 10
    if number > 3 { continue }
    father = spot - number + 2 * number
    if @spots.has(father) { ties.push_unique((person[spot], person[father], true)) }
    if @spots.has(father + 1) { ties.push_unique((person[spot], person[father + 1], false)) }
  }

  ties
}

// Takes away parents who have no parents. Only a loop leaves anything behind.
fn Invention.has_loop(self, pointers: [Pointer]) -> Bool {
  var ties = @ties(pointers)
  loop {
    left = ties.filter(tie => ties.any(above => above.0 == tie.1))
    if left.size == ties.size { return not left.is_empty() }
    ties = left
  }
}

// The spots that can be reached from this one, by going to a parent or across a link.
fn Invention.reach(self, pointers: [Pointer], start: Int) -> List<Int> {
  var reached: List<Int> = [start], done = 0
  while done < reached.size {
    spot = reached[done]
    done += 1
    for parent in [spot + spot % 10, spot + spot % 10 + 1] {
      if spot % 10 <= 3 and @spots.has(parent) { reached.push_unique(parent) }
    }

    for pointer in pointers {
      if pointer.from == spot { reached.push_unique(pointer.to) }
      if pointer.to == spot { reached.push_unique(pointer.from) }
    }
  }

  reached
}

// Tries every subset of the links in this one's tangle, and blames them as NOTES.md describes.
fn Invention.is_guilty(self, kept: [Pointer], trial: [Pointer], pointer: Pointer) -> Bool {
  tangle = trial.filter(other => {
    @reach(kept + trial, pointer.from).has(other.from)
      and @reach(kept + trial, other.from).has(pointer.from)
  })

  loops = subsets(tangle).filter(subset => @has_loop(kept + subset))
  fewest = loops.map(subset => subset.size).min() else return false
  culprits = tangle.filter(other => loops.all(subset => subset.has(other)))
  if not culprits.is_empty() { return culprits.has(pointer) }
  loops.any(subset => subset.size == fewest and subset.has(pointer))
}

fn Invention.kept(self) -> List<Pointer> {
  var kept = List<Pointer>()
  for is_continuation in [true, false] {
    var trial = @pointers.filter(pointer => pointer.is_continuation == is_continuation)
    while @has_loop(kept + trial) {
      trial = trial.filter(pointer => not @is_guilty(kept, trial, pointer))
    }

    kept.extend(trial)
  }

  kept
}

fn subsets(pointers: [Pointer]) -> List<List<Pointer>> {
  if pointers.is_empty() { return [[]] }
  rests = subsets(pointers[1..])
  rests + rests.map(rest => rest + pointers[..1])
}

fn lines_above(ties: [(Int, Int, Bool)], person: Int, number: Int, below: Str) -> List<Text> {
  var lines = List<Text>()
  for (child, parent, is_father) in ties {
    if child != person { continue }
    above = if is_father { 2 * number } else { 2 * number + 1 }
    lines.push("{above}: {parent} {below}")
    lines.extend(lines_above(ties, parent, above, "{parent} {below}"))
  }

  lines
}

fn Invention.expected(self) -> Findings {
  kept = @kept()
  person = @people(kept)
  ties = @ties(kept)
  subjects = @spots.filter(spot => person[spot] == spot and not ties.any(tie => tie.1 == spot))
  rivals = ties.filter(a => ties.any(b => a.0 == b.0 and a.2 == b.2 and a.1 != b.1))
  Findings {
    people: Set.of(@spots.map(spot => (spot, person[spot]))),
    refused: Set.of(@pointers.filter(pointer => person[pointer.from] != person[pointer.to])),
    rivals: Set.of(rivals.map(tie => (tie.0, tie.2))),
    mixed: Set.of(ties.filter(a => ties.any(b => a.1 == b.1 and a.2 != b.2)).map(tie => tie.1)),
    lines: subjects.flat_map(subject => lines_above(ties, subject, 1, "{subject}")).sorted(),
  }
}

// ## The real code

// Everyone has the same name. The sheets get these numbers, and all else is in a random order.
fn Invention.sheets(self, numbers: [Int], edit rng: random.Rng) -> List<Sheet> {
  var sheets = List<Sheet>()
  for page in 0..@sheet_count {
    var entries = List<Entry>()
    for spot in @spots.filter(spot => spot / 10 == page) {
      var references = @pointers.filter(pointer => pointer.from == spot).map(pointer => {
        to = Place { sheet: numbers[pointer.to / 10], number: pointer.to % 10 }
        if pointer.is_continuation { Reference.continued_on(to.sheet) } else { :same_as(to) }
      })

      rng.shuffle(edit references)
      entries.push(Entry { number: spot % 10, name: "Per Persson", references })
    }

    rng.shuffle(edit entries)
    sheets.push(Sheet { number: numbers[page], entries })
  }

  rng.shuffle(edit sheets)
  sheets
}

fn Invention.found(self, numbers: [Int], edit rng: random.Rng) -> Findings {
  sheets = @sheets(numbers, edit rng).map(page => read_with_both(OldReader.write(page)))
  joined = Family.join(Chart.of(sheets))
  spot = joined.chart.slots.map(slot => {
    10 * (numbers.find(slot.place.sheet) else panic("an unknown sheet")) + slot.place.number
  })

  var lowest = copy spot
  for slot, person in joined.person_of { lowest[person] = min(lowest[person], spot[slot]) }
  who = joined.person_of.map(person => lowest[person])

  below = Descent.of(joined)
  counts = below.line_counts(joined)
  var lines = List<Text>()
  for person in joined.people().filter(person => not joined.is_subject(person)) {
    before = lines.size
    below.each_line(person, line => {
      names = line.map(tie => "{who[tie.child]}").join(" ")
      lines.push("{number_on_one_sheet(line)}: {who[person]} {names}")
    })

    expect "{counts[person]}" == "{lines.size - before}"
  }

  expect_real_loops(joined)
  expect_true_marks(joined)
  refused = joined.refused.keys().map(at => joined.chart.links[at]).map(link => {
    is_continuation = link.reference is :continued_on(_)
    Pointer { from: spot[link.from], to: spot[link.to], is_continuation }
  })

  Findings {
    people: Set.of(List.filled_by(spot.size, slot => (spot[slot], who[slot]))),
    refused: Set.of(refused),
    rivals: Set.of(
      rival_parents(joined).map(group => (who[group[0].child], group[0].role is :father))
    ),
    mixed: Set.of(mixed_roles(joined).map(group => who[group[0].parent])),
    lines: lines.sorted(),
  }
}

// Each explanation can be walked from a child back to that child, and visits no slot twice.
fn expect_real_loops(joined: Family) {
  for found in joined.loops {
    first = found.moves.find_where(move => move is :climb(_)) else panic("the loop never climbs")
    :climb(start) = found.moves[first] else panic("that was a climb")
    var at = start.child, visited = Set<Int>()
    for move in found.moves[first..] + found.moves[..first] {
      expect visited.add(at)
      match move {
        :climb(up) => {
          expect up.child == at and joined.chart.parentages.has(up)
          at = up.parent
        }
        :cross(index) => {
          link = joined.chart.links[index]
          expect link.from == at or link.to == at
          at = if link.from == at { link.to } else { link.from }
        }
      }
    }

    expect at == start.child and found.blamed.all(link => found.moves.has(:cross(link)))
  }
}

// Reads the report as a user would. It counts and marks just the links whose ends it lists as
// different people, and each loop that it shows has a mark.
fn expect_true_marks(joined: Family) {
  printed = Report.of(joined)
  var listed_under = Map<Text, Int>(), person = 0
  for line in printed.people().lines() {
    if not line.starts_with("    also ") { person += 1 }
    if line.cut('[').1 is some(rest) { listed_under[rest.cut(']').0] = person }
  }

  var apart = List<Text>()
  for slot in joined.chart.slots {
    for reference in slot.references {
      if listed_under["{slot.place}"] != listed_under["{reference.target()}"] {
        apart.push("    {slot.name} [{slot.place}] | {reference}")
      }
    }
  }

  problems = printed.problems() else ""
  marked = problems.lines().filter_map(line => line.strip_suffix("  <- refused"))
  expect Set.of(marked.map(line => "{line}")) == Set.of(apart)
  expect not problems.lines().any(line => apart.has(line))

  heading = problems.lines().first_where(line => line.starts_with("Refused links"))
  expect if apart.is_empty() { heading is none } else { heading == "Refused links ({apart.size})" }
  stories = problems.split_text("would be their own ancestor:").list()
  expect stories[1..].all(story => story.contains("<- refused"))
}

// Joins one invented family under its first numbering and two others, and returns the findings.
fn check_invention(seed: u64) -> Findings {
  var rng = random.new(seed), numbers: List<Int> = [1, 2, 3, 4, 10, 999_999_999_999_999_999]
  invention = invent(edit rng)
  original = invention.found(numbers, edit rng)
  expect original == invention.expected()
  for _ in 0..2 {
    rng.shuffle(edit numbers)
    expect invention.found(numbers, edit rng) == original
  }

  original
}

test "an invented family joins as the model says, however it's numbered" (seed: u64) {
  _ = check_invention(seed)
}

test "so do a thousand fixed ones, which have many problems of each kind" {
  set_time_limit(120s)
  all = List.filled_by(1000, seed => check_invention(u64(seed)))
  expect all.count(found => found.refused.size > 1) > 100
  expect all.count(found => not found.rivals.is_empty()) > 100
  expect all.count(found => not found.mixed.is_empty()) > 100
}
