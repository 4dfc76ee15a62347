// Joins invented families, and compares the result with the model in model.tests.
import random
import ./chart { Chart }
import ./comparison { read_with_both }
import ./conflicts { mixed_roles, rival_parents }
import ./descent { Descent, number_on_one_sheet }
import ./family { Family }
import ./invention { Invention, Pointer, invent }
import ./model { Findings }
import ./old_reader { OldReader }
import ./report { Report }

fn Invention.found(self, numbers: [Int], edit rng: random.Rng) -> Findings {
  sheets = @sheets(numbers, edit rng).map(page => read_with_both(OldReader.write(page)))
  joined = Family.join(Chart.of(sheets))
  spot = joined.chart.slots.map(slot => {
    10 * (numbers.find(slot.place.sheet) else panic("an unknown sheet")) + slot.place.number
  })

  var lowest = copy spot
  for slot, person in joined.person_of { lowest[person] = min(lowest[person], spot[slot]) }
  who = joined.person_of.map(person => lowest[person])

  below = Descent.of(joined)
  counts = below.line_counts(joined)
  var lines = List<Text>()
  for person in joined.people().filter(person => not joined.is_subject(person)) {
    before = lines.size
    below.each_line(person, line => {
      names = line.map(tie => "{who[tie.child]}").join(" ")
      lines.push("{number_on_one_sheet(line)}: {who[person]} {names}")
    })

    expect "{counts[person]}" == "{lines.size - before}"
  }

  expect_real_loops(joined)
  expect_true_marks(joined)
  refused = joined.refused.keys().map(at => joined.chart.links[at]).map(link => {
    is_continuation = link.reference is :continued_on(_)
    Pointer { from: spot[link.from], to: spot[link.to], is_continuation }
  })

  Findings {
    people: Set.of(List.filled_by(spot.size, slot => (spot[slot], who[slot]))),
    refused: Set.of(refused),
    rivals: Set.of(
      rival_parents(joined).map(group => (who[group[0].child], group[0].role is :father))
    ),
    mixed: Set.of(mixed_roles(joined).map(group => who[group[0].parent])),
    lines: lines.sorted(),
  }
}

// Each explanation can be walked from a child back to that child, and visits no slot twice.
fn expect_real_loops(joined: Family) {
  for found in joined.loops {
    first = found.moves.find_where(move => move is :climb(_)) else panic("the loop never climbs")
    :climb(start) = found.moves[first] else panic("that was a climb")
    var at = start.child, visited = Set<Int>()
    for move in found.moves[first..] + found.moves[..first] {
      expect visited.add(at)
      match move {
        :climb(up) => {
          expect up.child == at and joined.chart.parentages.has(up)
          at = up.parent
        }
        :cross(index) => {
          link = joined.chart.links[index]
          expect link.from == at or link.to == at
          at = if link.from == at { link.to } else { link.from }
        }
      }
    }

    expect at == start.child and found.blamed.all(link => found.moves.has(:cross(link)))
  }
}

// Reads the report as a user would. It counts and marks just the links whose ends it lists as
// different people, and each loop that it shows has a mark.
fn expect_true_marks(joined: Family) {
  printed = Report.of(joined)
  var listed_under = Map<Text, Int>(), person = 0
  for line in printed.people().lines() {
    if not line.starts_with("    also ") { person += 1 }
    if line.cut('[').1 is some(rest) { listed_under[rest.cut(']').0] = person }
  }

  var apart = List<Text>()
  for slot in joined.chart.slots {
    for reference in slot.references {
      if listed_under["{slot.place}"] != listed_under["{reference.target()}"] {
        apart.push("    {slot.name} [{slot.place}] | {reference}")
      }
    }
  }

  problems = printed.problems() else ""
  marked = problems.lines().filter_map(line => line.strip_suffix("  <- refused"))
  expect Set.of(marked.map(line => "{line}")) == Set.of(apart)
  expect not problems.lines().any(line => apart.has(line))

  heading = problems.lines().first_where(line => line.starts_with("Refused links"))
  expect if apart.is_empty() { heading is none } else { heading == "Refused links ({apart.size})" }
  stories = problems.split_text("would be their own ancestor:").list()
  expect stories[1..].all(story => story.contains("<- refused"))
}

// Joins one invented family under its first numbering and two others, and returns the findings.
fn check_invention(seed: u64) -> Findings {
  var rng = random.new(seed), numbers: List<Int> = [1, 2, 3, 4, 10, 999_999_999_999_999_999]
  invention = invent(edit rng)
  original = invention.found(numbers, edit rng)
  expect original == model.expected(invention)
  for _ in 0..2 {
    rng.shuffle(edit numbers)
    expect invention.found(numbers, edit rng) == original
  }

  original
}

test "an invented family joins as the model says, however it's numbered" (seed: u64) {
  _ = check_invention(seed)
}

test "so do a thousand fixed ones, which have many problems of each kind" {
  set_time_limit(120s)
  all = List.filled_by(1000, seed => check_invention(u64(seed)))
  expect all.count(found => found.refused.size > 1) > 100
  expect all.count(found => not found.rivals.is_empty()) > 100
  expect all.count(found => not found.mixed.is_empty()) > 100
}
