// Runs the command on invented families, and compares all that it prints with the slow model.
import random
import server/scenarios
import ./chart { Chart }
import ./command_helpers { run_on_invented, with_tool }
import ./family { Family }
import ./family_generator { Invention, Shape, invent, plain_numbers, varied_numbers }
import ./joining_model { Findings }
import ./printout { read_report }

const names: List<Text> = ["Per Persson", "?", "Pehr Persson", "Märta Holm, b. 1790", "per persson"]

fn found(invented: Invention, numbers: [Int], in_use: [Text], edit rng: random.Rng) -> Findings {
  sheets = invented.sheets(numbers, in_use, edit rng)
  ran = run_on_invented("", sheets)
  expect ran.stderr == ""
  expect_real_loops(Family.join(Chart.of(sheets)))
  read_report(ran.stdout, ran.exit_code, invented, numbers, sheets)
}

// Each explanation can be walked from a child back to that child, and visits no slot twice.
fn expect_real_loops(joined: Family) {
  for found in joined.loops {
    first = found.moves.find_where(move => move is :climb(_)) else panic("the loop never climbs")
    :climb(start) = found.moves[first] else panic("that was a climb")
    var at = start.child, visited = Set<Int>()
    for move in found.moves[first..] + found.moves[..first] {
      expect visited.add(at)
      match move {
        :climb(up) => {
          expect up.child == at and joined.chart.parentages.has(up)
          at = up.parent
        }
        :cross(index) => {
          link = joined.chart.links[index]
          expect link.from == at or link.to == at
          at = if link.from == at { link.to } else { link.from }
        }
      }
    }

    expect at == start.child and found.blamed.all(link => found.moves.has(:cross(link)))
  }
}

// Joins one invented family under three numberings. The first time, everyone has the same name.
// Then joins it with many of its links written again, and returns those findings.
fn check_invention(shape: Shape, seed: u64) -> Findings {
  var rng = random.new(seed)
  var numbers = varied_numbers
  invented = invent(shape, edit rng)
  expected = joining_model.expected(invented)
  for name_count in [1, 2, names.size] {
    expect found(invented, numbers, names[..name_count], edit rng) == expected
    rng.shuffle(edit numbers)
  }

  // A repeat only adds a place where a refused link is marked.
  repeated = invented.with_repeats(edit rng)
  again = found(repeated, numbers, names, edit rng)
  expect Findings { ..again, refused: expected.refused } == expected
  expect again == joining_model.expected(repeated)
  again
}

test "an invented family joins as the model says, however it's numbered" (shape: Shape, seed: u64)
    with scenarios {
  with_tool(() => { _ = check_invention(shape, seed) })
}

test "so do a thousand fixed ones, which have many problems of each kind" with scenarios {
  set_time_limit(120s)
  with_tool(() => {
    all = List.filled_by(1000, seed => check_invention(:crowded, u64(seed)))
    expect all.count(report => report.refused_count > 1) > 100
    expect all.count(report => report.refused_count < report.refused.size) > 50
    expect all.count(report => report.missing.size > 1) > 100
    expect all.count(report => report.exit_code == 0) > 100
    for fault in ["fathers:", "mothers:", "a father and a mother:"] {
      expect all.count(report => report.conflicts.any(conflict => conflict.1.ends_with(fault)))
        > 100
    }
  })
}

test "so do large ones, with long lines of descent" with scenarios {
  set_time_limit(120s)
  with_tool(() => {
    all = List.filled_by(100, seed => check_invention(:sprawling, u64(seed)))
    expect all.count(report => report.people.size > 100) > 20
    expect all.count(report => report.lines.size > 500) > 10
    expect all.count(report => report.refused.size > 0) > 20
  })
}

test "so do ones whose loops need many links" with scenarios {
  set_time_limit(120s)
  with_tool(() => {
    all = List.filled_by(300, seed => check_invention(:circling, u64(seed)))
    expect all.count(report => report.refused_count > 4) > 100
  })
}

// Few families leave the search a choice of loops, so this tries many, and doesn't run the command.
test "as many loops are shown, however often and at whichever end the links are written" {
  set_time_limit(120s)
  shape = each(Shape.crowded, Shape.circling)
  for seed in 0..2000 {
    var rng = random.new(u64(seed))
    invented = invent(shape, edit rng)
    loop_counts = [invented, invented.with_repeats(edit rng)].map(written => {
      Family.join(Chart.of(written.sheets(plain_numbers, names, edit rng))).loops.size
    })

    expect (seed, loop_counts[1]) == (seed, loop_counts[0])
  }
}
