import ./samples { chart_of }

// Returns the links that each loop blames, as in "1:2>2:1 2:2>1:1".
fn blames(sheets: [Str]) -> List<Text> {
  drawn = chart_of(sheets)
  find_loops(drawn).map(found => {
    links = found.blamed.map(at => drawn.links[at])
    links.map(link => "{drawn.slots[link.from].place}>{link.reference.target()}").sorted().join(" ")
  })
}

test "an ancestor on two lines isn't a loop, even in different generations" {
  expect blames(["Sheet 1; 1. A; 2. B; 3. C; 6. B | same as sheet 1 no. 2"]).is_empty()
}

test "references that go round without a climb aren't a loop" {
  expect blames([
    "Sheet 1; 1. A | same as sheet 1 no. 1 | same as sheet 2 no. 1",
    "Sheet 2; 1. A | same as sheet 1 no. 1",
  ]).is_empty()
}

test "nobody is their own father or grandmother, whichever entry says so" {
  expect blames(["Sheet 1; 1. A; 2. B | continued on sheet 1"]) == ["1:2>1:1"]
  expect blames(["Sheet 1; 1. A | same as sheet 1 no. 5; 2. B; 5. C"]) == ["1:1>1:5"]
}

test "a cross-reference is blamed in place of the continuation that it loops through" {
  expect blames([
    "Sheet 1; 1. A; 2. B | continued on sheet 2",
    "Sheet 2; 1. B; 2. C | same as sheet 1 no. 1",
  ]) == ["2:2>1:1"]
}

test "links that only make a loop together are blamed together" {
  expect blames([
    "Sheet 1; 1. A; 2. B | continued on sheet 2",
    "Sheet 2; 1. B; 2. C | continued on sheet 3",
    "Sheet 3; 1. C; 2. A | continued on sheet 1",
  ]) == ["1:2>2:1 2:2>3:1 3:2>1:1"]
}

test "a link that's written at both ends is blamed once" {
  expect blames(["Sheet 1; 1. A | same as sheet 1 no. 2; 2. B | same as sheet 1 no. 1"])
    == ["1:1>1:2"]
}

test "links that lead into a loop are kept" {
  expect blames([
    "Sheet 1; 1. A; 2. B | same as sheet 1 no. 1",
    "Sheet 2; 1. A | same as sheet 1 no. 1 | same as sheet 3 no. 1",
    "Sheet 3; 1. A | same as sheet 1 no. 1",
  ]) == ["1:2>1:1"]
}

test "a longer loop is found once a shorter one is gone" {
  expect blames([
    "Sheet 1; 1. A; 2. B | same as sheet 1 no. 1; 3. C | same as sheet 2 no. 1",
    "Sheet 2; 1. C; 2. D | same as sheet 1 no. 1",
  ]) == ["1:2>1:1", "1:3>2:1 2:2>1:1"]
}

test "a link that's on every loop is blamed alone" {
  expect blames([
    "Sheet 1; 1. A; 2. B; 4. C",
    "Sheet 2; 1. B | same as sheet 1 no. 2; 2. C | same as sheet 1 no. 4; 4. A | same as sheet 1 no. 1",
  ]) == ["2:4>1:1"]
}

test "of two links that make a loop together, one that's written at both ends isn't spared" {
  expect blames([
    "Sheet 1; 1. A; 2. B | same as sheet 2 no. 1",
    "Sheet 2; 1. B | same as sheet 1 no. 2; 2. C | same as sheet 1 no. 1",
  ]) == ["1:2>2:1 2:2>1:1"]
}

test "every link of equally short loops is blamed, and a longer way round is kept" {
  found = blames([
    "Sheet 1; 1. A; 2. B | same as sheet 2 no. 1; 3. C | same as sheet 3 no. 1",
    "Sheet 2; 1. B; 2. D | same as sheet 4 no. 1; 3. E | same as sheet 5 no. 1",
    "Sheet 3; 1. C; 2. D | same as sheet 4 no. 1",
    "Sheet 4; 1. D; 2. F | same as sheet 1 no. 1; 3. G | same as sheet 1 no. 1",
    "Sheet 5; 1. E; 2. D | same as sheet 4 no. 1",
  ])

  expect found.join(" ").words().list().sorted().join(" ")
    == "1:2>2:1 1:3>3:1 2:2>4:1 3:2>4:1 4:2>1:1 4:3>1:1"
}

test "a loop is as short as another, however many climbs and continuations come after its links" {
  (near, far) = each((2, 3), (3, 2))
  found = blames([
    "Sheet 1; 1. A | same as sheet 2 no. 1; 2. B | same as sheet 3 no. 1",
    "Sheet 2; 1. A; {near}. C | same as sheet 1 no. 1; {far}. D | same as sheet 4 no. 1",
    "Sheet 3; 1. B; 2. E | same as sheet 1 no. 1",
    "Sheet 4; 1. D; 2. F; 4. A | continued on sheet 1",
  ])

  expect found.join(" ").words().list().sorted().join(" ")
    == ["1:1>2:1", "1:2>3:1", "2:{near}>1:1", "2:{far}>4:1", "3:2>1:1"].sorted().join(" ")
}

test "every loop crosses a gate" (drawn: List<(u8, u8, Bool)>) {
  var edges = List.filled_by(15, at => {
    up = Parentage { child: at + 1, parent: 2 * at + 2, role: :father }
    Edge.of(up.child, up.parent, :climb(up))
  })

  for link, (a, b, is_kept) in drawn {
    (from, to) = (Int(a) % 32, Int(b) % 32)
    both_ways = [Edge.of(from, to, :cross(link)), Edge.of(to, from, :cross(link))]
    can_be_kept = is_kept and tangles(32, edges + both_ways).is_empty()
    edges.extend(both_ways.map(edge => Edge {
      ..edge,
      suspect: if can_be_kept { none } else { link },
    }))
  }

  for tangle in tangles(32, edges) {
    expect tangles(tangle.node_count(), without(tangle.edges, tangle.gates())).is_empty()
  }
}

test "the check rejects a loop that can't be walked, has a detour or blames a bystander" {
  drawn = chart_of([
    "Sheet 1; 1. A; 2. B | same as sheet 1 no. 1 | same as sheet 2 no. 1",
    "Sheet 2; 1. B",
  ])

  climb = Move.climb(drawn.parentages[0])
  real = Loop { blamed: [0], moves: [climb, :cross(0)], stops: [0, 1] }
  expect find_loops(drawn) == [real] and are_real(drawn, [real])

  made_up = Move.climb(Parentage { child: 0, parent: 1, role: :mother })
  wrong = each(
    Loop { ..real, blamed: [0, 1] },
    Loop { ..real, moves: [made_up, :cross(0)] },
    Loop { ..real, stops: [0] },
    Loop { blamed: [1], moves: [climb, :cross(1)], stops: [0, 1] },
    Loop { blamed: [1], moves: [:cross(1), :cross(1)], stops: [1, 2] },
    Loop { blamed: [1], moves: [climb, :cross(1), :cross(1), :cross(0)], stops: [0, 1, 2, 1] },
  )

  expect not are_real(drawn, [real, wrong])
}
