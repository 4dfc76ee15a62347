// Proofreads invented families, compares the result with the slow model, and writes what's
// suggested.
import random
import server/scenarios { CommandResult }
import ./chart { Chart }
import ./command_helpers { run_on_invented, with_tool }
import ./family { Family }
import ./family_generator {
  Invention, Pointer, Shape, invent, number_of, page_of, plain_numbers, spot_at, varied_numbers,
}
import ./joining_model
import ./printout { read_report }
import ./proofreading { suggestions }
import ./proofread_model { Cast, Rounds }
import ./sheet { Sheet }
import ./names_model { names_agree }

const spellings: List<Text> = [
  "?",
  "Per Lind",
  "Olof",
  "?",
  "per  LIND, b. 1750",
  "Per Lind, b. 1790",
  "Per Lind, b. 1750, Ekeby",
]

// Some families have few spellings, so that most people fit, and some have many.
fn draw_names(invented: Invention, edit rng: random.Rng) -> Map<Int, Text> {
  in_use = spellings[..2 + rng.below(spellings.size - 1)]
  Map.of(invented.spots, spot => (spot, in_use[rng.below(in_use.size)]))
}

// Unlike in the other tests, an entry keeps its name under every numbering.
fn Cast.sheets(self, numbers: [Int], edit rng: random.Rng) -> List<Sheet> {
  var sheets = @invented.sheets(numbers, ["?"], edit rng)
  for edit page in sheets {
    at = numbers.find(page.number) else panic("an unknown sheet")
    for edit entry in page.entries { entry.name = @names[spot_at(at, entry.number)] }
  }

  sheets
}

fn in_order(spots: [Int], numbers: [Int]) -> List<Int> {
  spots.sorted_by(spot => (numbers[page_of(spot)], number_of(spot)))
}

fn Cast.label(self, spot: Int, numbers: [Int]) -> Text {
  "{@names[spot]} [{numbers[page_of(spot)]}:{number_of(spot)}]"
}

fn Cast.first_spot(self, spot: Int, numbers: [Int]) -> Int {
  in_order(@spots_of(@person[spot]), numbers)[0]
}

fn Cast.first_spots(self, numbers: [Int]) -> List<Int> {
  in_order(@everyone().map(who => @first_spot(who, numbers)), numbers)
}

fn section(title: Str, items: [Text]) -> Text {
  if items.is_empty() { "" } else { "\n{title} ({items.size})\n{items.join("")}" }
}

fn Cast.different_names(self, numbers: [Int]) -> Text {
  people = @first_spots(numbers).map(spot => @person[spot]).filter(who => not @fit(who, who))
  section("People with different names", people.map(who => {
    labels = in_order(@spots_of(who), numbers).map(spot => @label(spot, numbers))
    "  {labels.join("\n    also ")}\n"
  }))
}

// The references that would turn these people into those.
fn Cast.pointers_to(self, joined: Cast, numbers: [Int]) -> List<Pointer> {
  @first_spots(numbers)
    .map(from => Pointer { from, to: joined.first_spot(from, numbers), is_continuation: false })
    .filter(pointer => pointer.from != pointer.to)
}

fn Cast.references(self, pointers: [Pointer], numbers: [Int]) -> Text {
  section("References to write", pointers.map(pointer => {
    words = "same as sheet {numbers[page_of(pointer.to)]} no. {number_of(pointer.to)}"
    "  {@label(pointer.from, numbers)} | {words}\n    which is {@label(pointer.to, numbers)}\n"
  }))
}

// The sections are all that --proofread changes.
fn expect_sections(sheets: [Sheet], sections: Str) {
  plain = run_on_invented("", sheets)
  stdout = plain.stdout.replace("\nLines of descent (", "{sections}\nLines of descent (")
  expect run_on_invented("--proofread", sheets) == CommandResult { ..plain, stdout }
}

// Once the references are written, none is refused or suggested, and no two entries have come
// together whose names don't agree. This goes by the report, and not by the model of the rounds.
fn Cast.check_writing(self, pointers: [Pointer], numbers: [Int], edit rng: random.Rng) {
  invented = Invention { ..@invented, pointers: @invented.pointers + pointers }
  sheets = Cast { ..self, invented }.sheets(numbers, edit rng)
  plain = run_on_invented("", sheets)
  found = read_report(plain.stdout, plain.exit_code, invented, numbers, sheets)
  expect found.refused_count == 0
  expect not run_on_invented("--proofread", sheets).stdout.contains("References to write")
  for (a, who) in found.people {
    for (b, other) in found.people {
      if who == other {
        expect @person[a] == @person[b] or names_agree(@names[a], @names[b])
      }
    }
  }
}

// Proofreads one family under two numberings. Returns its rounds, unless a link is refused.
fn check_invention(shape: Shape, seed: u64) -> Rounds? {
  var rng = random.new(seed)
  var numbers = varied_numbers
  invented = invent(shape, edit rng)
  expected = joining_model.expected(invented)
  cast = Cast {
    invented,
    names: draw_names(invented, edit rng),
    person: Map.of_pairs(expected.people),
  }

  rounds = if expected.refused_count == 0 { Rounds.of(cast) } else { none }
  for _ in 0..2 {
    var references =
      "\nReferences to write (0)\n  None is suggested until the refused links are corrected.\n"
    if rounds is some(done) {
      pointers = cast.pointers_to(done.cast, numbers)
      references = cast.references(pointers, numbers)
      cast.check_writing(pointers, numbers, edit rng)
    }

    expect_sections(cast.sheets(numbers, edit rng), cast.different_names(numbers) + references)
    rng.shuffle(edit numbers)
  }

  rounds
}

test "an invented family is proofread as the model says, however it's numbered" (
  shape: Shape,
  seed: u64,
) with scenarios {
  set_time_limit(120s)
  with_tool(() => { _ = check_invention(shape, seed) })
}

test "so are 400 fixed ones, whose sheets overlap" with scenarios {
  set_time_limit(120s)
  with_tool(() => {
    all = List.filled_by(400, seed => check_invention(:overlapping, u64(seed)))
    done = all.filter_map(rounds => rounds)
    expect all.size - done.size > 20
    expect done.count(rounds => rounds.count > 2) > 20
    expect done.count(rounds => rounds.had_misfit) > 20
    expect done.count(rounds => not rounds.looped.is_empty()) > 20
  })
}

// Adds two sheets of unknown people, on which two groups would make a loop together, and puts one
// of those people in the family, where a later round may find them rivals who don't fit.
fn Cast.add_crossed_groups(edit self, edit rng: random.Rng) {
  (first, second) = (spot_at(@invented.sheet_count, 0), spot_at(@invented.sheet_count + 1, 0))
  var pairs: List<(Int, Int)> = [
    (second + 1, first + 1),
    (second + 2, first + 6),
    (second + 3, first + 5),
  ]
  if rng.choice(@invented.spots.filter(spot => 4 <= number_of(spot) < 8)) is some(spot) {
    pairs.push((spot, first + 2 + spot % 2))
    @names[spot] = "?"
  }

  @invented.sheet_count += 2
  for (from, to) in pairs {
    @invented.pointers.push(Pointer { from, to, is_continuation: false })
  }

  for spot in [1, 2, 3, 5, 6].map(n => first + n) + [1, 2, 3].map(n => second + n) {
    @invented.spots.push(spot)
    @names[spot] = "?"
  }
}

// Few groups are let off a loop, so this tries many families, and doesn't run the command.
test "the suggestions are the model's, even where a group is held back and later joined" {
  set_time_limit(120s)
  var numbers = plain_numbers, releases = 0
  for seed in 0..8000 {
    var rng = random.new(u64(seed))
    rng.shuffle(edit numbers)
    invented = invent(:overlapping, edit rng)
    var cast = Cast { invented, names: draw_names(invented, edit rng), person: Map() }
    if seed % 4 > 0 { cast.add_crossed_groups(edit rng) }
    joined = Family.join(Chart.of(cast.sheets(numbers, edit rng)))
    links = suggestions(joined) else continue

    spots = in_order(cast.invented.spots, numbers)  // the spot of each slot
    for slot, person in joined.person_of { cast.person[spots[slot]] = spots[person] }
    rounds = Rounds.of(cast)
    expected = cast.pointers_to(rounds.cast, numbers).map(pointer => (pointer.from, pointer.to))
    expect (seed, links.map(link => (spots[link.from], spots[link.to]))) == (seed, expected)
    if rounds.had_release { releases += 1 }
  }

  expect releases > 50
}
