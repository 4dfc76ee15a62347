// Reads a printed report as a user would, and turns it into the model's terms. Every row has to be
// understood, and every count in a heading has to be true.
import ./family_generator { Invention, Pointer, number_of, page_of, spot_at }
import ./joining_model { Findings, written }
import ./sheet { Sheet }

// A row of a section, with the rows that are indented below it.
type Item { head: Text, details: List<Text> = [] }
type Section { count: Int, items: List<Item> = [] }

const titles: List<Text> = [
  "Subjects",
  "Distinct ancestors",
  "Conflicting parent claims",
  "Refused links",
  "References to missing entries",
  "Lines of descent",
]

fn sections_of(rows: [Str]) -> Map<Text, Section> {
  var sections = Map<Text, Section>()
  for block in rows.split_where(row => row.is_empty()) {
    (title, some(count)) = block[0].trim_suffix(")").cut_text(" (") else panic("not a heading")
    var section = Section { count: count.to_int() else panic("not a count") }
    for row in block[1..] {
      if row.strip_prefix("    ") is some(detail) {
        section.items[section.items.size - 1].details.push(detail)
      } else {
        section.items.push(Item { head: row.strip_prefix("  ") else panic("not indented") })
      }
    }

    // One loop can explain several refused links, so that heading doesn't count its items.
    expect title == "Refused links" or section.count == section.items.size
    expect not sections.has(title)
    sections[title] = section
  }

  expect sections.keys() == titles.filter(title => sections.has(title))
  sections
}

// What each phrase that a true report could contain stands for.
type Glossary {
  spots: Map<Text, Int> = Map(),
  places: Map<Int, (Int, Int)> = Map(),
  statements: Map<Text, (Int, Int)> = Map(),  // a child's spot, and the parent's
  pointers: Map<Text, Pointer> = Map(),
}

fn Glossary.of(invented: Invention, numbers: [Int], sheets: [Sheet]) -> Glossary {
  var glossary = Glossary {}, labels = Map<Int, Text>()
  for page in sheets {
    for entry in page.entries {
      spot = spot_at(numbers.find(page.number) else panic("an unknown sheet"), entry.number)
      labels[spot] = "{entry.name} [{page.number}:{entry.number}]"
      glossary.spots[labels[spot]] = spot
      glossary.places[spot] = (page.number, entry.number)
    }
  }

  for child in invented.spots {
    for role, parent in invented.parents(child) {
      glossary.statements["{labels[child]} has the {role} {labels[parent]}"] = (child, parent)
    }
  }

  for pointer in invented.pointers {
    page = numbers[page_of(pointer.to)]
    words = if pointer.is_continuation {
      "continued on sheet {page}"
    } else {
      "same as sheet {page} no. {number_of(pointer.to)}"
    }

    glossary.pointers["{labels[pointer.from]} | {words}"] = pointer
  }

  glossary
}

// `numbers` has the number that each of the invention's sheets was given.
pub fn read_report(
  stdout: Str,
  exit_code: Int,
  invented: Invention,
  numbers: [Int],
  sheets: [Sheet],
) -> Findings {
  rows = stdout.lines()
  expect rows[0] == "The old and new readers agree on {sheets.size.with_noun("sheet", "sheets")}."
  expect rows[1] == ""
  sections = sections_of(rows[2..])
  glossary = Glossary.of(invented, numbers, sheets)
  var found = Findings { exit_code }

  // After the list of people, everyone goes by the entry that they were listed under.
  var listed = Map<Text, Int>()
  for title in titles[..2] {
    expect sections[title].items
      .map(item => glossary.entries(item)[0])
      .map(spot => glossary.places[spot])
      .is_sorted()

    for item in sections[title].items {
      entries = glossary.entries(item)
      person = entries.min() else panic("a person has an entry")
      (label, count) = item.head.trim_suffix(" lines").cut_text(", on ")
      expect entries.map(spot => glossary.places[spot]).is_sorted() and count != "1"
      listed[label] = person
      found.people.extend(entries.map(spot => (spot, person)))
      found.line_counts.push((person, (count else "1").to_int() else panic("not a count")))
      if title == "Subjects" { found.subjects.push(person) }
    }
  }

  for item in problems(sections, "Conflicting parent claims") {
    (label, some(fault)) = item.head.cut_text("] ") else panic("nobody is named")
    claims = item.details.map(row => glossary.statements[row]).sorted()
    found.conflicts.push((listed["{label}]"], "{fault}", claims))
  }

  found.refused_count = sections.get("Refused links")?.count else 0
  person_of = Map.of_pairs(found.people)
  for item in problems(sections, "Refused links") {
    for pointer in glossary.read_loop(item, person_of) { found.refused.add(written(pointer)) }
  }

  for item in problems(sections, "References to missing entries") {
    found.missing.push(written(glossary.pointers[item.head]))
    expect item.details.is_empty()
  }

  for item in sections["Lines of descent"].items {
    (number, some(line)) = item.head.cut_text(": ") else panic("the line has no number")
    people = line.trim_suffix(" (disputed)").split_text(" > ").map(label => "{listed[label]}")
    found.lines.push(("{number}: {people.join(" ")}", line.ends_with(" (disputed)")))
    expect item.details.is_empty()
  }

  found.sorted()
}

// A section of problems is left out unless it has some.
fn problems(sections: Map<Text, Section>, title: Str) -> List<Item> {
  section = sections.get(title) else return []
  expect not section.items.is_empty()
  section.items
}

// The spots that a person is listed with.
fn Glossary.entries(self, person: Item) -> List<Int> {
  others = person.details.map(row => @spots[row.strip_prefix("also ") else panic("not an entry")])
  [@spots[person.head.cut_text(", on ").0]] + others
}

// Walks from the person who's named back to that person, without visiting an entry twice. Returns
// the marked pointers, which have to be just those whose ends are listed as different people.
fn Glossary.read_loop(self, story: Item, person_of: Map<Int, Int>) -> List<Pointer> {
  start = @spots[story.head.strip_suffix(" would be their own ancestor:") else panic("not a loop")]
  expect @statements.has(story.details[0])

  var at = start, visited = Set<Int>(), marked = List<Pointer>(), rest = story.details[..]
  while rest.first() is some(row) {
    expect visited.add(at)
    if @statements.get(row) is some((child, parent)) {
      expect child == at
      at = parent
      rest = rest[1..]
      continue
    }

    link = @pointers[row.trim_suffix("  <- refused")]
    expect link.from == at or link.to == at
    at = if link.from == at { link.to } else { link.from }
    is_refused = person_of[link.from] != person_of[link.to]
    for quotation in @quotations(link) {
      expect rest.first() == if is_refused { "{quotation}  <- refused" } else { quotation }
      if is_refused { marked.push(@pointers[quotation]) }
      rest = rest[1..]
    }
  }

  expect at == start and not marked.is_empty()
  marked
}

// A link has a row for each entry that writes it, in order of sheet and number.
fn Glossary.quotations(self, link: Pointer) -> List<Text> {
  rows = @pointers.keys().filter(row => @pointers[row].is_same_link(link))
  rows.sorted_by(row => @places[@pointers[row].from])
}
