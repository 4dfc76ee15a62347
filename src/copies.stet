// Leaves out the further copies of a sheet. Copies list the same people, whatever their references.
import ./sheet { Number, Sheet }

// Keeps just the first copy of each sheet. If a sheet's files aren't all copies, it keeps them all.
pub fn without_copies(sheets: [Sheet]) -> List<Sheet> {
  var first_at = Map<Number, Size>(), differing = Set<Number>()
  for at, page in sheets {
    first = first_at.get_or_insert(page.number, at)
    if first != at and people_on(page) != people_on(sheets[first]) { differing.add(page.number) }
  }

  var used = List<Sheet>()
  for at, page in sheets {
    if first_at[page.number] == at or differing.has(page.number) { used.push(page) }
  }

  used
}

fn people_on(page: Sheet) -> Set<(Number, Text)> {
  Set.of(page.entries.map(entry => (entry.number, entry.name)))
}
