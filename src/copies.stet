// Leaves out the further copies of a sheet. Copies list the same people, whatever their references.
import ./sheet { Number, Sheet }

pub spec fn are_copies(a: Sheet, b: Sheet) -> Bool {
  a.number == b.number and has_everyone_on(a, b) and has_everyone_on(b, a)
}

spec fn has_everyone_on(page: Sheet, other: Sheet) -> Bool {
  every entry in other.entries {
    any own in page.entries { own.number == entry.number and own.name == entry.name }
  }
}

// Two files have this sheet number, and aren't copies.
spec fn files_differ(sheets: [Sheet], number: Int) -> Bool {
  any a in sheets {
    any b in sheets {
      a.number == number and b.number == number and not are_copies(a, b)
    }
  }
}

// Of the first `count` files, those that are their sheet's first, or whose sheet's files differ.
spec fn kept_of(sheets: [Sheet], count: Int) -> [Sheet] {
  page = sheets.get(count - 1) else return []
  is_first = every earlier in 0..count - 1 { sheets[earlier].number != page.number }
  kept_of(sheets, count - 1)
    + if is_first or files_differ(sheets, page.number) { [page] } else { [] }
}

// Keeps just the first copy of each sheet. If a sheet's files aren't all copies, it keeps them all.
pub fn without_copies(sheets: [Sheet]) -> List<Sheet> {
  claim result == kept_of(sheets, sheets.size)

  // Nobody is lost or renamed by skipping, and no sheet is made up.
  claim every page in sheets {
    any kept in result { are_copies(kept, page) }
  }

  claim every kept in result { sheets.has(kept) }

  // Copies never leave a sheet given twice.
  claim repeats_only_differing(result, sheets)

  differing = differing_numbers(sheets)
  var used = List<Sheet>(), seen = Set<Number>()
  for at, page in sheets {
    invariant every number in seen {
      any earlier in 0..at { sheets[earlier].number == number }
    }

    invariant every kept in used { sheets.has(kept) and seen.has(kept.number) }

    if seen.add(page.number) or differing.has(page.number) { used.push(page) }
  }

  used
}

spec fn repeats_only_differing(used: [Sheet], sheets: [Sheet]) -> Bool {
  every later, page in used {
    every earlier in 0..later {
      used[earlier].number != page.number or files_differ(sheets, page.number)
    }
  }
}

fn differing_numbers(sheets: [Sheet]) -> Set<Number> {
  claim every page in sheets { result.has(page.number) == files_differ(sheets, page.number) }

  var first_at = Map<Number, Size>(), differing = Set<Number>()
  for at, page in sheets {
    invariant every number, first in first_at { first < at and sheets[first].number == number }
    invariant every done in sheets[..at] {
      first_at.get(done.number) is some(first)
        and (differing.has(done.number) or are_copies(done, sheets[first]))
    }

    first = first_at.get_or_insert(page.number, at)
    if first != at and not is_copy(page, sheets[first]) { differing.add(page.number) }
  }

  differing
}

fn is_copy(a: Sheet, b: Sheet) -> Bool {
  claim result == are_copies(a, b)

  a.number == b.number and people_on(a) == people_on(b)
}

fn people_on(page: Sheet) -> Set<(Number, Text)> {
  Set.of(page.entries.map(entry => (entry.number, entry.name)))
}
