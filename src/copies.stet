// Settles the files that share a sheet number. They're copies if they list the same people,
// whatever their references, and then only the first is used.
//
// Two things stop the run, and they're looked for in this order:
// 1. A sheet's files aren't all copies.
// 2. Copies have different references, and skipping one could lose a link, or let the order of the
//    files decide who is related. The part doubts finds such a reference.
part doubts

import ./chart { Chart }
import ./family { Family }
import ./sheet {
  Entry, LinkKey, Number, Place, Reference, Sheet, has_each_number_once, has_each_sheet_once,
}

// The sheet with this number has files that aren't copies.
pub data FilesDiffer { number: Number }

pub spec fn are_copies(a: Sheet, b: Sheet) -> Bool {
  a.number == b.number and has_everyone_on(a, b) and has_everyone_on(b, a)
}

spec fn has_everyone_on(page: Sheet, other: Sheet) -> Bool {
  every entry in other.entries {
    any own in page.entries { own.number == entry.number and own.name == entry.name }
  }
}

// Two files have this sheet number, and aren't copies.
spec fn files_differ(sheets: [Sheet], number: Int) -> Bool {
  any a in sheets {
    any b in sheets {
      a.number == number and b.number == number and not are_copies(a, b)
    }
  }
}

// Of the first `count` files, those that are their sheet's first.
spec fn firsts_of(sheets: [Sheet], count: Int) -> [Sheet] {
  page = sheets.get(count - 1) else return []
  is_first = every earlier in 0..count - 1 { sheets[earlier].number != page.number }
  firsts_of(sheets, count - 1) + if is_first { [page] } else { [] }
}

// Nobody is lost or renamed by using these in place of the given sheets, and no sheet is made up.
spec fn stand_for(used: [Sheet], given: [Sheet]) -> Bool {
  (every page in given {
    any kept in used { are_copies(kept, page) }
  }) and every kept in used { given.has(kept) }
}

// Returns the sheets to use, or fails with FilesDiffer or a Doubt.
pub fn settle_copies(given: [Sheet]) -> List<Sheet> {
  proved require every page in given { has_each_number_once(page.entries) }

  claim (fails FilesDiffer) == any page in given { files_differ(given, page.number) }
  claim if has_each_sheet_once(given) { succeeds }
  claim if succeeds { result == firsts_of(given, given.size) }
  claim if succeeds { stand_for(result, given) and has_each_sheet_once(result) }

  if differing_sheet(given) is some(number) { fail FilesDiffer { number } }
  used = first_copies(given)
  if doubtful_reference(given, used) is some(doubt) { fail doubt }
  used
}

fn first_copies(sheets: [Sheet]) -> List<Sheet> {
  proved require every page in sheets { not files_differ(sheets, page.number) }

  claim result == firsts_of(sheets, sheets.size)
  claim stand_for(result, sheets) and has_each_sheet_once(result)
  claim if has_each_sheet_once(sheets) { result.size == sheets.size }

  var used = List<Sheet>(), seen = Set<Number>()
  for at, page in sheets {
    invariant every number in seen {
      any earlier in 0..at { sheets[earlier].number == number }
    }

    if seen.add(page.number) { used.push(page) }
  }

  used
}

// Of the sheets whose files aren't all copies, returns the first to be given a second time.
fn differing_sheet(sheets: [Sheet]) -> Number? {
  claim (result is none) == every page in sheets { not files_differ(sheets, page.number) }
  claim if result is some(number) { files_differ(sheets, number) }

  differing = differing_numbers(sheets)
  var seen = Set<Number>()
  for page in sheets {
    if differing.has(page.number) and not seen.add(page.number) { return page.number }
  }

  none
}

fn differing_numbers(sheets: [Sheet]) -> Set<Number> {
  claim every page in sheets { result.has(page.number) == files_differ(sheets, page.number) }

  var first_at = Map<Number, Size>(), differing = Set<Number>()
  for at, page in sheets {
    invariant every number, first in first_at { first < at and sheets[first].number == number }
    invariant every done in sheets[..at] {
      first_at.get(done.number) is some(first)
        and (differing.has(done.number) or are_copies(done, sheets[first]))
    }

    first = first_at.get_or_insert(page.number, at)
    if first != at and not is_copy(page, sheets[first]) { differing.add(page.number) }
  }

  differing
}

fn is_copy(a: Sheet, b: Sheet) -> Bool {
  claim result == are_copies(a, b)

  a.number == b.number and people_on(a) == people_on(b)
}

fn people_on(page: Sheet) -> Set<(Number, Text)> {
  Set.of(page.entries.map(entry => (entry.number, entry.name)))
}
