// Invents families and writes them out as sheets, for the tests in the *_invented.tests files.
import random
import ./sheet { Entry, Place, Reference, Sheet }

const max_sheets = 12

// A number for each sheet that a family can have, and one more for a reference to a missing sheet.
pub const plain_numbers: List<Int> = List.filled_by(max_sheets + 1, page => page + 1)

// To renumber a family, shuffle these. They include the largest that a sheet can have.
pub const varied_numbers: List<Int> = plain_numbers + [100, 999_999_999_999_999_999]

// An entry is a spot, which is 100 times its sheet's position plus its number, from 1 to 31.
pub fn spot_at(page: Int, number: Int) -> Int { 100 * page + number }
pub fn page_of(spot: Int) -> Int { spot / 100 }
pub fn number_of(spot: Int) -> Int { spot % 100 }

// A pointer's `to` may be missing. `earlier_copies` tells the pointers apart if one is repeated.
pub data Pointer { from: Int, to: Int, is_continuation: Bool, earlier_copies: Int = 0 }
pub data Invention { sheet_count: Int, spots: List<Int>, pointers: List<Pointer> }

// References of one kind between the same two entries are one link.
pub fn Pointer.is_same_link(self, other: Pointer) -> Bool {
  @is_continuation == other.is_continuation
    and [@from, @to].sorted() == [other.from, other.to].sorted()
}

pub type Shape =
  | crowded      // up to 4 small sheets, with references that go anywhere
  | sprawling    // up to 12 large sheets that continue each other, with a few mistakes
  | circling     // up to 12 tiny sheets, whose references make long loops that cross
  | overlapping  // up to 7 sheets that share people, whose parents no reference joins

pub fn invent(shape: Shape, edit rng: random.Rng) -> Invention {
  var invented = match shape {
    :crowded => crowded(edit rng)
    :sprawling => sprawling(edit rng)
    :circling => circling(edit rng)
    :overlapping => overlapping(edit rng)
  }

  if rng.below(2) == 0 { invented.add_slips(edit rng) }
  invented
}

fn unlinked(sheet_count: Int, last_number: Int, edit rng: random.Rng) -> Invention {
  var spots = List<Int>()
  for page in 0..sheet_count {
    spots.push(spot_at(page, 1))
    for number in 2..=last_number {
      if spots.has(spot_at(page, number / 2)) and rng.below(3) > 0 {
        spots.push(spot_at(page, number))
      }
    }
  }

  Invention { sheet_count, spots, pointers: [] }
}

fn crowded(edit rng: random.Rng) -> Invention {
  var invented = unlinked(1 + rng.below(4), 7, edit rng)
  for _ in 0..rng.below(8) {
    invented.pointers.push_unique(invented.any_pointer(edit rng))
  }

  invented
}

fn sprawling(edit rng: random.Rng) -> Invention {
  var invented = unlinked(5 + rng.below(max_sheets - 4), 31, edit rng)
  for page in 1..invented.sheet_count {
    earlier = invented.spots.filter(spot => page - 3 <= page_of(spot) < page)
    for _ in 0..=rng.below(3) {
      (from, to) = (pick(earlier, edit rng), spot_at(page, 1))
      invented.add(Pointer { from, to, is_continuation: true })
      if rng.below(4) == 0 {
        invented.add(Pointer { from: to, to: from, is_continuation: false })
      }
    }
  }

  for _ in 0..rng.below(4) { invented.add(invented.any_pointer(edit rng)) }
  invented
}

fn circling(edit rng: random.Rng) -> Invention {
  var invented = unlinked(5 + rng.below(max_sheets - 4), 3, edit rng)
  is_continuation = rng.below(2) == 0
  for _ in 0..3 {
    var pages = List.filled_by(invented.sheet_count, page => page)
    rng.shuffle(edit pages)
    pages.truncate(3 + rng.below(3))
    for at, page in pages {
      from = pick(invented.spots.filter(spot => page_of(spot) == page), edit rng)
      invented.add(Pointer { from, to: spot_at(pages[(at + 1) % pages.size], 1), is_continuation })
    }
  }

  invented
}

fn overlapping(edit rng: random.Rng) -> Invention {
  var invented = unlinked(2 + rng.below(6), 15, edit rng)
  for page in 1..invented.sheet_count {
    earlier = invented.spots.filter(spot => page_of(spot) < page)
    if rng.below(3) > 0 {
      to = pick(earlier.filter(spot => number_of(spot) == 1), edit rng)
      invented.add(Pointer { from: spot_at(page, 1), to, is_continuation: false })
    }

    // These seldom make a father a mother, or a loop that's refused, but joining more people may.
    parents = invented.spots.filter(spot => page_of(spot) == page and number_of(spot) > 1)
    for _ in 0..rng.below(3) {
      from = rng.choice(parents) else continue
      to = rng.choice(earlier.filter(spot => number_of(spot) > 1 and spot % 2 == from % 2))
        else continue
      invented.add(Pointer { from, to, is_continuation: false })
    }
  }

  invented
}

fn pick(spots: [Int], edit rng: random.Rng) -> Int { spots[rng.below(spots.size)] }

fn Invention.any_pointer(self, edit rng: random.Rng) -> Pointer {
  from = pick(@spots, edit rng)
  is_continuation = rng.below(3) == 0
  to = if is_continuation { spot_at(rng.below(@sheet_count), 1) } else { pick(@spots, edit rng) }
  Pointer { from, to, is_continuation }
}

fn Invention.add(edit self, take pointer: Pointer) {
  while @pointers.has(pointer) { pointer.earlier_copies += 1 }
  @pointers.push(pointer)
}

// Adds references to entries that may be missing, on a sheet that may be too, and repeats others.
fn Invention.add_slips(edit self, edit rng: random.Rng) {
  for _ in 0..rng.below(4) {
    is_continuation = rng.below(3) == 0
    to = spot_at(rng.below(@sheet_count + 1), if is_continuation { 1 } else { 1 + rng.below(9) })
    @add(Pointer { from: pick(@spots, edit rng), to, is_continuation })
  }

  for _ in 0..rng.below(3) {
    if rng.choice(@pointers) is some(pointer) { @add(pointer) }
  }
}

// Writes about half of the links again, at either end. A continuation can only name a no. 1.
pub fn Invention.with_repeats(self, edit rng: random.Rng) -> Invention {
  var repeated = self
  for pointer in @pointers.filter(pointer => @spots.has(pointer.to)) {
    if rng.below(4) == 0 { repeated.add(pointer) }
    if rng.below(3) == 0 and (number_of(pointer.from) == 1 or not pointer.is_continuation) {
      repeated.add(Pointer { ..pointer, from: pointer.to, to: pointer.from })
    }
  }

  repeated
}

// The spots of an entry's father and mother, where its sheet has them.
pub fn Invention.parents(self, child: Int) -> Map<Text, Int> {
  var parents = Map<Text, Int>()
  father = spot_at(page_of(child), 2 * number_of(child))
  if @spots.has(father) { parents["father"] = father }
  if @spots.has(father + 1) { parents["mother"] = father + 1 }
  parents
}

// The sheets get these numbers, each entry gets any of the names, and all is in a random order.
pub fn Invention.sheets(self, numbers: [Int], names: [Text], edit rng: random.Rng) -> List<Sheet> {
  var sheets = List<Sheet>()
  for page in 0..@sheet_count {
    var entries = List<Entry>()
    for spot in @spots.filter(spot => page_of(spot) == page) {
      var references = @pointers.filter(pointer => pointer.from == spot).map(pointer => {
        to = Place { sheet: numbers[page_of(pointer.to)], number: number_of(pointer.to) }
        if pointer.is_continuation { Reference.continued_on(to.sheet) } else { :same_as(to) }
      })

      rng.shuffle(edit references)
      entries.push(Entry {
        number: number_of(spot),
        name: names[rng.below(names.size)],
        references,
      })
    }

    rng.shuffle(edit entries)
    sheets.push(Sheet { number: numbers[page], entries })
  }

  rng.shuffle(edit sheets)
  sheets
}
