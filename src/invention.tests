// Invents families, and writes them out as sheets.
import random
import ./sheet { Entry, Place, Reference, Sheet }

// An entry is a spot, which is 10 times its sheet's position plus its number, from 1 to 7.
// A pointer's `to` may be missing. `earlier_copies` tells the pointers apart if one is repeated.
pub data Pointer { from: Int, to: Int, is_continuation: Bool, earlier_copies: Int = 0 }
pub data Invention { sheet_count: Int, spots: List<Int>, pointers: List<Pointer> }

pub fn invent(edit rng: random.Rng) -> Invention {
  sheet_count = 1 + rng.below(4)
  var spots = List<Int>(), pointers = List<Pointer>()
  for page in 0..sheet_count {
    spots.push(10 * page + 1)
    for number in 2..=7 {
      if spots.has(10 * page + number / 2) and rng.below(3) > 0 { spots.push(10 * page + number) }
    }
  }

  for _ in 0..rng.below(8) {
    from = spots[rng.below(spots.size)]
    is_continuation = rng.below(3) == 0
    to = if is_continuation {
      10 * rng.below(sheet_count) + 1
    } else {
      spots[rng.below(spots.size)]
    }

    pointers.push_unique(Pointer { from, to, is_continuation })
  }

  var invented = Invention { sheet_count, spots, pointers }
  if rng.below(2) == 0 { invented.add_slips(edit rng) }
  invented
}

fn Invention.add(edit self, take pointer: Pointer) {
  while @pointers.has(pointer) { pointer.earlier_copies += 1 }
  @pointers.push(pointer)
}

// Adds references to entries that may be missing, on a sheet that may be too, and repeats others.
fn Invention.add_slips(edit self, edit rng: random.Rng) {
  for _ in 0..rng.below(4) {
    is_continuation = rng.below(3) == 0
    to = 10 * rng.below(@sheet_count + 1) + if is_continuation { 1 } else { 1 + rng.below(9) }
    @add(Pointer { from: @spots[rng.below(@spots.size)], to, is_continuation })
  }

  for _ in 0..rng.below(3) {
    if rng.choice(@pointers) is some(pointer) { @add(pointer) }
  }
}

// The spots of an entry's father and mother, where its sheet has them.
pub fn Invention.parents(self, child: Int) -> Map<Text, Int> {
  var parents = Map<Text, Int>()
  father = child + child % 10
  if father / 10 != child / 10 { return parents }
  if @spots.has(father) { parents["father"] = father }
  if @spots.has(father + 1) { parents["mother"] = father + 1 }
  parents
}

// The sheets get these numbers, each entry gets any of the names, and all is in a random order.
pub fn Invention.sheets(self, numbers: [Int], names: [Text], edit rng: random.Rng) -> List<Sheet> {
  var sheets = List<Sheet>()
  for page in 0..@sheet_count {
    var entries = List<Entry>()
    for spot in @spots.filter(spot => spot / 10 == page) {
      var references = @pointers.filter(pointer => pointer.from == spot).map(pointer => {
        to = Place { sheet: numbers[pointer.to / 10], number: pointer.to % 10 }
        if pointer.is_continuation { Reference.continued_on(to.sheet) } else { :same_as(to) }
      })

      rng.shuffle(edit references)
      entries.push(Entry { number: spot % 10, name: names[rng.below(names.size)], references })
    }

    rng.shuffle(edit entries)
    sheets.push(Sheet { number: numbers[page], entries })
  }

  rng.shuffle(edit sheets)
  sheets
}
