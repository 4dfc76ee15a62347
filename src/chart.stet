// Lays all the sheets' entries out in one list, and looks up what their numbers and references
// point to. Nobody is merged yet.
import ./sheet { Place, Reference, Sheet, child_number }

// One entry of one sheet. Other modules name a slot by its index in the chart.
pub data Slot { place: Place, name: Text, references: List<Reference> }

pub type Role = father | mother

// A sheet's statement that one slot holds the father or the mother of another.
pub data Parentage { child: Size, parent: Size, role: Role }

// A reference, with the slot that it's written in and the slot that it names.
pub data Link { from: Size, to: Size, reference: Reference }

// A reference to a sheet or a number that isn't there.
pub data LooseEnd { from: Size, reference: Reference }

pub type Chart {
  pub readonly slots: List<Slot>,  // in order of their sheets and numbers
  pub readonly parentages: List<Parentage>,
  pub readonly links: List<Link>,
  pub readonly loose_ends: List<LooseEnd>,
}

pub data RepeatedSheet { number: Int }

// Each sheet has to be one that a reader accepted.
pub fn Chart.of(sheets: [Sheet]) -> Chart {
  var numbers = Set<Int>()
  for page in sheets {
    if not numbers.add(page.number) { fail RepeatedSheet { number: page.number } }
  }

  slots = slots_of(sheets)
  index = index_by_place(slots)
  (links, loose_ends) = follow_references(slots, index)
  parentages = parentages_of(slots, index)
  Chart { slots, parentages, links, loose_ends }
}

fn slots_of(sheets: [Sheet]) -> List<Slot> {
  var slots = List<Slot>()
  for page in sheets {
    for entry in page.entries {
      place = Place { sheet: page.number, number: entry.number }
      slots.push(Slot { place, name: entry.name, references: entry.references })
    }
  }

  slots.sort_by(slot => (slot.place.sheet, slot.place.number))
  slots
}

fn index_by_place(slots: [Slot]) -> Map<Place, Size> {
  var index = Map<Place, Size>()
  for at, slot in slots { index[slot.place] = at }
  index
}

fn parentages_of(slots: [Slot], index: Map<Place, Size>) -> List<Parentage> {
  var parentages = List<Parentage>()
  for parent, slot in slots {
    number = child_number(slot.place.number) else continue
    place = Place { sheet: slot.place.sheet, number }
    child = index.get(place) else panic("the readers reject a parent who has no child")
    role: Role = if slot.place.number % 2 == 0 { :father } else { :mother }
    parentages.push(Parentage { child, parent, role })
  }

  parentages
}

fn follow_references(slots: [Slot], index: Map<Place, Size>) -> (List<Link>, List<LooseEnd>) {
  var links = List<Link>(), loose_ends = List<LooseEnd>()
  for from, slot in slots {
    for reference in slot.references {
      if index.get(reference.target()) is some(to) {
        links.push(Link { from, to, reference })
      } else {
        loose_ends.push(LooseEnd { from, reference })
      }
    }
  }

  (links, loose_ends)
}
