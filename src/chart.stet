// Lays all the sheets' entries out in one list, and looks up what their numbers and references
// point to. Nobody is merged yet.
import ./sheet { Place, Reference, Sheet, child_number }

// One entry of one sheet. Other modules name a slot by its index in the chart.
pub data Slot { place: Place, name: Text, references: List<Reference> }

pub type Role = father | mother

// A sheet's statement that one slot holds the father or the mother of another.
pub data Parentage { child: Size, parent: Size, role: Role }

// A reference, with the slot that it's written in and the slot that it names.
pub data Link { from: Size, to: Size, reference: Reference }

// A reference to a sheet or a number that isn't there.
pub data LooseEnd { from: Size, reference: Reference }

pub type Chart {
  pub readonly slots: List<Slot>,  // in order of their sheets and numbers
  pub readonly parentages: List<Parentage>,
  pub readonly links: List<Link>,
  pub readonly loose_ends: List<LooseEnd>,
}
  claim every up in @parentages { is_numbered_right(@slots, up) }
  claim has_every_parent(@slots, @parentages)
  claim every link in @links { is_written(@slots, link) }
  claim has_every_reference(@slots, @links, @loose_ends)

// A father has twice the child's number, and a mother the next number, on the child's sheet.
pub spec fn is_numbered_right(slots: [Slot], up: Parentage) -> Bool {
  up.child < slots.size
    and up.parent < slots.size
    and slots[up.parent].place.sheet == slots[up.child].place.sheet
    and slots[up.parent].place.number
      == 2 * slots[up.child].place.number + if up.role is :father { 0 } else { 1 }
}

// Everyone but a sheet's no. 1 is somebody's parent.
pub spec fn has_every_parent(slots: [Slot], parentages: [Parentage]) -> Bool {
  every at, slot in slots {
    slot.place.number == 1 or any up in parentages { up.parent == at }
  }
}

// The link's reference is written at one end, and names the other.
pub spec fn is_written(slots: [Slot], link: Link) -> Bool {
  link.from < slots.size
    and link.to < slots.size
    and slots[link.from].references.has(link.reference)
    and match link.reference {
      :continued_on(page) => slots[link.to].place.sheet == page and slots[link.to].place.number == 1
      :same_as(place) => slots[link.to].place == place
    }
}

pub spec fn has_every_reference(slots: [Slot], links: [Link], loose_ends: [LooseEnd]) -> Bool {
  every from, slot in slots {
    every reference in slot.references { is_followed(from, reference, links, loose_ends) }
  }
}

spec fn is_followed(from: Int, reference: Reference, links: [Link], ends: [LooseEnd]) -> Bool {
  (any link in links { link.from == from and link.reference == reference })
    or (any end in ends { end.from == from and end.reference == reference })
}

pub data RepeatedSheet { number: Int }

// Each sheet has to be one that a reader accepted.
pub fn Chart.of(sheets: [Sheet]) -> Chart {
  var numbers = Set<Int>()
  for page in sheets {
    if not numbers.add(page.number) { fail RepeatedSheet { number: page.number } }
  }

  slots = slots_of(sheets)
  index = index_by_place(slots)
  (links, loose_ends) = follow_references(slots, index)
  parentages = parentages_of(slots, index)
  Chart { slots, parentages, links, loose_ends }
}

fn slots_of(sheets: [Sheet]) -> List<Slot> {
  var slots = List<Slot>()
  for page in sheets {
    for entry in page.entries {
      place = Place { sheet: page.number, number: entry.number }
      slots.push(Slot { place, name: entry.name, references: entry.references })
    }
  }

  slots.sort_by(slot => (slot.place.sheet, slot.place.number))
  slots
}

spec fn is_index_of(index: Map<Place, Size>, slots: [Slot]) -> Bool {
  every place, at in index { at < slots.size and slots[at].place == place }
}

fn index_by_place(slots: [Slot]) -> Map<Place, Size> {
  claim is_index_of(result, slots)

  var index = Map<Place, Size>()
  for at, slot in slots { index[slot.place] = at }
  index
}

fn parentages_of(slots: [Slot], index: Map<Place, Size>) -> List<Parentage> {
  proved require is_index_of(index, slots)

  claim every up in result { is_numbered_right(slots, up) }
  claim has_every_parent(slots, result)

  var parentages = List<Parentage>()
  for parent, slot in slots {
    number = child_number(slot.place.number) else continue
    place = Place { sheet: slot.place.sheet, number }
    child = index.get(place) else panic("the readers reject a parent who has no child")
    role: Role = if slot.place.number % 2 == 0 { :father } else { :mother }
    parentages.push(Parentage { child, parent, role })
  }

  parentages
}

fn follow_references(slots: [Slot], index: Map<Place, Size>) -> (List<Link>, List<LooseEnd>) {
  proved require is_index_of(index, slots)

  claim every link in result.0 { is_written(slots, link) }
  claim has_every_reference(slots, result.0, result.1)

  var links = List<Link>(), loose_ends = List<LooseEnd>()
  for from, slot in slots {
    invariant every link in links { is_written(slots, link) }

    for reference in slot.references {
      if index.get(reference.target()) is some(to) {
        links.push(Link { from, to, reference })
      } else {
        loose_ends.push(LooseEnd { from, reference })
      }
    }
  }

  (links, loose_ends)
}
