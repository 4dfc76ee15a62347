// Lays all the sheets' entries out in one list, and looks up what their numbers and references
// point to. Nobody is merged yet.
import ./sheet {
  Entry, LinkKey, Place, Reference, Sheet, child_number, has_each_number_once, has_each_sheet_once,
}

// One entry of one sheet. Other modules name a slot by its index in the chart.
pub data Slot { place: Place, name: Text, references: List<Reference> }

pub type Role = father | mother

// A sheet's statement that one slot holds the father or the mother of another.
pub data Parentage { child: Size, parent: Size, role: Role }

// All the references of one kind between two slots. `reference` is written in `from`, and names
// `to`. If `to` writes one back, that's `reply`, and `from` is the earlier slot.
pub data Link { from: Size, to: Size, reference: Reference, reply: Reference? = none }

// A reference to a sheet or a number that isn't there.
pub data LooseEnd { from: Size, reference: Reference }

pub type Chart {
  pub readonly slots: List<Slot>,  // in order of their sheets and numbers
  pub readonly parentages: List<Parentage>,
  pub readonly links: List<Link>,
  pub readonly loose_ends: List<LooseEnd>,
}
  claim has_each_place_once(@slots)
  claim every up in @parentages { is_numbered_right(@slots, up) }
  claim has_every_parent(@slots, @parentages)
  claim every link in @links { is_written(@slots, link) }
  claim has_each_link_once(@links)
  claim has_every_reference(@slots, @links, @loose_ends)
  claim every end in @loose_ends { is_missing(@slots, end) }
  claim @loose_ends.size == @slots.sum(slot => missing_count(@slots, slot.references))

pub spec fn has_each_place_once(slots: [Slot]) -> Bool {
  every a in 0..slots.size {
    every b in 0..slots.size { a == b or slots[a].place != slots[b].place }
  }
}

// Every entry has a slot with its place, its name and its references, and there's no other slot.
pub spec fn holds_the_entries(slots: [Slot], sheets: [Sheet]) -> Bool {
  (every page in sheets {
    every entry in page.entries {
      any slot in slots { is_slot_of(slot, page, entry) }
    }
  })
    and every slot in slots {
      any page in sheets {
        any entry in page.entries { is_slot_of(slot, page, entry) }
      }
    }
}

spec fn is_slot_of(slot: Slot, page: Sheet, entry: Entry) -> Bool {
  slot.place.sheet == page.number
    and slot.place.number == entry.number
    and slot.name == entry.name
    and slot.references == entry.references
}

// A father has twice the child's number, and a mother the next number, on the child's sheet.
pub spec fn is_numbered_right(slots: [Slot], up: Parentage) -> Bool {
  up.child < slots.size
    and up.parent < slots.size
    and slots[up.parent].place.sheet == slots[up.child].place.sheet
    and slots[up.parent].place.number
      == 2 * slots[up.child].place.number + if up.role is :father { 0 } else { 1 }
}

// Everyone but a sheet's no. 1 is somebody's parent.
pub spec fn has_every_parent(slots: [Slot], parentages: [Parentage]) -> Bool {
  every at, slot in slots {
    slot.place.number == 1 or any up in parentages { up.parent == at }
  }
}

// The link's reference is written at one end, and names the other. So is any reply, the other way.
pub spec fn is_written(slots: [Slot], link: Link) -> Bool {
  link.from < slots.size
    and link.to < slots.size
    and slots[link.from].references.has(link.reference)
    and points_to(link.reference, slots[link.to].place)
    and if link.reply is some(reply) {
      link.from < link.to
        and slots[link.to].references.has(reply)
        and points_to(reply, slots[link.from].place)
        and are_of_one_kind(reply, link.reference)
    }
}

// No two links of one kind are between the same two slots.
pub spec fn has_each_link_once(links: [Link]) -> Bool {
  every later in 0..links.size {
    every earlier in 0..later { not are_alike(links[earlier], links[later]) }
  }
}

spec fn are_alike(a: Link, b: Link) -> Bool {
  are_of_one_kind(a.reference, b.reference)
    and ((a.from == b.from and a.to == b.to) or (a.from == b.to and a.to == b.from))
}

// This doesn't call Reference.kind, which is part of the code that the claims check.
spec fn are_of_one_kind(a: Reference, b: Reference) -> Bool {
  (a is :continued_on(_)) == (b is :continued_on(_))
}

// The reference is written in its slot, and no slot has the place that it names.
pub spec fn is_missing(slots: [Slot], end: LooseEnd) -> Bool {
  end.from < slots.size
    and slots[end.from].references.has(end.reference)
    and every slot in slots { not points_to(end.reference, slot.place) }
}

pub spec fn missing_count(slots: [Slot], references: [Reference]) -> Int {
  references.count(reference => every slot in slots { not points_to(reference, slot.place) })
}

pub spec fn points_to(reference: Reference, place: Place) -> Bool {
  match reference {
    :continued_on(page) => place.sheet == page and place.number == 1
    :same_as(named) => place == named
  }
}

pub spec fn has_every_reference(slots: [Slot], links: [Link], loose_ends: [LooseEnd]) -> Bool {
  every from, slot in slots {
    every reference in slot.references { is_followed(from, reference, links, loose_ends) }
  }
}

spec fn is_followed(from: Int, reference: Reference, links: [Link], ends: [LooseEnd]) -> Bool {
  (any link in links { link.from == from and link.reference == reference })
    or (any link in links { link.to == from and link.reply == reference })
    or (any end in ends { end.from == from and end.reference == reference })
}

// Whenever the numbers make one entry the parent of another, the chart says so.
pub proof fn is_stated(chart: Chart, up: Parentage) {
  require is_numbered_right(chart.slots, up)

  claim chart.parentages.has(up)
}

// Each sheet has to be one that a reader accepted.
pub fn Chart.of(sheets: [Sheet]) -> Chart {
  proved require has_each_sheet_once(sheets)
  proved require every page in sheets { has_each_number_once(page.entries) }

  claim holds_the_entries(result.slots, sheets)

  slots = slots_of(sheets)
  index = index_by_place(slots)
  (links, loose_ends) = follow_references(slots, index)
  parentages = parentages_of(slots, index)
  Chart { slots, parentages, links, loose_ends }
}

fn slots_of(sheets: [Sheet]) -> List<Slot> {
  proved require has_each_sheet_once(sheets)
  proved require every page in sheets { has_each_number_once(page.entries) }

  claim holds_the_entries(result, sheets) and has_each_place_once(result)

  var slots = List<Slot>()
  for done, page in sheets {
    for at, entry in page.entries {
      invariant has_each_place_once(slots)
      invariant every other in sheets[..done] {
        every each_entry in other.entries {
          any slot in slots { is_slot_of(slot, other, each_entry) }
        }
      }

      invariant every slot in slots {
        (any other in sheets[..done] {
          any each_entry in other.entries { is_slot_of(slot, other, each_entry) }
        }) or any earlier in 0..at { is_slot_of(slot, page, page.entries[earlier]) }
      }

      place = Place { sheet: page.number, number: entry.number }
      slots.push(Slot { place, name: entry.name, references: entry.references })
    }
  }

  slots.sort_by(slot => (slot.place.sheet, slot.place.number))
  slots
}

spec fn is_index_of(index: Map<Place, Size>, slots: [Slot]) -> Bool {
  (every place, at in index { at < slots.size and slots[at].place == place })
    and every slot in slots { index.has(slot.place) }
}

fn index_by_place(slots: [Slot]) -> Map<Place, Size> {
  claim is_index_of(result, slots)

  var index = Map<Place, Size>()
  for at, slot in slots { index[slot.place] = at }
  index
}

fn parentages_of(slots: [Slot], index: Map<Place, Size>) -> List<Parentage> {
  proved require is_index_of(index, slots)

  claim every up in result { is_numbered_right(slots, up) }
  claim has_every_parent(slots, result)

  var parentages = List<Parentage>()
  for parent, slot in slots {
    number = child_number(slot.place.number) else continue
    place = Place { sheet: slot.place.sheet, number }
    child = index.get(place) else panic("the readers reject a parent who has no child")
    role: Role = if slot.place.number % 2 == 0 { :father } else { :mother }
    parentages.push(Parentage { child, parent, role })
  }

  parentages
}

fn follow_references(slots: [Slot], index: Map<Place, Size>) -> (List<Link>, List<LooseEnd>) {
  proved require is_index_of(index, slots) and has_each_place_once(slots)

  claim every link in result.0 { is_written(slots, link) }
  claim has_each_link_once(result.0)
  claim has_every_reference(slots, result.0, result.1)
  claim every end in result.1 { is_missing(slots, end) }
  claim result.1.size == slots.sum(slot => missing_count(slots, slot.references))

  var links = Map<LinkKey, Link>(), loose_ends = List<LooseEnd>()
  for from, slot in slots {
    for at, reference in slot.references {
      invariant every key, link in links {
        is_written(slots, link)
          and link.from <= from
          and key == LinkKey.of(slots[link.from].place, link.reference)
      }

      invariant every end in loose_ends { is_missing(slots, end) }
      invariant has_every_reference(slots[..from], links.values(), loose_ends)
      invariant every done in slot.references[..at] {
        is_followed(from, done, links.values(), loose_ends)
      }

      invariant loose_ends.size
        == slots[..from].sum(done => missing_count(slots, done.references))
          + missing_count(slots, slot.references[..at])

      if index.get(reference.target()) is some(to) {
        link = Link { from, to, reference }
        edit first = links.get_or_insert(LinkKey.of(slot.place, reference), link)
        if first.from != from { first.reply = reference }
      } else {
        loose_ends.push(LooseEnd { from, reference })
      }
    }
  }

  (links.values(), loose_ends)
}
