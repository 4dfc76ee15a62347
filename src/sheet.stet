// One sheet of a chart, as it's written.

// A sheet's or an entry's number. With at most 18 digits, a parent's number fits in an Int too.
pub type Number = Int where 1 <= it <= 999_999_999_999_999_999

// Where an entry is written.
pub data Place { sheet: Number, number: Number }

pub Place is Ordered

pub Place is Shown {
  fn text(self) -> Text { "{@sheet}:{@number}" }
}

pub type Reference = continued_on(Number) | same_as(Place)

pub Reference is Shown {
  fn text(self) -> Text {
    match self {
      :continued_on(page) => "continued on sheet {page}"
      :same_as(place) => "same as sheet {place.sheet} no. {place.number}"
    }
  }
}

// The entry that a reference names. A continuation sheet starts again at no. 1.
pub fn Reference.target(self) -> Place {
  match self {
    :continued_on(page) => Place { sheet: page, number: 1 }
    :same_as(place) => place
  }
}

pub type Kind = continuation | cross_reference

pub fn Reference.kind(self) -> Kind {
  match self {
    :continued_on(_) => :continuation
    :same_as(_) => :cross_reference
  }
}

// References of one kind between the same two places are one link, whichever end they're written
// at. The chart and the rule on copies both go by this key. The entries needn't exist.
pub data LinkKey { earlier: Place, later: Place, kind: Kind }

pub fn LinkKey.of(from: Place, reference: Reference) -> LinkKey {
  to = reference.target()
  LinkKey { earlier: min(from, to), later: max(from, to), kind: reference.kind() }
}

pub data Entry { number: Number, name: Text, references: List<Reference> = [] }
pub data Sheet { number: Number, entries: List<Entry> }

pub spec fn has_each_number_once(entries: [Entry]) -> Bool {
  every later in 0..entries.size {
    every earlier in 0..later { entries[earlier].number != entries[later].number }
  }
}

pub spec fn has_each_sheet_once(sheets: [Sheet]) -> Bool {
  every later in 0..sheets.size {
    every earlier in 0..later { sheets[earlier].number != sheets[later].number }
  }
}

// Returns the number of the person whose parent this is. No. 1 has no child on its sheet.
pub fn child_number(parent: Number) -> Number? {
  claim (result is none) == (parent == 1)
  claim if result is some(child) { parent == 2 * child or parent == 2 * child + 1 }

  Number.of(parent / 2)
}
