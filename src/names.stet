// Decides whether names agree. Only proofreading asks, and a name never joins anyone.

// The name in small letters, with one space for each run of spaces or tabs.
pub spec fn plain(name: [u8]) -> [u8] {
  last = name.last() else return []
  before = plain(name[..name.size - 1])
  if last is not ' ' | '\t' { return before + [last.lower_ascii()] }
  if before.last() == ' ' { before } else { before + [' '] }
}

pub spec fn agree(a: [u8], b: [u8]) -> Bool {
  plain(a) == "?"
    or plain(b) == "?"
    or plain(a) == plain(b)
    or plain(a).starts_with(plain(b) + ",")
    or plain(b).starts_with(plain(a) + ",")
}

// All of someone's names, in a form that takes one comparison however many there are.
//
// A name's key is its plain form and a comma, or is empty for `?`. So two names agree exactly when
// one's key begins with the other's. If they all agree, `stem` is the longest key. If they don't,
// it's the part before they fork, and only a name that ends by then agrees with them all.
pub data Names { stem: List<u8>, is_forked: Bool = false }

pub fn Names.of(name: [u8]) -> Names {
  var stem = List<u8>()
  for byte in name {
    if byte is not ' ' | '\t' {
      stem.push(byte.lower_ascii())
    } else if stem.last() != ' ' {
      stem.push(' ')
    }
  }

  if stem == "?" { stem.clear() } else { stem.push(',') }
  Names { stem }
}

// Whether the others say all that these do, and perhaps more.
pub fn Names.lead_to(self, others: Names) -> Bool {
  not @is_forked and others.stem.starts_with(@stem)
}

// Whether each of these names agrees with each of the others.
pub fn Names.fit(self, others: Names) -> Bool { @lead_to(others) or others.lead_to(self) }

pub fn Names.together_with(self, others: Names) -> Names {
  if @lead_to(others) { return others }
  if others.lead_to(self) { return self }
  Names { stem: @stem.common_prefix(others.stem), is_forked: true }
}
