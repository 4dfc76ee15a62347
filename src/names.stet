// Decides whether names agree. Only proofreading asks, and a name never joins anyone.

// The name in small letters, with one space for each run of spaces or tabs.
pub spec fn plain(name: [u8]) -> [u8] {
  last = name.last() else return []
  before = plain(name[..name.size - 1])
  if last is not ' ' | '\t' { return before + [last.lower_ascii()] }
  if before.last() == ' ' { before } else { before + [' '] }
}

pub spec fn agree(a: [u8], b: [u8]) -> Bool {
  plain(a) == "?"
    or plain(b) == "?"
    or plain(a) == plain(b)
    or plain(a).starts_with(plain(b) + ",")
    or plain(b).starts_with(plain(a) + ",")
}

pub spec fn key(name: [u8]) -> [u8] {
  if plain(name) == "?" { [] } else { plain(name) + "," }
}

pub spec fn are_in_line(a: [u8], b: [u8]) -> Bool { a.starts_with(b) or b.starts_with(a) }

// Two names agree exactly when one's key begins with the other's.
pub proof fn keys_decide(a: [u8], b: [u8]) {
  about agree(a, b)

  claim agree(a, b) == are_in_line(key(a), key(b))
}

// All of someone's names, in a form that takes one comparison however many there are. If they all
// agree, `stem` is the longest key. If they don't, it's the part before their keys fork, and only a
// name whose key ends by then agrees with them all.
pub data Names { stem: List<u8>, is_forked: Bool = false }

pub spec fn covers(names: Names, name_key: [u8]) -> Bool {
  names.stem.starts_with(name_key) or (names.is_forked and name_key.starts_with(names.stem))
}

pub fn Names.of(name: [u8]) -> Names {
  claim result.stem == key(name) and not result.is_forked

  var stem = List<u8>()
  for byte in name {
    if byte is not ' ' | '\t' {
      stem.push(byte.lower_ascii())
    } else if stem.last() != ' ' {
      stem.push(' ')
    }
  }

  if stem == "?" { stem.clear() } else { stem.push(',') }
  Names { stem }
}

// Whether the others say all that these do, and perhaps more.
pub fn Names.are_implied_by(self, others: Names) -> Bool {
  not @is_forked and others.stem.starts_with(@stem)
}

// Whether each of these names agrees with each of the others.
pub fn Names.fit(self, others: Names) -> Bool {
  claim every a: List<u8> {
    every b: List<u8> {
      if result and covers(self, a) and covers(others, b) { are_in_line(a, b) }
    }
  }

  @are_implied_by(others) or others.are_implied_by(self)
}

pub fn Names.together_with(self, others: Names) -> Names {
  claim every name_key: List<u8> {
    if covers(self, name_key) or covers(others, name_key) { covers(result, name_key) }
  }

  claim result.is_forked == (@is_forked or others.is_forked or not are_in_line(@stem, others.stem))
  claim result.is_forked or result.stem == @stem or result.stem == others.stem

  if @are_implied_by(others) { return others }
  if others.are_implied_by(self) { return self }
  Names { stem: @stem.common_prefix(others.stem), is_forked: true }
}
