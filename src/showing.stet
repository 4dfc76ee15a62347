// For proofs that a text has some part in it, however the text is added to.

pub spec fn shows(text: [u8], part: [u8]) -> Bool {
  opaque
  text.contains(part)
}

pub proof fn shows_itself(text: [u8]) { claim shows(text, text) }

pub proof fn sum_shows(first: [u8], second: [u8], part: [u8]) {
  about shows(first + second, part)

  claim if shows(first, part) or shows(second, part) { shows(first + second, part) }
}

pub proof fn join_shows(parts: [[u8]]) {
  claim every part in parts { shows(parts.join(""), part) }

  last = parts.last() else return
  join_shows(parts[..parts.size - 1])
  shows_itself(last)
}
