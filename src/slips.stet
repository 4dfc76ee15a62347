// Finds the slips, which the format's grammar allows, but which would lose or invent someone.
part of reader

const space_or_tab = ascii_set(" \t")

// An editor may start a new line at any of these, though the format doesn't.
const hidden_breaks: List<Text> = ["\x0b", "\u{85}", "\u{2028}", "\u{2029}"]

// These count in any line, even a comment.
fn slip_in_line(line: Str) -> Problem? {
  // A carriage return and a form feed are blank space, which `trim` removes, so they do no harm at
  // either end. The other breaks aren't blank space, and are slips wherever they are.
  middle = line.trim()
  if middle.has('\r') { return :carriage_return }
  if middle.has('\x0c') or hidden_breaks.any(mark => line.contains(mark)) { return :hidden_break }
  none
}

// `padded_name` is all that's between an entry's dot and its first |, with the blank space.
fn slip_in_name(padded_name: Str) -> Problem? {
  if padded_name.get(0) is some(first) and first.is_digit() { return :digit_after_dot }
  if has_reference_words(padded_name.trim()) { return :forgotten_bar }
  none
}

fn has_reference_words(name: Str) -> Bool {
  words = name.split_in(space_or_tab).filter(word => not word.is_empty()).join(" ").lower_ascii()
  words.contains("continued on sheet") or words.contains("same as sheet")
}
