// Unless a test sets the old reader's answer, it runs the real Python.
import ./sheet { Entry, Number, Reference }
import ./slips_model { slips_in }

const sample =
  "# Ekeby\nSheet 1\n1. Anna\n2. Göran | continued on sheet 2\n5. ? | same as sheet 3 no. 4\n"

fn mistake_in(text: Str) -> Malformed? {
  _ = read_with_both(text) catch Malformed(mistake) { return mistake }
  none
}

// A text with a slip is a bad file, and may be named for any of its mistakes. The readers have to
// agree on every other text.
fn expect_agreement(text: Str) {
  slips = slips_in(text)
  if slips.is_empty() {
    expect read_with_old(text) == read_with_new(text)
  } else {
    expect mistake_in(text) is some(mistake)
      and (slips.has((mistake.line, mistake.problem.message))
        or read_with_old(text) == :rejected(mistake))
  }
}

expect read_with_both(sample) == read_sheet(sample)
expect read_with_both("Sheet 1\n2. B") fails Malformed { line: 2, problem: :no_child }

test "what Python writes, both readers read back" (
  number: Number,
  drafts: List<(Text, List<Reference>)>,
) {
  var entries: List<Entry> = [Entry { number: 1, name: "?" }]
  for (name, references) in drafts {
    // The format has no way to write a bar or a line break in a name.
    writable = "<{name.replace("|", "/").replace("\n", " ")}>"
    entries.push(Entry { number: entries.size + 1, name: writable, references })
  }

  written = Sheet { number, entries }
  text = OldReader.write(written)
  expect_agreement(text)
  if slips_in(text).is_empty() { expect read_with_both(text) == written }
}

test "no reference is lost by forgetting the | before it" (
  name: Text,
  references: List<Reference>,
) {
  fields = references.map(reference => "{reference}")
  for forgotten in 0..fields.size {
    var row = "2. <{name.replace("|", "/").replace("\n", " ").replace("\r", " ")}>"
    for at, field in fields {
      row.add(if at == forgotten { " {field}" } else { " | {field}" })
    }

    expect mistake_in("Sheet 1\n1. Anna\n{row}\n")?.line == 3
  }
}

test "a reference's words are found anywhere in a name, and no other wording is" {
  gaps = [" ", "\t", "  \t ", "", "\x0c", "\u{a0}", "-"]
  (first, second) = each(("continued", "on"), ("SAME", "aS"), ("same", "on"), ("ſame", "as"))
  (before, after) = each(("", ""), ("Per, b. 1790 (", " 2)"), ("Åsa same dis", "s"))
  for gap in gaps {
    for other_gap in gaps {
      name = "{before}{first}{gap}{second}{other_gap}Sheet{after}"
      expect_agreement("Sheet 1\n1.{name}")
      expect_agreement("Sheet 1\n1. Anna\n2. {name} | continued on sheet 2\n")

      // A comment can have any words, but not a form feed between them.
      in_comment = mistake_in("# 1. {name}\nSheet 1\n1. Anna")
      if name.has('\x0c') {
        expect in_comment == Malformed { line: 1, problem: :hidden_break }
      } else {
        expect in_comment is none
      }
    }
  }
}

test "wherever an entry with a date wraps, nobody is made of the rest" {
  (day, month) = (each(1..=31), each("5", "05", "12"))
  words = ["2.", "Per", "Lind,", "b.", "{day}.{month}.1820", "in", "Ekeby"].map(word => copy word)
  for at in 1..words.size {
    text = "Sheet 1\n1. Anna\n{words[..at].join(" ")}\n{words[at..].join(" ")}\n"
    expect mistake_in(text) is not none
    expect_agreement(text)
  }
}

// Each way that Unicode has to end a line.
table LineEnd   | text: Str {
  unix          | "\n"
  windows       | "\r\n"
  lone_return   | "\r"
  padded_return | " \r\t"
  form_feed     | "\x0c"
  new_page      | "\x0c\n\x0c"
  vertical_tab  | "\x0b"
  next_line     | "\u{85}"
  line_break    | "\u{2028}"
  new_paragraph | "\u{2029}"
}

test "however its lines end, a sheet is read whole or is a bad file" (rows: List<(LineEnd, Bool)>) {
  var text = "Sheet 1\n", entries = List<Entry>()
  for (line_end, is_comment) in rows {
    if not is_comment {
      entries.push(Entry { number: entries.size + 1, name: "Per" })
    }

    text.add(if is_comment { "# Ekeby" } else { "{entries.size}. Per" })
    text.add(line_end.text)
  }

  if mistake_in(text) is none { expect read_with_both(text).entries == entries }
  expect_agreement(text)
}

// Python's own ideas of a digit, a space and a line break are wider than the format's.
const odd_pieces: List<Text> = [
  "",
  " ",
  "\t",
  "\r",
  "\n",
  "\r\n",
  "\x0b",
  "\x0c",
  "\x1c",
  "\0",
  "\u{85}",
  "\u{a0}",
  "\u{2028}",
  "\u{2029}",
  "\u{feff}",
  "٣",
  "²",
  "0",
  "1",
  "3",
  "+",
  "-",
  "_",
  ".",
  "|",
  "#",
  "99999999999999999",
  "999999999999999999",
]

test "the readers agree wherever one odd piece is put in" {
  chars = sample.char_list().map(char => "{char}")
  for piece in odd_pieces {
    for at in 0..=chars.size {
      before = chars[..at].join("")
      expect_agreement(before + piece + chars[at..].join(""))
      if at < chars.size { expect_agreement(before + piece + chars[at + 1..].join("")) }
    }
  }
}

test "the readers agree on a sheet that's damaged in several places" (edits: List<(u8, u8)>) {
  var chars = sample.char_list().map(char => "{char}")
  for (at, piece) in edits {
    chars[Int(at) % chars.size] = odd_pieces[Int(piece) % odd_pieces.size]
    expect_agreement(chars.join(""))
  }
}

test "the readers agree on any text" (text: Text) {
  expect_agreement(text)
  expect_agreement("Sheet 1\n1.{text}")
}

fn disagreement_over(text: Str) -> Text {
  _ = read_with_both(text) catch Disagreement(found) { return found.explanation() }
  "they agree"
}

test "a different entry is a disagreement" {
  OldReader.read.answer_next(read_sheet("Sheet 1\n1. Anne"))
  explanation = disagreement_over("Sheet 1\n1. Anna")
  expect explanation.contains("Anne") and explanation.contains("Anna")
}

test "a missing entry is a disagreement" {
  OldReader.read.answer_next(read_sheet("Sheet 1\n1. Anna"))
  expect disagreement_over(sample)
    == "the old reader found sheet 1 with 1 entry, but the new one found sheet 1 with 3 entries"
}

test "a sheet that only one reader accepts is a disagreement" {
  OldReader.read.answer_next(read_sheet("Sheet 1\n1. Anna"))
  expect disagreement_over("Sheet 1").ends_with("rejected line 1 (the sheet has no entries)")
}

test "a crash of the old reader is a disagreement" {
  OldReader.read.answer_next(glue.LibraryError { message: "MemoryError" })
  expect disagreement_over(sample).starts_with("the old reader failed (MemoryError)")
}
