// Unless a test sets the old reader's answer, it runs the real Python.
import ./sheet { Entry, Number, Reference }

const sample =
  "# Ekeby\nSheet 1\n1. Anna\n2. Göran | continued on sheet 2\n5. ? | same as sheet 3 no. 4\n"

fn expect_agreement(text: Str) { expect read_with_old(text) == read_with_new(text) }

expect read_with_both(sample) == read_sheet(sample)
expect read_with_both("Sheet 1\n2. B") fails Malformed { line: 2, problem: :no_child }

test "what Python writes, both readers read back" (
  number: Number,
  drafts: List<(Text, List<Reference>)>,
) {
  var entries: List<Entry> = [Entry { number: 1, name: "?" }]
  for (name, references) in drafts {
    // The format has no way to write a bar or a line break in a name.
    writable = "<{name.replace("|", "/").replace("\n", " ")}>"
    entries.push(Entry { number: entries.size + 1, name: writable, references })
  }

  written = Sheet { number, entries }
  expect read_with_both(OldReader.write(written)) == written
}

// Python's own ideas of a digit, a space and a line break are wider than the format's.
const odd_pieces: List<Text> = [
  "",
  " ",
  "\t",
  "\r",
  "\n",
  "\r\n",
  "\x0b",
  "\x0c",
  "\x1c",
  "\0",
  "\u{85}",
  "\u{a0}",
  "\u{2028}",
  "\u{feff}",
  "٣",
  "²",
  "0",
  "1",
  "3",
  "+",
  "-",
  "_",
  ".",
  "|",
  "#",
  "99999999999999999",
  "999999999999999999",
]

test "the readers agree wherever one odd piece is put in" {
  chars = sample.char_list().map(char => "{char}")
  for piece in odd_pieces {
    for at in 0..=chars.size {
      before = chars[..at].join("")
      expect_agreement(before + piece + chars[at..].join(""))
      if at < chars.size { expect_agreement(before + piece + chars[at + 1..].join("")) }
    }
  }
}

test "the readers agree on a sheet that's damaged in several places" (edits: List<(u8, u8)>) {
  var chars = sample.char_list().map(char => "{char}")
  for (at, piece) in edits {
    chars[Int(at) % chars.size] = odd_pieces[Int(piece) % odd_pieces.size]
    expect_agreement(chars.join(""))
  }
}

test "the readers agree on any text" (text: Text) {
  expect_agreement(text)
  expect_agreement("Sheet 1\n1.{text}")
}

fn disagreement_over(text: Str) -> Text {
  _ = read_with_both(text) catch Disagreement(found) { return found.explanation() }
  "they agree"
}

test "a different entry is a disagreement" {
  OldReader.read.answer_next(read_sheet("Sheet 1\n1. Anne"))
  explanation = disagreement_over("Sheet 1\n1. Anna")
  expect explanation.contains("Anne") and explanation.contains("Anna")
}

test "a missing entry is a disagreement" {
  OldReader.read.answer_next(read_sheet("Sheet 1\n1. Anna"))
  expect disagreement_over(sample)
    == "the old reader found sheet 1 with 1 entry, but the new one found sheet 1 with 3 entries"
}

test "a sheet that only one reader accepts is a disagreement" {
  OldReader.read.answer_next(read_sheet("Sheet 1\n1. Anna"))
  expect disagreement_over("Sheet 1").ends_with("rejected line 1 (the sheet has no entries)")
}

test "a crash of the old reader is a disagreement" {
  OldReader.read.answer_next(glue.LibraryError { message: "MemoryError" })
  expect disagreement_over(sample).starts_with("the old reader failed (MemoryError)")
}
