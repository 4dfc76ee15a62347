// The new reader of single sheets, which replaces the one in legacy/pedigree_sheet.py.
part slips

import ./sheet { Entry, Number, Place, Reference, Sheet, child_number, has_each_number_once }

const max_digits = 18

// A slip is a mistake that the old reader doesn't look for. The part slips finds them.
pub table Problem | is_slip: Bool | message: Str {
  no_heading      | false         | "expected a heading such as 'Sheet 1'"
  no_entries      | false         | "the sheet has no entries"
  bad_number      | false         | "expected an entry such as '1. Anna Lind', with a number of up to 18 digits"
  no_name         | false         | "the entry has no name (write ? if it's unknown)"
  bad_reference   | false         | "expected 'continued on sheet N' or 'same as sheet N no. M' after the |"
  repeated_number | false         | "an earlier entry has this number"
  no_child        | false         | "this person's child, who has half the number, isn't on the sheet"
  forgotten_bar   | true          | "a reference needs a | before it"
  carriage_return | true          | "a carriage return is in the middle of the line"
  digit_after_dot | true          | "a digit follows the entry's dot, as in a date"
  hidden_break    | true          | "the line has a hidden line or page break"
}

// Why a text isn't a sheet. Lines count from 1.
pub data Malformed { line: Int, problem: Problem }

// A line that's neither blank nor a comment, without the spaces around it.
type Row { line: Int, text: Str }

// Nothing in the line could be taken for the end of one, except in the blank space at its ends.
spec fn is_unbroken(line: [u8]) -> Bool {
  not line.trim().has('\r')
    and not line.trim().has('\x0c')
    and not line.has('\x0b')
    and not line.contains("\u{85}")
    and not line.contains("\u{2028}")
    and not line.contains("\u{2029}")
}

// Digits, a dot and another digit.
spec fn begins_like_a_date(row: [u8]) -> Bool {
  any dot in 1..row.size - 1 {
    row[dot] == '.' and row[dot + 1].is_digit() and every at in 0..dot { row[at].is_digit() }
  }
}

pub fn read_sheet(text: Str) -> Sheet {
  claim if succeeds { has_each_number_once(result.entries) }
  claim if succeeds {
    every line in text.lines() { is_unbroken(line) }
  }

  claim if succeeds {
    every line in text.lines() { not begins_like_a_date(line.trim()) }
  }

  claim if succeeds {
    every entry in result.entries { not has_reference_words(entry.name) }
  }

  rows = rows_of(text)
  heading = rows.first() else fail Malformed { line: 1, problem: :no_heading }
  number = read_heading(heading.text) else fail heading.malformed(:no_heading)
  if rows.size == 1 { fail heading.malformed(:no_entries) }

  var entries = List<Entry>(), line_of = Map<Number, Int>()
  for at, row in rows[1..] {
    invariant every done in 0..=at { not begins_like_a_date(rows[done].text) }
    invariant every entry in entries {
      line_of.has(entry.number) and not has_reference_words(entry.name)
    }

    entry = read_entry(row.text) catch problem { fail row.malformed(problem) }
    if line_of.has(entry.number) { fail row.malformed(:repeated_number) }
    line_of[entry.number] = row.line
    entries.push(entry)
  }

  for parent, line in line_of {
    if child_number(parent) is some(child) and not line_of.has(child) {
      fail Malformed { line, problem: :no_child }
    }
  }

  Sheet { number, entries }
}

fn Row.malformed(self, problem: Problem) -> Malformed { Malformed { line: @line, problem } }

fn rows_of(text: Str) -> List<Row> {
  claim if succeeds {
    every line in text.lines() { is_unbroken(line) }
  }

  claim if succeeds {
    every line in text.lines() {
      line.trim().is_empty()
        or line.trim().starts_with("#")
        or any row in result { row.text == line.trim() }
    }
  }

  // `lines` also drops a byte order mark at the start of the text, as the old reader does.
  var rows = List<Row>()
  for index, line in text.lines() {
    if slip_in_line(line) is some(problem) { fail Malformed { line: index + 1, problem } }
    trimmed = line.trim()
    if trimmed.is_empty() or trimmed.starts_with("#") { continue }
    rows.push(Row { line: index + 1, text: trimmed })
  }

  rows
}

fn read_heading(text: Str) -> Number? {
  claim result is none or not begins_like_a_date(text)

  ["Sheet", digits] = text.words().list() else return none
  read_number(digits)
}

fn read_entry(text: Str) -> Entry {
  claim if succeeds {
    not begins_like_a_date(text) and not has_reference_words(result.name)
  }

  (digits, some(rest)) = text.cut('.') else fail Problem.bad_number
  number = read_number(digits) else fail Problem.bad_number
  (padded_name, fields) = rest.cut('|')
  if slip_in_name(padded_name) is some(problem) { fail problem }
  name = padded_name.trim()
  if name.is_empty() { fail Problem.no_name }

  var references = List<Reference>()
  if fields is some(written) {
    for field in written.split('|') {
      references.push(read_reference(field) else fail Problem.bad_reference)
    }
  }

  Entry { number, name, references }
}

fn read_reference(text: Str) -> Reference? {
  match text.words().list() {
    ["continued", "on", "sheet", page] => :continued_on(try read_number(page))
    ["same", "as", "sheet", page, "no.", number] => {
      :same_as(Place { sheet: try read_number(page), number: try read_number(number) })
    }
    else => none
  }
}

fn read_number(digits: Str) -> Number? {
  if digits.size > max_digits { return none }
  Number.of(try digits.parse_digits(10))
}
