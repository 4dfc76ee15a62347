// A slow model of the slips that the old reader lets through, and that make a file bad.

const forgotten_bar = "a reference needs a | before it"
const carriage_return = "a carriage return is in the middle of the line"
const digit_after_dot = "a digit follows the entry's dot, as in a date"
const hidden_break = "the line has a hidden line or page break"

// Returns the line and the message of each slip in a file.
pub fn slips_in(text: Str) -> List<(Int, Text)> {
  var slips = List<(Int, Text)>()
  for index, line in text.trim_prefix("\u{feff}").split('\n').list() {
    row = line.trim_chars(ascii_set(" \t\r\x0c"))
    if row.has('\r') { slips.push((index + 1, carriage_return)) }
    if row.has('\x0c') or line.char_list().any(char => Int(char) is 0x0b | 0x85 | 0x2028 | 0x2029) {
      slips.push((index + 1, hidden_break))
    }

    name = row.cut('|').0.cut('.').1 else ""
    if not row.starts_with("#") and has_reference(name) { slips.push((index + 1, forgotten_bar)) }
    after_number = row.bytes[row.bytes.skip(0, ascii_set("0123456789"))..]
    if after_number.size < row.size and after_number is ['.', '0'..='9', ..] {
      slips.push((index + 1, digit_after_dot))
    }
  }

  slips
}

fn has_reference(name: [u8]) -> Bool {
  for at in 0..name.size {
    if begins(name[at..], "continued on sheet") or begins(name[at..], "same as sheet") {
      return true
    }
  }

  false
}

// A letter of the phrase stands for either case, and a space for one or more spaces or tabs.
fn begins(text: [u8], phrase: [u8]) -> Bool {
  wanted = phrase.first() else return true
  found = text.first() else return false
  if wanted != ' ' {
    return found.lower_ascii() == wanted and begins(text[1..], phrase[1..])
  }

  found is ' ' | '\t' and (begins(text[1..], phrase[1..]) or begins(text[1..], phrase))
}
