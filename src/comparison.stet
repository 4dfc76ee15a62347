// Reads a sheet with both readers, and gives it out only if they agree.
import glue
import ./old_reader { OldReader }
import ./reader { Malformed, read_sheet }
import ./sheet { Sheet, has_each_number_once }

// What one reader made of a text.
pub type Reading = accepted(Sheet) | rejected(Malformed) | crashed(Text)

pub data Disagreement { old_reading: Reading, new_reading: Reading }

// Fails with Malformed if both readers find the same mistake on the same line, or if the new
// one finds a slip.
pub fn read_with_both(text: Str) -> Sheet {
  claim if succeeds { last read_sheet(text) returned ours and ours == result }
  claim if succeeds {
    last OldReader.read(text) returned theirs and theirs == result
  }

  claim if succeeds { has_each_number_once(result.entries) }

  old_reading = read_with_old(text)
  new_reading = read_with_new(text)
  if new_reading is :rejected(mistake) and mistake.problem.is_slip { fail mistake }
  if old_reading == new_reading {
    if new_reading is :accepted(agreed) { return agreed }
    if new_reading is :rejected(mistake) { fail mistake }
  }

  fail Disagreement { old_reading, new_reading }
}

fn read_with_old(text: Str) -> Reading {
  Reading.accepted(OldReader.read(text)) catch e {
    match e {
      Malformed(mistake) => :rejected(mistake)
      glue.LibraryError(error) => :crashed(error.message)
    }
  }
}

fn read_with_new(text: Str) -> Reading {
  Reading.accepted(read_sheet(text)) catch mistake { :rejected(mistake) }
}

// Says where the two readings first differ.
pub fn Disagreement.explanation(self) -> Text {
  if @old_reading is :accepted(theirs) and @new_reading is :accepted(ours) {
    for at, entry in ours.entries {
      if theirs.entries.get(at) is some(other) and other != entry {
        return "the old reader found {other}, but the new one found {entry}"
      }
    }
  }

  "the old reader {@old_reading.summary()}, but the new one {@new_reading.summary()}"
}

fn Reading.summary(self) -> Text {
  match self {
    :accepted(found) => {
      "found sheet {found.number} with {found.entries.size.with_noun("entry", "entries")}"
    }
    :rejected(mistake) => "rejected line {mistake.line} ({mistake.problem.message})"
    :crashed(message) => "failed ({message})"
  }
}
