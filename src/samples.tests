// Helpers that several modules' tests share.
import ./chart { Chart }
import ./family { Family }
import ./reader { read_sheet }
import ./sheet { Sheet }

// The tests write a sheet on one line, with "; " in place of each line feed.
pub fn text_of(written: Str) -> Text { written.replace("; ", "\n") }

pub fn sheets_of(sheets: [Str]) -> List<Sheet> {
  sheets.map(written => read_sheet(text_of(written)))
}

pub fn chart_of(sheets: [Str]) -> Chart { Chart.of(sheets_of(sheets)) }

pub fn family_of(sheets: [Str]) -> Family { Family.join(chart_of(sheets)) }
