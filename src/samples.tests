// Helpers that several modules' tests share.
import ./chart { Chart }
import ./family { Family }
import ./reader { read_sheet }
import ./sheet { Sheet }

// Reads sheets that are written on one line each, with "; " between their entries.
pub fn sheets_of(sheets: [Str]) -> List<Sheet> {
  sheets.map(text => read_sheet(text.replace("; ", "\n")))
}

pub fn chart_of(sheets: [Str]) -> Chart { Chart.of(sheets_of(sheets)) }

pub fn family_of(sheets: [Str]) -> Family { Family.join(chart_of(sheets)) }
