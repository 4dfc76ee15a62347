// Helpers that several modules' tests share.
import ./chart { Chart }
import ./family { Family }
import ./reader { read_sheet }

// Makes a chart from sheets that are written on one line each, with "; " between their entries.
pub fn chart_of(sheets: [Str]) -> Chart {
  Chart.of(sheets.map(text => read_sheet(text.replace("; ", "\n"))))
}

pub fn family_of(sheets: [Str]) -> Family { Family.join(chart_of(sheets)) }
