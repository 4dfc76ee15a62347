// pedigree [--no-lines] [--proofread] SHEET...
//
// Reads each sheet with both readers, joins them into one ancestry, and prints it.
import cli
import io
import ./chart { Chart }
import ./complaints { complain, complain_of_doubt, complain_of_file, complain_of_repeat }
import ./copies { Doubt, FilesDiffer, settle_copies }
import ./family { Family }
import ./loading { read_sheets }
import ./outcome { Outcome }
import ./promises { is_clean }
import ./report { Report }
import ./showing { shows, shows_itself }

// Joins the sheets of numbered ancestor charts into one ancestry.
data Options {
  no_lines: Bool,   // leave out the lines of descent, which can be very many
  proofread: Bool,  // list people whose names differ, and suggest references to write
  files: Files,     // the sheets, one in each file, in any order
}

type Files = List<cli.File> where it.size > 0

Options is cli.Cli {
  no_lines as "--no-lines", proofread as "--proofread", files as "SHEET"
}

// Returns the chart, and the number of files that were skipped as copies.
fn read_chart(files: [cli.File]) -> (Chart, Int) {
  sheets = read_sheets(files, complain_of_file)
  used = settle_copies(sheets) catch e {
    match e {
      FilesDiffer(differing) => complain_of_repeat(differing.number, files, sheets)
      Doubt(doubt) => complain_of_doubt(doubt, files, sheets)
    }

    fail Outcome.copies_unsettled
  }

  (Chart.of(used), sheets.size - used.size)
}

fn run(options: Options) -> Outcome {
  claim if succeeds {
    last Family.join(_) returned family and result.exit_code == if is_clean(family) { 0 } else { 1 }
  }

  claim if succeeds {
    last Report.problems(_) returned text and io.printed() is some(out) and shows(out, text else "")
  }

  (laid_out, skipped) = read_chart(options.files)
  sheet_count = options.files.size - skipped
  joined = Family.join(laid_out)
  findings = Report.of(joined)
  problems = findings.problems()
  proof shows_itself(problems else "")
  io.with_stdout(add => {
    add("The old and new readers agree on {sheet_count.with_noun("sheet", "sheets")}.\n")
    if skipped > 0 { add("Skipped {skipped.with_noun("copy", "copies")}.\n") }
    add(findings.people())
    if problems is some(text) { add(text) }
    if options.proofread { add(findings.proofreading()) }
    if not options.no_lines { findings.write_lines(add) }
  }) catch e {
    complain("the output is incomplete: {e.unquoted()}")
    fail Outcome.output_lost
  }

  if problems is none { :clean } else { :has_problems }
}

fn main() -> u8 {
  options = cli.read<Options>("pedigree") catch e { return cli.report(e) }
  outcome = run(options) catch failure { failure }
  outcome.exit_code
}
