// pedigree [--no-lines] [--proofread] SHEET...
//
// Reads each sheet with both readers, joins them into one ancestry, and prints it.
import cli
import io
import system
import ./chart { Chart }
import ./comparison { Disagreement, read_with_both }
import ./copies { Doubt, FilesDiffer, settle_copies }
import ./family { Family }
import ./promises { is_clean }
import ./reader { Malformed }
import ./report { Report, refusals_alone }
import ./sheet { Sheet, has_each_number_once }
import ./showing { shows, shows_itself }

// Joins the sheets of numbered ancestor charts into one ancestry.
data Options {
  no_lines: Bool,   // leave out the lines of descent, which can be very many
  proofread: Bool,  // list people whose names differ, and suggest references to write
  files: Files,     // the sheets, one in each file, in any order
}

type Files = List<cli.File> where it.size > 0

Options is cli.Cli {
  no_lines as "--no-lines", proofread as "--proofread", files as "SHEET"
}

table Outcome      | exit_code: u8 {
  clean            | 0
  has_problems     | 1
  bad_file         | 2
  readers_disagree | 3
}

// Prints the message on standard error, with any control characters escaped.
fn complain(message: Str) { Log.line("pedigree: {system.unquoted_line(message)}") }

// Goes on after a bad file, so that one run names them all, and then fails with the worst Outcome.
fn read_sheets(files: [cli.File]) -> List<Sheet> {
  claim if succeeds { result.size == files.size }

  // Each file's sheet is what both readers made of the text at that file's own path.
  claim if succeeds {
    every at, file in files {
      any io.read_text(path, _) returned text {
        path == file.path()
          and any read_with_both(given) returned agreed { given == text and agreed == result[at] }
      }
    }
  }

  claim if succeeds {
    every page in result { has_each_number_once(page.entries) }
  }

  var sheets = List<Sheet>(), read_at = Map<Text, Size>(), outcome = Outcome.clean
  for done, file in files {
    invariant if outcome is :clean { sheets.size == done }
    invariant if outcome is :clean {
      every at in 0..done {
        any io.read_text(path, _) returned text {
          path == files[at].path()
            and any read_with_both(given) returned agreed { given == text and agreed == sheets[at] }
        }
      }
    }

    invariant if outcome is :clean {
      every known, at in read_at { at < done and files[at].path().encoded() == known }
    }

    // A file that's named again isn't read again, since a pipe would be empty by then. The key is
    // the exact path, since two names can look the same in a message.
    key = file.path().encoded()
    if read_at.get(key) is some(at) {
      sheets.push(sheets[at])
      continue
    }

    page = read_with_both(io.read_text(file.path())) catch e {
      complain(match e {
        io.Error(error) => error.unquoted()
        Malformed(mistake) => "{file}:{mistake.line}: {mistake.problem.message}"
        Disagreement(found) => "{file}: the readers disagree: {found.explanation()}"
      })

      if outcome is not :readers_disagree {
        outcome = if e is Disagreement(_) { :readers_disagree } else { :bad_file }
      }

      continue
    }

    read_at[key] = sheets.size
    sheets.push(page)
  }

  if outcome is not :clean { fail outcome }
  sheets
}

// Returns the chart, and the number of files that were skipped as copies.
fn read_chart(files: [cli.File]) -> (Chart, Int) {
  sheets = read_sheets(files)
  used = settle_copies(sheets) catch e {
    match e {
      FilesDiffer(differing) => complain_of_repeat(differing.number, files, sheets)
      Doubt(doubt) => complain_of_doubt(doubt, files, sheets)
    }

    fail Outcome.bad_file
  }

  (Chart.of(used), sheets.size - used.size)
}

fn complain_of_doubt(doubt: Doubt, files: [cli.File], sheets: [Sheet]) {
  mention = doubt.mention
  complain_of_repeat(mention.from.sheet, files, sheets)
  written = "no. {mention.from.number} | {mention.reference}"
  complain("{files[mention.file]} has a reference that another copy lacks: {written}")
  if not doubt.sure_family.refused.is_empty() { complain_of_loops(doubt.sure_family) }
}

fn complain_of_repeat(number: Int, files: [cli.File], sheets: [Sheet]) {
  var names = List<Text>()
  for at, page in sheets {
    if page.number == number { names.push("{files[at]}") }
  }

  complain("sheet {number} is given more than once: {names.join(", ")}")
}

fn complain_of_loops(sure_family: Family) {
  complain("the links that don't depend on the copies have a loop, so correct that first:")

  // A report's text is already safe to print, and has to look the same here, so it isn't escaped.
  // If the write fails, there's nowhere left to say so.
  _ = Stderr.write(refusals_alone(sure_family))
}

fn run(options: Options) -> Outcome {
  claim if succeeds {
    last Family.join(_) returned family and result.exit_code == if is_clean(family) { 0 } else { 1 }
  }

  claim if succeeds {
    last Report.problems(_) returned text and io.printed() is some(out) and shows(out, text else "")
  }

  (laid_out, skipped) = read_chart(options.files)
  sheet_count = options.files.size - skipped
  joined = Family.join(laid_out)
  findings = Report.of(joined)
  problems = findings.problems()
  proof shows_itself(problems else "")
  io.with_stdout(add => {
    add("The old and new readers agree on {sheet_count.with_noun("sheet", "sheets")}.\n")
    if skipped > 0 { add("Skipped {skipped.with_noun("copy", "copies")}.\n") }
    add(findings.people())
    if problems is some(text) { add(text) }
    if options.proofread { add(findings.proofreading()) }
    if not options.no_lines { findings.write_lines(add) }
  }) catch e {
    complain("the output is incomplete: {e.unquoted()}")
    fail Outcome.bad_file
  }

  if problems is none { :clean } else { :has_problems }
}

fn main() -> u8 {
  options = cli.read<Options>("pedigree") catch e { return cli.report(e) }
  outcome = run(options) catch failure { failure }
  outcome.exit_code
}
