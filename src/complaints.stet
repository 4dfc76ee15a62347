// Says on standard error why a run stops.
import cli
import system
import ./copies { Doubt }
import ./family { Family }
import ./loading { Fault }
import ./report { refusals_alone }
import ./sheet { Sheet }

// Prints the message on standard error, with any control characters escaped.
pub fn complain(message: Str) { Log.line("pedigree: {system.unquoted_line(message)}") }

pub fn complain_of_file(file: cli.File, fault: Fault) {
  complain(match fault {
    :unreadable(error) => error.unquoted()
    :malformed(mistake) => "{file}:{mistake.line}: {mistake.problem.message}"
    :disagreement(found) => "{file}: the readers disagree: {found.explanation()}"
  })
}

// `sheets` has the sheet that was read from each file, here and below.
pub fn complain_of_repeat(number: Int, files: [cli.File], sheets: [Sheet]) {
  var names = List<Text>()
  for at, page in sheets {
    if page.number == number { names.push("{files[at]}") }
  }

  complain("sheet {number} is given more than once: {names.join(", ")}")
}

pub fn complain_of_doubt(doubt: Doubt, files: [cli.File], sheets: [Sheet]) {
  mention = doubt.mention
  complain_of_repeat(mention.from.sheet, files, sheets)
  written = "no. {mention.from.number} | {mention.reference}"
  complain("{files[mention.file]} has a reference that another copy lacks: {written}")
  if not doubt.sure_family.refused.is_empty() { complain_of_loops(doubt.sure_family) }
}

fn complain_of_loops(sure_family: Family) {
  complain("the links that don't depend on the copies have a loop, so correct that first:")

  // A report's text is already safe to print, and has to look the same here, so it isn't escaped.
  // If the write fails, there's nowhere left to say so.
  _ = Stderr.write(refusals_alone(sure_family))
}
