// Reads the files that the command line names.
import cli
import io
import ./comparison { Disagreement, read_with_both }
import ./outcome { Outcome, worst_of }
import ./reader { Malformed }
import ./sheet { Sheet, has_each_number_once }

// Why a file gave no sheet.
pub type Fault = unreadable(io.Error) | malformed(Malformed) | disagreement(Disagreement)

fn Fault.outcome(self) -> Outcome {
  match self {
    :unreadable(_) | :malformed(_) => :bad_file
    :disagreement(_) => :readers_disagree
  }
}

// Passes each fault to `on_fault` and goes on, so that one run names them all. It then fails with
// the worst of their Outcomes.
pub fn read_sheets(files: [cli.File], on_fault: fn(cli.File, Fault)) -> List<Sheet> {
  claim if succeeds { result.size == files.size }

  // Each file's sheet is what both readers made of the text at that file's own path.
  claim if succeeds {
    every at, file in files {
      any io.read_text(path, _) returned text {
        path == file.path()
          and any read_with_both(given) returned agreed { given == text and agreed == result[at] }
      }
    }
  }

  claim if succeeds {
    every page in result { has_each_number_once(page.entries) }
  }

  var sheets = List<Sheet>(), read_at = Map<Text, Size>(), failures = List<Outcome>()
  for done, file in files {
    invariant if failures.is_empty() { sheets.size == done }
    invariant if failures.is_empty() {
      every at in 0..done {
        any io.read_text(path, _) returned text {
          path == files[at].path()
            and any read_with_both(given) returned agreed { given == text and agreed == sheets[at] }
        }
      }
    }

    invariant if failures.is_empty() {
      every known, at in read_at { at < done and files[at].path().encoded() == known }
    }

    // A file that's named again isn't read again, since a pipe would be empty by then. The key is
    // the exact path, since two names can look the same in a message.
    key = file.path().encoded()
    if read_at.get(key) is some(at) {
      sheets.push(sheets[at])
      continue
    }

    page = read_file(file.path()) catch fault {
      on_fault(file, fault)
      failures.push(fault.outcome())
      continue
    }

    read_at[key] = sheets.size
    sheets.push(page)
  }

  if worst_of(failures) is some(worst) { fail worst }
  sheets
}

fn read_file(path: Path) -> Sheet {
  read_with_both(io.read_text(path)) catch e {
    fail match e {
      io.Error(error) => Fault.unreadable(error)
      Malformed(mistake) => Fault.malformed(mistake)
      Disagreement(found) => Fault.disagreement(found)
    }
  }
}
