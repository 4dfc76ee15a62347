// Helpers that run the real main, and the real Python, on a simulated machine.
import server/scenarios { CommandResult, run_command, write_file }
import ./main
import ./old_reader { OldReader }
import ./samples { text_of }
import ./sheet { Sheet }

pub fn with_tool(scene: fn()) { scenarios.run(main.main, autostart: false, scene: scene) }

// Each file has a name and a sheet, which may have "; " between its lines.
pub fn with_files(files: [(Str, Str)], scene: fn()) {
  with_tool(() => {
    for (name, written) in files { write_file(name, text_of(written)) }
    scene()
  })
}

// Runs the command on these sheets, in files that are named 1.txt and so on. It needs `with_tool`.
pub fn run_on(options: Str, sheets: [Str]) -> CommandResult {
  var command = "{options}"
  for at, written in sheets {
    write_file("{at + 1}.txt", text_of(written))
    command.add(" {at + 1}.txt")
  }

  run_command(command)
}

// The same, for sheets that the Python module writes out.
pub fn run_on_invented(options: Str, sheets: [Sheet]) -> CommandResult {
  texts = sheets.map(page => OldReader.write(page))
  run_on(options, texts.map(text => text[..]))
}

pub fn expect_report(options: Str, sheets: [Str], exit_code: Int, stdout: Str) {
  with_tool(() => {
    expect run_on(options, sheets) == CommandResult { exit_code, stdout }
  })
}

// A run that ends with these messages, and no report.
pub fn stopped(messages: [Str]) -> CommandResult {
  CommandResult { exit_code: 2, stderr: messages.map(message => "pedigree: {message}\n").join("") }
}
