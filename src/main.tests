// Runs the command, and checks each way that it can end.
import server/scenarios { CommandResult, run_command, start_command, write_file }
import ./command_helpers { stopped, with_files }
import ./old_reader { OldReader }
import ./reader { Malformed }

const files: [(Str, Str)] = [
  ("first", "Sheet 1; 1. Anna; 2. Johan | continued on sheet 2"),
  ("second", "Sheet 2; 1. Johan; 3. Brita"),
  ("gap", "Sheet 3; 1. Nils; 4. Olof"),
  ("rival", "Sheet 1; 1. Karin"),
]

const people = """
  The old and new readers agree on 2 sheets.

  Subjects (1)
    Anna [1:1]

  Distinct ancestors (2)
    Johan [1:2]
      also Johan [2:1]
    Brita [2:3]

  """

const lines = """

  Lines of descent (2)
    no. 2: Johan [1:2] > Anna [1:1]
    no. 5: Brita [2:3] > Johan [1:2] > Anna [1:1]

  """

test "sheets are joined, in whatever order they're named" with scenarios {
  with_files(files, () => {
    expect run_command("first second") == CommandResult { stdout: people + lines }
    expect run_command("second first") == CommandResult { stdout: people + lines }
    expect run_command("--no-lines first second") == CommandResult { stdout: people }
  })
}

test "a problem in the charts is printed with the rest, and exits with 1" with scenarios {
  with_files(files, () => {
    ran = run_command("first")
    expect ran.exit_code == 1 and ran.stderr == ""
    expect ran.stdout.contains("References to missing entries (1)")
    expect ran.stdout.contains("Lines of descent (1)")
  })
}

test "each bad file is named, and no ancestry is printed" with scenarios {
  with_files(files, () => {
    write_file("latin", concat(["Sheet 4\n1. G", [0xf6], "ran\n"]))
    expect run_command("gap first absent latin") == stopped([
      "gap:3: this person's child, who has half the number, isn't on the sheet",
      "absent: no such file or folder",
      "latin: it isn't UTF-8 text",
    ])
  })
}

test "two different files can't be one sheet, and a sheet is needed" with scenarios {
  with_files(files, () => {
    expect run_command("first second rival")
      == stopped(["sheet 1 is given more than once: first, rival"])
    expect run_command("").exit_code == 2
  })
}

test "if the readers disagree, no ancestry is printed" with scenarios {
  with_files(files, () => {
    OldReader.read.answer_next(Malformed { line: 2, problem: :no_name })
    ran = run_command("first second gap")
    expect ran.exit_code == 3 and ran.stdout == ""
    expect ran.stderr.starts_with("pedigree: first: the readers disagree: the old reader rejected")
  })
}

test "a disagreement sets the exit code, even after a bad file" with scenarios {
  with_files(files, () => {
    OldReader.read.answer_next(Malformed { line: 2, problem: :no_name })
    expect run_command("absent first").exit_code == 3
  })
}

test "a reader that goes away ends the tool with 141" with scenarios {
  with_files(files, () => {
    process = start_command("first second")
    process.close_output()
    expect process.wait_for_exit(1m) == 141
  })
}

test "bad files are named before files that differ, each with its line" with scenarios {
  given = [
    ("a.txt", "Sheet 1; 1. Anna"),
    ("b.txt", "Sheet 1; 1. Karin"),
    ("gap.txt", "Sheet 2; 1. Per; 4. Nils"),
    ("see.txt", "Sheet 3; 1. Per | see sheet 2"),
    ("twice.txt", "Sheet 4; 1. Per; 01. Per"),
    ("long.txt", "Sheet 1000000000000000000; 1. Per"),
  ]

  with_files(given, () => {
    expect run_command("a.txt b.txt gap.txt absent.txt see.txt twice.txt long.txt") == stopped([
      "gap.txt:3: this person's child, who has half the number, isn't on the sheet",
      "absent.txt: no such file or folder",
      "see.txt:2: expected 'continued on sheet N' or 'same as sheet N no. M' after the |",
      "twice.txt:3: an earlier entry has this number",
      "long.txt:1: expected a heading such as 'Sheet 1'",
    ])
  })
}
