// These tests run the real main, and the real Python, on a simulated machine.
import server/scenarios { CommandResult, run_command, start_command }
import ./old_reader { OldReader }

fn with_tool(scene: fn()) {
  scenarios.run(main, autostart: false, scene: scene, files: [
    ("first", "Sheet 1\n1. Anna\n2. Johan | continued on sheet 2\n"),
    ("second", "Sheet 2\n1. Johan\n3. Brita\n"),
    ("gap", "Sheet 3\n1. Nils\n4. Olof\n"),
    ("latin", concat(["Sheet 4\n1. G", [0xf6], "ran\n"])),
  ])
}

const people = """
  The old and new readers agree on 2 sheets.

  Subjects (1)
    Anna [1:1]

  Distinct ancestors (2)
    Johan [1:2]
      also Johan [2:1]
    Brita [2:3]

  """

const lines = """

  Lines of descent (2)
    no. 2: Johan [1:2] > Anna [1:1]
    no. 5: Brita [2:3] > Johan [1:2] > Anna [1:1]

  """

test "sheets are joined, in whatever order they're named" with scenarios {
  with_tool(() => {
    expect run_command("first second") == CommandResult { stdout: people + lines }
    expect run_command("second first") == CommandResult { stdout: people + lines }
    expect run_command("--no-lines first second") == CommandResult { stdout: people }
  })
}

test "a problem in the charts is printed with the rest, and exits with 1" with scenarios {
  with_tool(() => {
    ran = run_command("first")
    expect ran.exit_code == 1 and ran.stderr == ""
    expect ran.stdout.contains("References to missing entries (1)")
    expect ran.stdout.contains("Lines of descent (1)")
  })
}

test "each bad file is named, and no ancestry is printed" with scenarios {
  with_tool(() => {
    stderr = """
      pedigree: gap:3: this person's child, who has half the number, isn't on the sheet
      pedigree: absent: no such file or folder
      pedigree: latin: it isn't UTF-8 text

      """

    expect run_command("gap first absent latin") == CommandResult { exit_code: 2, stderr }
  })
}

test "a sheet can't be given twice, and one is needed" with scenarios {
  with_tool(() => {
    stderr = "pedigree: sheet 1 is given more than once: first, first\n"
    expect run_command("first second first") == CommandResult { exit_code: 2, stderr }
    expect run_command("").exit_code == 2
  })
}

test "if the readers disagree, no ancestry is printed" with scenarios {
  with_tool(() => {
    OldReader.read.answer_next(Malformed { line: 2, problem: :no_name })
    ran = run_command("first second gap")
    expect ran.exit_code == 3 and ran.stdout == ""
    expect ran.stderr.starts_with("pedigree: first: the readers disagree: the old reader rejected")
  })
}

test "a reader that goes away ends the tool with 141" with scenarios {
  with_tool(() => {
    process = start_command("first second")
    process.close_output()
    expect process.wait_for_exit(1m) == 141
  })
}
