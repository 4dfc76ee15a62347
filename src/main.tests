import server/scenarios { CommandResult, run_command, start_command, write_file }
import ./command_helpers { expect_report, run_on, stopped, with_files, with_tool }
import ./old_reader { OldReader }

const files: [(Str, Str)] = [
  ("first", "Sheet 1; 1. Anna; 2. Johan | continued on sheet 2"),
  ("second", "Sheet 2; 1. Johan; 3. Brita"),
  ("gap", "Sheet 3; 1. Nils; 4. Olof"),
  ("rival", "Sheet 1; 1. Karin"),
]

const people = """
  The old and new readers agree on 2 sheets.

  Subjects (1)
    Anna [1:1]

  Distinct ancestors (2)
    Johan [1:2]
      also Johan [2:1]
    Brita [2:3]

  """

const lines = """

  Lines of descent (2)
    no. 2: Johan [1:2] > Anna [1:1]
    no. 5: Brita [2:3] > Johan [1:2] > Anna [1:1]

  """

test "sheets are joined, in whatever order they're named" with scenarios {
  with_files(files, () => {
    expect run_command("first second") == CommandResult { stdout: people + lines }
    expect run_command("second first") == CommandResult { stdout: people + lines }
    expect run_command("--no-lines first second") == CommandResult { stdout: people }
  })
}

test "a problem in the charts is printed with the rest, and exits with 1" with scenarios {
  with_files(files, () => {
    ran = run_command("first")
    expect ran.exit_code == 1 and ran.stderr == ""
    expect ran.stdout.contains("References to missing entries (1)")
    expect ran.stdout.contains("Lines of descent (1)")
  })
}

test "each bad file is named, and no ancestry is printed" with scenarios {
  with_files(files, () => {
    write_file("latin", concat(["Sheet 4\n1. G", [0xf6], "ran\n"]))
    expect run_command("gap first absent latin") == stopped([
      "gap:3: this person's child, who has half the number, isn't on the sheet",
      "absent: no such file or folder",
      "latin: it isn't UTF-8 text",
    ])
  })
}

test "two different files can't be one sheet, and a sheet is needed" with scenarios {
  with_files(files, () => {
    expect run_command("first second rival")
      == stopped(["sheet 1 is given more than once: first, rival"])
    expect run_command("").exit_code == 2
  })
}

test "if the readers disagree, no ancestry is printed" with scenarios {
  with_files(files, () => {
    OldReader.read.answer_next(Malformed { line: 2, problem: :no_name })
    ran = run_command("first second gap")
    expect ran.exit_code == 3 and ran.stdout == ""
    expect ran.stderr.starts_with("pedigree: first: the readers disagree: the old reader rejected")
  })
}

test "a reader that goes away ends the tool with 141" with scenarios {
  with_files(files, () => {
    process = start_command("first second")
    process.close_output()
    expect process.wait_for_exit(1m) == 141
  })
}

test "a continuation that a cross-reference confirms isn't refused" with scenarios {
  sheets = [
    "Sheet 1; 1. Anna; 2. Johan | continued on sheet 2",
    "Sheet 2; 1. Johan | same as sheet 1 no. 2; 2. Per | continued on sheet 1",
  ]

  expect_report("", sheets, 1, """
    The old and new readers agree on 2 sheets.

    Subjects (1)
      Anna [1:1]

    Distinct ancestors (2)
      Johan [1:2]
        also Johan [2:1]
      Per [2:2]

    Refused links (1)
      Johan [2:1] would be their own ancestor:
        Johan [2:1] has the father Per [2:2]
        Per [2:2] | continued on sheet 1  <- refused
        Anna [1:1] has the father Johan [1:2]
        Johan [1:2] | continued on sheet 2

    Lines of descent (2)
      no. 2: Johan [1:2] > Anna [1:1]
      no. 4: Per [2:2] > Johan [1:2] > Anna [1:1]

    """)
}

test "one that nothing confirms is refused with the mistake" with scenarios {
  sheets = [
    "Sheet 1; 1. Anna; 2. Johan | continued on sheet 2",
    "Sheet 2; 1. Johan; 2. Per | continued on sheet 1",
  ]

  expect_report("", sheets, 1, """
    The old and new readers agree on 2 sheets.

    Subjects (2)
      Anna [1:1]
      Johan [2:1]

    Distinct ancestors (2)
      Johan [1:2]
      Per [2:2]

    Refused links (2)
      Johan [2:1] would be their own ancestor:
        Johan [2:1] has the father Per [2:2]
        Per [2:2] | continued on sheet 1  <- refused
        Anna [1:1] has the father Johan [1:2]
        Johan [1:2] | continued on sheet 2  <- refused

    Lines of descent (2)
      no. 2: Johan [1:2] > Anna [1:1]
      no. 2: Per [2:2] > Johan [2:1]

    """)
}

test "other sheet numbers refuse the same link" with scenarios {
  sheets = [
    "Sheet 9; 1. Anna; 2. Johan | continued on sheet 4",
    "Sheet 4; 1. Johan | same as sheet 9 no. 2; 2. Per | continued on sheet 9",
  ]

  expect_report("--no-lines", sheets, 1, """
    The old and new readers agree on 2 sheets.

    Subjects (1)
      Anna [9:1]

    Distinct ancestors (2)
      Johan [4:1]
        also Johan [9:2]
      Per [4:2]

    Refused links (1)
      Anna [9:1] would be their own ancestor:
        Anna [9:1] has the father Johan [9:2]
        Johan [9:2] | continued on sheet 4
        Johan [4:1] has the father Per [4:2]
        Per [4:2] | continued on sheet 9  <- refused

    """)
}

test "no confirmed continuation on a long loop is refused" with scenarios {
  sheets = [
    "Sheet 1; 1. Anna; 2. Johan | continued on sheet 2",
    "Sheet 2; 1. Johan | same as sheet 1 no. 2; 3. Brita | continued on sheet 3",
    "Sheet 3; 1. Brita | same as sheet 2 no. 3; 2. Nils | continued on sheet 4",
    "Sheet 4; 1. Nils | same as sheet 3 no. 2; 2. Olof | continued on sheet 2",
  ]

  expect_report("", sheets, 1, """
    The old and new readers agree on 4 sheets.

    Subjects (1)
      Anna [1:1]

    Distinct ancestors (4)
      Johan [1:2]
        also Johan [2:1]
      Brita [2:3]
        also Brita [3:1]
      Nils [3:2]
        also Nils [4:1]
      Olof [4:2]

    Refused links (1)
      Brita [3:1] would be their own ancestor:
        Brita [3:1] has the father Nils [3:2]
        Nils [3:2] | continued on sheet 4
        Nils [4:1] has the father Olof [4:2]
        Olof [4:2] | continued on sheet 2  <- refused
        Johan [2:1] has the mother Brita [2:3]
        Brita [2:3] | continued on sheet 3

    Lines of descent (4)
      no. 2: Johan [1:2] > Anna [1:1]
      no. 5: Brita [2:3] > Johan [1:2] > Anna [1:1]
      no. 10: Nils [3:2] > Brita [2:3] > Johan [1:2] > Anna [1:1]
      no. 20: Olof [4:2] > Nils [3:2] > Brita [2:3] > Johan [1:2] > Anna [1:1]

    """)
}

test "on one loop, only the confirmed continuation is spared" with scenarios {
  sheets = [
    "Sheet 1; 1. Anna; 2. Johan | continued on sheet 2",
    "Sheet 2; 1. Johan | same as sheet 1 no. 2; 3. Brita | continued on sheet 3",
    "Sheet 3; 1. Brita; 2. Nils | continued on sheet 1",
  ]

  expect_report("--no-lines", sheets, 1, """
    The old and new readers agree on 3 sheets.

    Subjects (2)
      Anna [1:1]
      Brita [3:1]

    Distinct ancestors (3)
      Johan [1:2]
        also Johan [2:1]
      Brita [2:3]
      Nils [3:2]

    Refused links (2)
      Johan [2:1] would be their own ancestor:
        Johan [2:1] has the mother Brita [2:3]
        Brita [2:3] | continued on sheet 3  <- refused
        Brita [3:1] has the father Nils [3:2]
        Nils [3:2] | continued on sheet 1  <- refused
        Anna [1:1] has the father Johan [1:2]
        Johan [1:2] | continued on sheet 2

    """)
}

test "a cross-reference isn't refused if a third entry joins its ends" with scenarios {
  sheets = [
    "Sheet 1; 1. Anna; 2. Johan | same as sheet 2 no. 1; 3. Karin | same as sheet 4 no. 1",
    "Sheet 2; 1. Johan; 2. Per | same as sheet 1 no. 1",
    "Sheet 3; 1. Johan | same as sheet 1 no. 2 | same as sheet 2 no. 1",
    "Sheet 4; 1. Karin; 2. Erik | same as sheet 1 no. 1",
  ]

  expect_report("--no-lines", sheets, 1, """
    The old and new readers agree on 4 sheets.

    Subjects (2)
      Anna [1:1]
      Karin [4:1]

    Distinct ancestors (4)
      Johan [1:2]
        also Johan [2:1]
        also Johan [3:1]
      Karin [1:3]
      Per [2:2]
      Erik [4:2]

    Refused links (3)
      Johan [2:1] would be their own ancestor:
        Johan [2:1] has the father Per [2:2]
        Per [2:2] | same as sheet 1 no. 1  <- refused
        Anna [1:1] has the father Johan [1:2]
        Johan [1:2] | same as sheet 2 no. 1
      Karin [4:1] would be their own ancestor:
        Karin [4:1] has the father Erik [4:2]
        Erik [4:2] | same as sheet 1 no. 1  <- refused
        Anna [1:1] has the mother Karin [1:3]
        Karin [1:3] | same as sheet 4 no. 1  <- refused

    """)
}

test "a mistake that's written at both ends is one link, and is marked at both" with scenarios {
  sheets = [
    "Sheet 1; 1. Anna; 2. Per | same as sheet 1 no. 4; 4. Per the elder | same as sheet 1 no. 2",
  ]

  expect_report("", sheets, 1, """
    The old and new readers agree on 1 sheet.

    Subjects (1)
      Anna [1:1]

    Distinct ancestors (2)
      Per [1:2]
      Per the elder [1:4]

    Refused links (1)
      Per [1:2] would be their own ancestor:
        Per [1:2] has the father Per the elder [1:4]
        Per [1:2] | same as sheet 1 no. 4  <- refused
        Per the elder [1:4] | same as sheet 1 no. 2  <- refused

    Lines of descent (2)
      no. 2: Per [1:2] > Anna [1:1]
      no. 4: Per the elder [1:4] > Per [1:2] > Anna [1:1]

    """)
}

test "a mistake doesn't outlast a good link by being written at both ends" with scenarios {
  sheets = [
    "Sheet 1; 1. Anna; 2. Per | same as sheet 2 no. 1 | same as sheet 2 no. 2",
    "Sheet 2; 1. Per; 2. Per the elder | same as sheet 1 no. 2",
  ]

  expect_report("", sheets, 1, """
    The old and new readers agree on 2 sheets.

    Subjects (2)
      Anna [1:1]
      Per [2:1]

    Distinct ancestors (2)
      Per [1:2]
      Per the elder [2:2]

    Refused links (2)
      Per [2:1] would be their own ancestor:
        Per [2:1] has the father Per the elder [2:2]
        Per [1:2] | same as sheet 2 no. 2  <- refused
        Per the elder [2:2] | same as sheet 1 no. 2  <- refused
        Per [1:2] | same as sheet 2 no. 1  <- refused

    Lines of descent (2)
      no. 2: Per [1:2] > Anna [1:1]
      no. 2: Per the elder [2:2] > Per [2:1]

    """)
}

test "a link's rows are in order of sheet and number, whether it's refused or not" with scenarios {
  sheets = [
    "Sheet 10; 1. Anna; 2. Per | same as sheet 9 no. 1 | same as sheet 9 no. 2",
    "Sheet 9; 1. Per | same as sheet 10 no. 2; 2. Per the elder | same as sheet 10 no. 2",
    "Sheet 11; 1. Pehr | same as sheet 9 no. 1 | same as sheet 10 no. 2",
  ]

  expect_report("--no-lines", sheets, 1, """
    The old and new readers agree on 3 sheets.

    Subjects (1)
      Anna [10:1]

    Distinct ancestors (2)
      Per [9:1]
        also Per [10:2]
        also Pehr [11:1]
      Per the elder [9:2]

    Refused links (1)
      Per [9:1] would be their own ancestor:
        Per [9:1] has the father Per the elder [9:2]
        Per the elder [9:2] | same as sheet 10 no. 2  <- refused
        Per [10:2] | same as sheet 9 no. 2  <- refused
        Per [9:1] | same as sheet 10 no. 2
        Per [10:2] | same as sheet 9 no. 1

    """)
}

test "a mistake that one entry repeats is one link, in one loop" with scenarios {
  sheets = [
    "Sheet 1; 1. Anna; 2. Per; 4. Per the elder | same as sheet 1 no. 2 | same as sheet 1 no. 2",
  ]

  expect_report("--no-lines", sheets, 1, """
    The old and new readers agree on 1 sheet.

    Subjects (1)
      Anna [1:1]

    Distinct ancestors (2)
      Per [1:2]
      Per the elder [1:4]

    Refused links (1)
      Per [1:2] would be their own ancestor:
        Per [1:2] has the father Per the elder [1:4]
        Per the elder [1:4] | same as sheet 1 no. 2  <- refused

    """)
}

test "a reference without its | is a bad file, and isn't part of a name" with scenarios {
  with_tool(() => {
    expect run_on("", [
      "Sheet 1\n1. Anna\n2. Johan continued on sheet 2\n",
      "Sheet 2\n1. Johan\n2. Per\n",
    ]) == stopped(["1.txt:3: a reference needs a | before it"])

    expect run_on("", [
      "Sheet 1\n1. Anna\n2. Johan\n",
      "# From the other parish\nSheet 2\n\n1. Johan (Same  as\tSheet 1, no. 2) | continued on sheet 2\n",
    ]) == stopped(["2.txt:4: a reference needs a | before it"])
  })
}

test "a carriage return in the middle of a line is a bad file, even in a comment" with scenarios {
  with_tool(() => {
    message = "a carriage return is in the middle of the line"
    expect run_on("", ["Sheet 1\n1. Anna\n# From the baptisms\r2. Johan\n3. Karin\n"])
      == stopped(["1.txt:3: {message}"])
    expect run_on("", ["Sheet 1\n1. Anna\r2. Johan\n"]) == stopped(["1.txt:2: {message}"])
    expect run_on("", ["Sheet 1\r1. Anna\r2. Johan\r"]) == stopped(["1.txt:1: {message}"])
  })
}

test "one at either end of a line isn't, and nor are a reference's words in a comment"
    with scenarios {
  text =
    "# Not yet continued on sheet 2\r\nSheet 1\r\n1. Anna\r\r\n\r2. Per, same as his father\r\n"
      + "3. Karin\r"
  stdout = """
    The old and new readers agree on 1 sheet.

    Subjects (1)
      Anna [1:1]

    Distinct ancestors (2)
      Per, same as his father [1:2]
      Karin [1:3]

    Lines of descent (2)
      no. 2: Per, same as his father [1:2] > Anna [1:1]
      no. 3: Karin [1:3] > Anna [1:1]

    """

  expect_report("", [text], 0, stdout)
}

test "a date that wraps onto its own line is a bad file, and isn't a parent" with scenarios {
  with_tool(() => {
    expect run_on("", ["Sheet 1\n1. Anna\n2. Per Lind, b.\n3.5.1820\n"])
      == stopped(["1.txt:4: a digit follows the entry's dot, as in a date"])
  })
}

test "a digit anywhere else is part of a name, and a form feed at a line's end is blank space"
    with scenarios {
  text = "Sheet 1\n1.Anna, b. 3.5.1850 \x0c\r\n\x0c\n# 2.5.1820\n\x0c2. 2nd Earl\n3. 5. 1820\n"
  stdout = """
    The old and new readers agree on 1 sheet.

    Subjects (1)
      Anna, b. 3.5.1850 [1:1]

    Distinct ancestors (2)
      2nd Earl [1:2]
      5. 1820 [1:3]

    """

  expect_report("--no-lines", [text], 0, stdout)
}

test "an entry after a page break or a line separator is a bad file, and isn't lost"
    with scenarios {
  with_tool(() => {
    message = "the line has a hidden line or page break"
    expect run_on("", ["Sheet 1\n1. Anna\n# page 2\x0c2. Per\n"]) == stopped(["1.txt:3: {message}"])
    expect run_on("", ["Sheet 1\n1. Anna\u{2028}2. Per\n"]) == stopped(["1.txt:2: {message}"])
  })
}

test "a tab in a name is printed as a space, and a Hebrew name keeps its mark" with scenarios {
  text = "Sheet 1\n1.\tAnna\tLind\t\tb. 1851\n2. דוד\u{200f}\n3. Karin\u{202e}Ek\x1b\n"
  stdout = """
    The old and new readers agree on 1 sheet.

    Subjects (1)
      Anna Lind  b. 1851 [1:1]

    Distinct ancestors (2)
      דוד\u{200f} [1:2]
      Karin\u{fffd}Ek\u{fffd} [1:3]

    Lines of descent (2)
      no. 2: דוד\u{200f} [1:2] > Anna Lind  b. 1851 [1:1]
      no. 3: Karin\u{fffd}Ek\u{fffd} [1:3] > Anna Lind  b. 1851 [1:1]

    """

  expect_report("", [text], 0, stdout)
}
