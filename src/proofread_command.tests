// Runs the command with --proofread, and compares all that it prints.
import server/scenarios { CommandResult, run_command, write_file }
import ./main

// The sheets have "; " between their entries.
fn expect_report(options: Str, sheets: [Text], exit_code: Int, stdout: Str) {
  scenarios.run(main.main, autostart: false, scene: () => {
    for at, text in sheets { write_file("{at}", text.replace("; ", "\n")) }
    files = List.filled_by(sheets.size, at => "{at}").join(" ")
    expect run_command("{options} {files}") == CommandResult { exit_code, stdout }
  })
}

test "people with different names are listed together, before the lines of descent, and exit with 0"
    with scenarios {
  sheets: List<Text> = [
    "Sheet 1; 1. Anna; 2. Johan; 3. Karin; 4. Per | continued on sheet 2; "
      + "6. Per, b. 1750 | same as sheet 1 no. 4; 7. Stina | continued on sheet 3",
    "Sheet 2; 1. Per, b. 1790",
    "Sheet 3; 1. STINA, of Ekeby",
    "Sheet 4; 1. ? | same as sheet 5 no. 1 | same as sheet 6 no. 1",
    "Sheet 5; 1. Åsa",
    "Sheet 6; 1. åsa",
  ]

  expect_report("--proofread", sheets, 0, """
    The old and new readers agree on 6 sheets.

    Subjects (2)
      Anna [1:1]
      ? [4:1]
        also Åsa [5:1]
        also åsa [6:1]

    Distinct ancestors (4)
      Johan [1:2]
      Karin [1:3]
      Per [1:4], on 2 lines
        also Per, b. 1750 [1:6]
        also Per, b. 1790 [2:1]
      Stina [1:7]
        also STINA, of Ekeby [3:1]

    People with different names (2)
      Per [1:4]
        also Per, b. 1750 [1:6]
        also Per, b. 1790 [2:1]
      ? [4:1]
        also Åsa [5:1]
        also åsa [6:1]

    Lines of descent (5)
      no. 2: Johan [1:2] > Anna [1:1]
      no. 3: Karin [1:3] > Anna [1:1]
      no. 4: Per [1:4] > Johan [1:2] > Anna [1:1]
      no. 6: Per [1:4] > Karin [1:3] > Anna [1:1]
      no. 7: Stina [1:7] > Karin [1:3] > Anna [1:1]

    """)
}

test "names are compared as they're written, and an empty section is left out" with scenarios {
  sheets: List<Text> = ["Sheet 1; 1. Per\tLind | continued on sheet 2", "Sheet 2; 1. per lind"]
  expect_report("--proofread --no-lines", sheets, 0, """
    The old and new readers agree on 2 sheets.

    Subjects (1)
      Per\u{fffd}Lind [1:1]
        also per lind [2:1]

    Distinct ancestors (0)

    """)
}
