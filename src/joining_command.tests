// Runs the command on charts that have no loop, and compares all that it prints.
import server/scenarios
import ./command_helpers { expect_report }

test "both kinds of conflict are quoted, and the lines through them are disputed" with scenarios {
  sheets = [
    "Sheet 1; 1. Anna | continued on sheet 2; 2. Johan; 3. Karin; 4. Nils; 7. ?",
    "Sheet 2; 1. Anna; 2. Olof; 4. ? | same as sheet 1 no. 7",
  ]

  expect_report("", sheets, 1, """
    The old and new readers agree on 2 sheets.

    Subjects (1)
      Anna [1:1]
        also Anna [2:1]

    Distinct ancestors (5)
      Johan [1:2]
      Karin [1:3]
      Nils [1:4]
      ? [1:7], on 2 lines
        also ? [2:4]
      Olof [2:2]

    Conflicting parent claims (2)
      Anna [1:1] has different fathers:
        Anna [1:1] has the father Johan [1:2]
        Anna [2:1] has the father Olof [2:2]
      ? [1:7] is both a father and a mother:
        Karin [1:3] has the mother ? [1:7]
        Olof [2:2] has the father ? [2:4]

    Lines of descent (6)
      no. 2: Johan [1:2] > Anna [1:1] (disputed)
      no. 3: Karin [1:3] > Anna [1:1]
      no. 4: Nils [1:4] > Johan [1:2] > Anna [1:1] (disputed)
      no. 7: ? [1:7] > Karin [1:3] > Anna [1:1] (disputed)
      no. 4: ? [1:7] > Olof [2:2] > Anna [1:1] (disputed)
      no. 2: Olof [2:2] > Anna [1:1] (disputed)

    """)
}

test "numbers may have leading zeros or 18 digits, and each missing reference counts"
    with scenarios {
  sheets = [
    "Sheet 999999999999999999; 1. Per; 3. Brita",
    "\u{feff}Sheet 07; 02. Per | continued on sheet 999999999999999999; "
      + "1. Anna | same as sheet 7 no. 1 | same as sheet 7 no. 3 | same as sheet 7 no. 3",
  ]

  expect_report("", sheets, 1, """
    The old and new readers agree on 2 sheets.

    Subjects (1)
      Anna [7:1]

    Distinct ancestors (2)
      Per [7:2]
        also Per [999999999999999999:1]
      Brita [999999999999999999:3]

    References to missing entries (2)
      Anna [7:1] | same as sheet 7 no. 3
      Anna [7:1] | same as sheet 7 no. 3

    Lines of descent (2)
      no. 2: Per [7:2] > Anna [7:1]
      no. 5: Brita [999999999999999999:3] > Per [7:2] > Anna [7:1]

    """)
}
