// Runs the command on charts that have loops, and compares all that it prints.
import server/scenarios
import ./command_helpers { expect_report }

test "a continuation that a cross-reference confirms isn't refused" with scenarios {
  sheets = [
    "Sheet 1; 1. Anna; 2. Johan | continued on sheet 2",
    "Sheet 2; 1. Johan | same as sheet 1 no. 2; 2. Per | continued on sheet 1",
  ]

  expect_report("", sheets, 1, """
    The old and new readers agree on 2 sheets.

    Subjects (1)
      Anna [1:1]

    Distinct ancestors (2)
      Johan [1:2]
        also Johan [2:1]
      Per [2:2]

    Refused links (1)
      Johan [2:1] would be their own ancestor:
        Johan [2:1] has the father Per [2:2]
        Per [2:2] | continued on sheet 1  <- refused
        Anna [1:1] has the father Johan [1:2]
        Johan [1:2] | continued on sheet 2

    Lines of descent (2)
      no. 2: Johan [1:2] > Anna [1:1]
      no. 4: Per [2:2] > Johan [1:2] > Anna [1:1]

    """)
}

test "one that nothing confirms is refused with the mistake" with scenarios {
  sheets = [
    "Sheet 1; 1. Anna; 2. Johan | continued on sheet 2",
    "Sheet 2; 1. Johan; 2. Per | continued on sheet 1",
  ]

  expect_report("", sheets, 1, """
    The old and new readers agree on 2 sheets.

    Subjects (2)
      Anna [1:1]
      Johan [2:1]

    Distinct ancestors (2)
      Johan [1:2]
      Per [2:2]

    Refused links (2)
      Johan [2:1] would be their own ancestor:
        Johan [2:1] has the father Per [2:2]
        Per [2:2] | continued on sheet 1  <- refused
        Anna [1:1] has the father Johan [1:2]
        Johan [1:2] | continued on sheet 2  <- refused

    Lines of descent (2)
      no. 2: Johan [1:2] > Anna [1:1]
      no. 2: Per [2:2] > Johan [2:1]

    """)
}

test "other sheet numbers refuse the same link" with scenarios {
  sheets = [
    "Sheet 9; 1. Anna; 2. Johan | continued on sheet 4",
    "Sheet 4; 1. Johan | same as sheet 9 no. 2; 2. Per | continued on sheet 9",
  ]

  expect_report("--no-lines", sheets, 1, """
    The old and new readers agree on 2 sheets.

    Subjects (1)
      Anna [9:1]

    Distinct ancestors (2)
      Johan [4:1]
        also Johan [9:2]
      Per [4:2]

    Refused links (1)
      Anna [9:1] would be their own ancestor:
        Anna [9:1] has the father Johan [9:2]
        Johan [9:2] | continued on sheet 4
        Johan [4:1] has the father Per [4:2]
        Per [4:2] | continued on sheet 9  <- refused

    """)
}

test "no confirmed continuation on a long loop is refused" with scenarios {
  sheets = [
    "Sheet 1; 1. Anna; 2. Johan | continued on sheet 2",
    "Sheet 2; 1. Johan | same as sheet 1 no. 2; 3. Brita | continued on sheet 3",
    "Sheet 3; 1. Brita | same as sheet 2 no. 3; 2. Nils | continued on sheet 4",
    "Sheet 4; 1. Nils | same as sheet 3 no. 2; 2. Olof | continued on sheet 2",
  ]

  expect_report("", sheets, 1, """
    The old and new readers agree on 4 sheets.

    Subjects (1)
      Anna [1:1]

    Distinct ancestors (4)
      Johan [1:2]
        also Johan [2:1]
      Brita [2:3]
        also Brita [3:1]
      Nils [3:2]
        also Nils [4:1]
      Olof [4:2]

    Refused links (1)
      Brita [3:1] would be their own ancestor:
        Brita [3:1] has the father Nils [3:2]
        Nils [3:2] | continued on sheet 4
        Nils [4:1] has the father Olof [4:2]
        Olof [4:2] | continued on sheet 2  <- refused
        Johan [2:1] has the mother Brita [2:3]
        Brita [2:3] | continued on sheet 3

    Lines of descent (4)
      no. 2: Johan [1:2] > Anna [1:1]
      no. 5: Brita [2:3] > Johan [1:2] > Anna [1:1]
      no. 10: Nils [3:2] > Brita [2:3] > Johan [1:2] > Anna [1:1]
      no. 20: Olof [4:2] > Nils [3:2] > Brita [2:3] > Johan [1:2] > Anna [1:1]

    """)
}

test "on one loop, only the confirmed continuation is spared" with scenarios {
  sheets = [
    "Sheet 1; 1. Anna; 2. Johan | continued on sheet 2",
    "Sheet 2; 1. Johan | same as sheet 1 no. 2; 3. Brita | continued on sheet 3",
    "Sheet 3; 1. Brita; 2. Nils | continued on sheet 1",
  ]

  expect_report("--no-lines", sheets, 1, """
    The old and new readers agree on 3 sheets.

    Subjects (2)
      Anna [1:1]
      Brita [3:1]

    Distinct ancestors (3)
      Johan [1:2]
        also Johan [2:1]
      Brita [2:3]
      Nils [3:2]

    Refused links (2)
      Johan [2:1] would be their own ancestor:
        Johan [2:1] has the mother Brita [2:3]
        Brita [2:3] | continued on sheet 3  <- refused
        Brita [3:1] has the father Nils [3:2]
        Nils [3:2] | continued on sheet 1  <- refused
        Anna [1:1] has the father Johan [1:2]
        Johan [1:2] | continued on sheet 2

    """)
}

test "a cross-reference isn't refused if a third entry joins its ends" with scenarios {
  sheets = [
    "Sheet 1; 1. Anna; 2. Johan | same as sheet 2 no. 1; 3. Karin | same as sheet 4 no. 1",
    "Sheet 2; 1. Johan; 2. Per | same as sheet 1 no. 1",
    "Sheet 3; 1. Johan | same as sheet 1 no. 2 | same as sheet 2 no. 1",
    "Sheet 4; 1. Karin; 2. Erik | same as sheet 1 no. 1",
  ]

  expect_report("--no-lines", sheets, 1, """
    The old and new readers agree on 4 sheets.

    Subjects (2)
      Anna [1:1]
      Karin [4:1]

    Distinct ancestors (4)
      Johan [1:2]
        also Johan [2:1]
        also Johan [3:1]
      Karin [1:3]
      Per [2:2]
      Erik [4:2]

    Refused links (3)
      Johan [2:1] would be their own ancestor:
        Johan [2:1] has the father Per [2:2]
        Per [2:2] | same as sheet 1 no. 1  <- refused
        Anna [1:1] has the father Johan [1:2]
        Johan [1:2] | same as sheet 2 no. 1
      Karin [4:1] would be their own ancestor:
        Karin [4:1] has the father Erik [4:2]
        Erik [4:2] | same as sheet 1 no. 1  <- refused
        Anna [1:1] has the mother Karin [1:3]
        Karin [1:3] | same as sheet 4 no. 1  <- refused

    """)
}

test "a mistake that's written at both ends is one link, and is marked at both" with scenarios {
  sheets = [
    "Sheet 1; 1. Anna; 2. Per | same as sheet 1 no. 4; 4. Per the elder | same as sheet 1 no. 2",
  ]

  expect_report("", sheets, 1, """
    The old and new readers agree on 1 sheet.

    Subjects (1)
      Anna [1:1]

    Distinct ancestors (2)
      Per [1:2]
      Per the elder [1:4]

    Refused links (1)
      Per [1:2] would be their own ancestor:
        Per [1:2] has the father Per the elder [1:4]
        Per [1:2] | same as sheet 1 no. 4  <- refused
        Per the elder [1:4] | same as sheet 1 no. 2  <- refused

    Lines of descent (2)
      no. 2: Per [1:2] > Anna [1:1]
      no. 4: Per the elder [1:4] > Per [1:2] > Anna [1:1]

    """)
}

test "a mistake doesn't outlast a good link by being written at both ends" with scenarios {
  sheets = [
    "Sheet 1; 1. Anna; 2. Per | same as sheet 2 no. 1 | same as sheet 2 no. 2",
    "Sheet 2; 1. Per; 2. Per the elder | same as sheet 1 no. 2",
  ]

  expect_report("", sheets, 1, """
    The old and new readers agree on 2 sheets.

    Subjects (2)
      Anna [1:1]
      Per [2:1]

    Distinct ancestors (2)
      Per [1:2]
      Per the elder [2:2]

    Refused links (2)
      Per [2:1] would be their own ancestor:
        Per [2:1] has the father Per the elder [2:2]
        Per [1:2] | same as sheet 2 no. 2  <- refused
        Per the elder [2:2] | same as sheet 1 no. 2  <- refused
        Per [1:2] | same as sheet 2 no. 1  <- refused

    Lines of descent (2)
      no. 2: Per [1:2] > Anna [1:1]
      no. 2: Per the elder [2:2] > Per [2:1]

    """)
}

test "a link's rows are in order of sheet and number, whether it's refused or not" with scenarios {
  sheets = [
    "Sheet 10; 1. Anna; 2. Per | same as sheet 9 no. 1 | same as sheet 9 no. 2",
    "Sheet 9; 1. Per | same as sheet 10 no. 2; 2. Per the elder | same as sheet 10 no. 2",
    "Sheet 11; 1. Pehr | same as sheet 9 no. 1 | same as sheet 10 no. 2",
  ]

  expect_report("--no-lines", sheets, 1, """
    The old and new readers agree on 3 sheets.

    Subjects (1)
      Anna [10:1]

    Distinct ancestors (2)
      Per [9:1]
        also Per [10:2]
        also Pehr [11:1]
      Per the elder [9:2]

    Refused links (1)
      Per [9:1] would be their own ancestor:
        Per [9:1] has the father Per the elder [9:2]
        Per the elder [9:2] | same as sheet 10 no. 2  <- refused
        Per [10:2] | same as sheet 9 no. 2  <- refused
        Per [9:1] | same as sheet 10 no. 2
        Per [10:2] | same as sheet 9 no. 1

    """)
}

test "a mistake that one entry repeats is one link, in one loop" with scenarios {
  sheets = [
    "Sheet 1; 1. Anna; 2. Per; 4. Per the elder | same as sheet 1 no. 2 | same as sheet 1 no. 2",
  ]

  expect_report("--no-lines", sheets, 1, """
    The old and new readers agree on 1 sheet.

    Subjects (1)
      Anna [1:1]

    Distinct ancestors (2)
      Per [1:2]
      Per the elder [1:4]

    Refused links (1)
      Per [1:2] would be their own ancestor:
        Per [1:2] has the father Per the elder [1:4]
        Per the elder [1:4] | same as sheet 1 no. 2  <- refused

    """)
}

test "where loops overlap, these are the ones shown, in this order" with scenarios {
  sheets = [
    "Sheet 1; 1. Anna | same as sheet 2 no. 6; 3. Karin; 7. Stina",
    "Sheet 2; 1. Anna | same as sheet 1 no. 1; 3. Karin | same as sheet 1 no. 1; "
      + "6. Per | same as sheet 1 no. 7 | same as sheet 1 no. 1",
  ]

  expect_report("--no-lines", sheets, 1, """
    The old and new readers agree on 2 sheets.

    Subjects (2)
      Anna [1:1]
      Anna [2:1]

    Distinct ancestors (4)
      Karin [1:3]
      Stina [1:7]
      Karin [2:3]
      Per [2:6]

    Refused links (4)
      Anna [2:1] would be their own ancestor:
        Anna [2:1] has the mother Karin [2:3]
        Karin [2:3] | same as sheet 1 no. 1  <- refused
        Anna [2:1] | same as sheet 1 no. 1  <- refused
      Anna [1:1] would be their own ancestor:
        Anna [1:1] has the mother Karin [1:3]
        Karin [1:3] has the mother Stina [1:7]
        Per [2:6] | same as sheet 1 no. 7  <- refused
        Anna [1:1] | same as sheet 2 no. 6  <- refused
        Per [2:6] | same as sheet 1 no. 1  <- refused

    """)
}
