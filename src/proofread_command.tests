// Runs the command with --proofread, and compares all that it prints.
import server/scenarios
import ./command_helpers { expect_report }

test "people with different names are listed together, before the lines of descent, and exit with 0"
    with scenarios {
  sheets = [
    "Sheet 1; 1. Anna; 2. Johan; 3. Karin; 4. Per | continued on sheet 2; "
      + "6. Per, b. 1750 | same as sheet 1 no. 4; 7. Stina | continued on sheet 3",
    "Sheet 2; 1. Per, b. 1790",
    "Sheet 3; 1. STINA, of Ekeby",
    "Sheet 4; 1. ? | same as sheet 5 no. 1 | same as sheet 6 no. 1",
    "Sheet 5; 1. Åsa",
    "Sheet 6; 1. åsa",
  ]

  expect_report("--proofread", sheets, 0, """
    The old and new readers agree on 6 sheets.

    Subjects (2)
      Anna [1:1]
      ? [4:1]
        also Åsa [5:1]
        also åsa [6:1]

    Distinct ancestors (4)
      Johan [1:2]
      Karin [1:3]
      Per [1:4], on 2 lines
        also Per, b. 1750 [1:6]
        also Per, b. 1790 [2:1]
      Stina [1:7]
        also STINA, of Ekeby [3:1]

    People with different names (2)
      Per [1:4]
        also Per, b. 1750 [1:6]
        also Per, b. 1790 [2:1]
      ? [4:1]
        also Åsa [5:1]
        also åsa [6:1]

    Lines of descent (5)
      no. 2: Johan [1:2] > Anna [1:1]
      no. 3: Karin [1:3] > Anna [1:1]
      no. 4: Per [1:4] > Johan [1:2] > Anna [1:1]
      no. 6: Per [1:4] > Karin [1:3] > Anna [1:1]
      no. 7: Stina [1:7] > Karin [1:3] > Anna [1:1]

    """)
}

test "names are compared as they're written, and an empty section is left out" with scenarios {
  sheets = ["Sheet 1; 1. Per\tLind | continued on sheet 2", "Sheet 2; 1. per lind"]
  expect_report("--proofread --no-lines", sheets, 0, """
    The old and new readers agree on 2 sheets.

    Subjects (1)
      Per Lind [1:1]
        also per lind [2:1]

    Distinct ancestors (0)

    """)
}

test "names that only look the same don't agree" with scenarios {
  (name, other) = each(("Per", "Per\u{200f}"), ("M\u{e4}rta", "Ma\u{308}rta"))
  sheets = ["Sheet 1; 1. {name} | continued on sheet 2", "Sheet 2; 1. {other}"]
  expect_report("--proofread --no-lines", sheets, 0, """
    The old and new readers agree on 2 sheets.

    Subjects (1)
      {name} [1:1]
        also {other} [2:1]

    Distinct ancestors (0)

    People with different names (1)
      {name} [1:1]
        also {other} [2:1]

    """)
}

test "references are suggested for every generation that two charts share" with scenarios {
  sheets = [
    "Sheet 1; 1. Anna; 2. Johan Lind; 4. Per Lind, b. 1750; 5. Märta Holm; 8. Nils Lind; "
      + "9. ?; 10. Olof Holm; 16. Erik Lind",
    "Sheet 2; 1. Johan Lind | same as sheet 1 no. 2; 2. per  LIND; 3. Märtha Holm; 4. ?; "
      + "5. Brita; 6. Olof Holm; 8. Erik Lind",
  ]

  expect_report("--proofread --no-lines", sheets, 1, """
    The old and new readers agree on 2 sheets.

    Subjects (1)
      Anna [1:1]

    Distinct ancestors (13)
      Johan Lind [1:2]
        also Johan Lind [2:1]
      Per Lind, b. 1750 [1:4]
      Märta Holm [1:5]
      Nils Lind [1:8]
      ? [1:9]
      Olof Holm [1:10]
      Erik Lind [1:16]
      per  LIND [2:2]
      Märtha Holm [2:3]
      ? [2:4]
      Brita [2:5]
      Olof Holm [2:6]
      Erik Lind [2:8]

    Conflicting parent claims (2)
      Johan Lind [1:2] has different fathers:
        Johan Lind [1:2] has the father Per Lind, b. 1750 [1:4]
        Johan Lind [2:1] has the father per  LIND [2:2]
      Johan Lind [1:2] has different mothers:
        Johan Lind [1:2] has the mother Märta Holm [1:5]
        Johan Lind [2:1] has the mother Märtha Holm [2:3]

    References to write (4)
      per  LIND [2:2] | same as sheet 1 no. 4
        which is Per Lind, b. 1750 [1:4]
      ? [2:4] | same as sheet 1 no. 8
        which is Nils Lind [1:8]
      Brita [2:5] | same as sheet 1 no. 9
        which is ? [1:9]
      Erik Lind [2:8] | same as sheet 1 no. 16
        which is Erik Lind [1:16]

    """)
}

test "writing a reference that wasn't suggested lists its names, and suggests more above it"
    with scenarios {
  sheets = [
    "Sheet 1; 1. Anna; 2. Johan Lind; 4. Per Lind, b. 1750; 5. Märta Holm; 8. Nils Lind; "
      + "9. ?; 10. Olof Holm; 16. Erik Lind",
    "Sheet 2; 1. Johan Lind | same as sheet 1 no. 2; 2. per  LIND | same as sheet 1 no. 4; "
      + "3. Märtha Holm | same as sheet 1 no. 5; 4. ? | same as sheet 1 no. 8; "
      + "5. Brita | same as sheet 1 no. 9; 6. Olof Holm; 8. Erik Lind | same as sheet 1 no. 16",
  ]

  expect_report("--no-lines --proofread", sheets, 1, """
    The old and new readers agree on 2 sheets.

    Subjects (1)
      Anna [1:1]

    Distinct ancestors (8)
      Johan Lind [1:2]
        also Johan Lind [2:1]
      Per Lind, b. 1750 [1:4]
        also per  LIND [2:2]
      Märta Holm [1:5]
        also Märtha Holm [2:3]
      Nils Lind [1:8]
        also ? [2:4]
      ? [1:9]
        also Brita [2:5]
      Olof Holm [1:10]
      Erik Lind [1:16]
        also Erik Lind [2:8]
      Olof Holm [2:6]

    Conflicting parent claims (1)
      Märta Holm [1:5] has different fathers:
        Märta Holm [1:5] has the father Olof Holm [1:10]
        Märtha Holm [2:3] has the father Olof Holm [2:6]

    People with different names (1)
      Märta Holm [1:5]
        also Märtha Holm [2:3]

    References to write (1)
      Olof Holm [2:6] | same as sheet 1 no. 10
        which is Olof Holm [1:10]

    """)
}

test "a ? between two names joins neither, and a missing sheet stops no suggestion" with scenarios {
  sheets = [
    "Sheet 11; 1. Anna | same as sheet 9 no. 1; 2. Olof; 3. Karin",
    "Sheet 10; 1. Anna | same as sheet 9 no. 1; 2. Per; 3. Märta; 4. Nils | continued on sheet 77",
    "Sheet 9; 1. Anna; 2. Per; 3. ?; 4. Nils",
    "Sheet 12; 1. Per | same as sheet 10 no. 2; 2. Nils",
  ]

  expect_report("--proofread --no-lines", sheets, 1, """
    The old and new readers agree on 4 sheets.

    Subjects (1)
      Anna [9:1]
        also Anna [10:1]
        also Anna [11:1]

    Distinct ancestors (9)
      Per [9:2]
      ? [9:3]
      Nils [9:4]
      Per [10:2]
        also Per [12:1]
      Märta [10:3]
      Nils [10:4]
      Olof [11:2]
      Karin [11:3]
      Nils [12:2]

    Conflicting parent claims (3)
      Anna [9:1] has different fathers:
        Anna [9:1] has the father Per [9:2]
        Anna [10:1] has the father Per [10:2]
        Anna [11:1] has the father Olof [11:2]
      Anna [9:1] has different mothers:
        Anna [9:1] has the mother ? [9:3]
        Anna [10:1] has the mother Märta [10:3]
        Anna [11:1] has the mother Karin [11:3]
      Per [10:2] has different fathers:
        Per [10:2] has the father Nils [10:4]
        Per [12:1] has the father Nils [12:2]

    References to missing entries (1)
      Nils [10:4] | continued on sheet 77

    References to write (3)
      Per [10:2] | same as sheet 9 no. 2
        which is Per [9:2]
      Nils [10:4] | same as sheet 9 no. 4
        which is Nils [9:4]
      Nils [12:2] | same as sheet 9 no. 4
        which is Nils [9:4]

    """)
}

test "a father isn't suggested to be his own father" with scenarios {
  sheets = [
    "Sheet 1; 1. Anna; 2. Per; 3. Karin; 4. Per",
    "Sheet 2; 1. Anna | same as sheet 1 no. 1; 2. Per | same as sheet 1 no. 4; 3. Karin",
  ]

  expect_report("--proofread --no-lines", sheets, 1, """
    The old and new readers agree on 2 sheets.

    Subjects (1)
      Anna [1:1]
        also Anna [2:1]

    Distinct ancestors (4)
      Per [1:2]
      Karin [1:3]
      Per [1:4], on 2 lines
        also Per [2:2]
      Karin [2:3]

    Conflicting parent claims (2)
      Anna [1:1] has different fathers:
        Anna [1:1] has the father Per [1:2]
        Anna [2:1] has the father Per [2:2]
      Anna [1:1] has different mothers:
        Anna [1:1] has the mother Karin [1:3]
        Anna [2:1] has the mother Karin [2:3]

    References to write (1)
      Karin [2:3] | same as sheet 1 no. 3
        which is Karin [1:3]

    """)
}

test "two groups that would only make a loop together are both held back" with scenarios {
  sheets = [
    "Sheet 1; 1. Anna; 2. Per; 3. Karin; 5. Karin; 6. Per",
    "Sheet 2; 1. Anna | same as sheet 1 no. 1; 2. Per | same as sheet 1 no. 6; "
      + "3. Karin | same as sheet 1 no. 5",
  ]

  expect_report("--proofread --no-lines", sheets, 1, """
    The old and new readers agree on 2 sheets.

    Subjects (1)
      Anna [1:1]
        also Anna [2:1]

    Distinct ancestors (4)
      Per [1:2]
      Karin [1:3]
      Karin [1:5], on 2 lines
        also Karin [2:3]
      Per [1:6], on 2 lines
        also Per [2:2]

    Conflicting parent claims (2)
      Anna [1:1] has different fathers:
        Anna [1:1] has the father Per [1:2]
        Anna [2:1] has the father Per [2:2]
      Anna [1:1] has different mothers:
        Anna [1:1] has the mother Karin [1:3]
        Anna [2:1] has the mother Karin [2:3]

    """)
}

test "someone who's both a father and a mother matches nobody" with scenarios {
  sheets = [
    "Sheet 1; 1. Anna; 2. ?; 3. Karin; 7. ? | same as sheet 1 no. 2",
    "Sheet 2; 1. Anna | same as sheet 1 no. 1; 2. Per; 3. Karin; 6. Erik",
    "Sheet 3; 1. Karin | same as sheet 1 no. 3; 2. Erik; 3. Stina",
  ]

  expect_report("--proofread --no-lines", sheets, 1, """
    The old and new readers agree on 3 sheets.

    Subjects (1)
      Anna [1:1]
        also Anna [2:1]

    Distinct ancestors (7)
      ? [1:2], on 2 lines
        also ? [1:7]
      Karin [1:3]
        also Karin [3:1]
      Per [2:2]
      Karin [2:3]
      Erik [2:6]
      Erik [3:2]
      Stina [3:3]

    Conflicting parent claims (4)
      Anna [1:1] has different fathers:
        Anna [1:1] has the father ? [1:2]
        Anna [2:1] has the father Per [2:2]
      Anna [1:1] has different mothers:
        Anna [1:1] has the mother Karin [1:3]
        Anna [2:1] has the mother Karin [2:3]
      Karin [1:3] has different mothers:
        Karin [1:3] has the mother ? [1:7]
        Karin [3:1] has the mother Stina [3:3]
      ? [1:2] is both a father and a mother:
        Anna [1:1] has the father ? [1:2]
        Karin [1:3] has the mother ? [1:7]

    References to write (2)
      Karin [2:3] | same as sheet 1 no. 3
        which is Karin [1:3]
      Erik [3:2] | same as sheet 2 no. 6
        which is Erik [2:6]

    """)
}

test "nothing is suggested while a link is refused" with scenarios {
  sheets = [
    "Sheet 1; 1. Anna; 2. Per; 3. Karin; 4. Per | same as sheet 1 no. 2",
    "Sheet 2; 1. Annika | same as sheet 1 no. 1; 3. Karin",
  ]

  expect_report("--proofread --no-lines", sheets, 1, """
    The old and new readers agree on 2 sheets.

    Subjects (1)
      Anna [1:1]
        also Annika [2:1]

    Distinct ancestors (4)
      Per [1:2]
      Karin [1:3]
      Per [1:4]
      Karin [2:3]

    Conflicting parent claims (1)
      Anna [1:1] has different mothers:
        Anna [1:1] has the mother Karin [1:3]
        Annika [2:1] has the mother Karin [2:3]

    Refused links (1)
      Per [1:2] would be their own ancestor:
        Per [1:2] has the father Per [1:4]
        Per [1:4] | same as sheet 1 no. 2  <- refused

    People with different names (1)
      Anna [1:1]
        also Annika [2:1]

    References to write (0)
      None is suggested until the refused links are corrected.

    """)
}

test "a tab is a space to proofreading, but an accent's form or a mark counts" with scenarios {
  sheets = [
    "Sheet 1; 1. Märta; 2. Per\tLind; 3. Brita\u{200f}",
    "Sheet 2; 1. Ma\u{308}rta | same as sheet 1 no. 1; 2. per lind; 3. Brita",
  ]

  expect_report("--proofread --no-lines", sheets, 1, """
    The old and new readers agree on 2 sheets.

    Subjects (1)
      Märta [1:1]
        also Ma\u{308}rta [2:1]

    Distinct ancestors (4)
      Per Lind [1:2]
      Brita\u{200f} [1:3]
      per lind [2:2]
      Brita [2:3]

    Conflicting parent claims (2)
      Märta [1:1] has different fathers:
        Märta [1:1] has the father Per Lind [1:2]
        Ma\u{308}rta [2:1] has the father per lind [2:2]
      Märta [1:1] has different mothers:
        Märta [1:1] has the mother Brita\u{200f} [1:3]
        Ma\u{308}rta [2:1] has the mother Brita [2:3]

    People with different names (1)
      Märta [1:1]
        also Ma\u{308}rta [2:1]

    References to write (1)
      per lind [2:2] | same as sheet 1 no. 2
        which is Per Lind [1:2]

    """)
}
