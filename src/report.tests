import ./chart { Chart }
import ./samples { family_of }
import ./sheet { Entry, Sheet }

fn lines_text(joined: Family) -> Text {
  var out = List<u8>()
  Report.of(joined).write_lines(bytes => out.extend(bytes))
  out.utf8_lossy()
}

test "a repeated ancestor is listed once, with each entry and each line" {
  joined = family_of(["Sheet 1; 1. A; 2. B; 3. C; 4. Per; 6. Pehr | same as sheet 1 no. 4"])
  expect Report.of(joined).problems() is none
  expect Report.of(joined).people() + lines_text(joined) == """

    Subjects (1)
      A [1:1]

    Distinct ancestors (3)
      B [1:2]
      C [1:3]
      Per [1:4], on 2 lines
        also Pehr [1:6]

    Lines of descent (4)
      no. 2: B [1:2] > A [1:1]
      no. 3: C [1:3] > A [1:1]
      no. 4: Per [1:4] > B [1:2] > A [1:1]
      no. 6: Per [1:4] > C [1:3] > A [1:1]

    """
}

test "conflicts quote each claim, and the lines through them are disputed" {
  joined = family_of([
    "Sheet 1; 1. A | continued on sheet 2; 2. B; 3. C; 7. D",
    "Sheet 2; 1. A; 2. E; 4. D | same as sheet 1 no. 7",
  ])

  expect Report.of(joined).problems() == """

    Conflicting parent claims (2)
      A [1:1] has different fathers:
        A [1:1] has the father B [1:2]
        A [2:1] has the father E [2:2]
      D [1:7] is both a father and a mother:
        C [1:3] has the mother D [1:7]
        E [2:2] has the father D [2:4]

    """

  expect lines_text(joined) == """

    Lines of descent (5)
      no. 2: B [1:2] > A [1:1] (disputed)
      no. 3: C [1:3] > A [1:1]
      no. 7: D [1:7] > C [1:3] > A [1:1] (disputed)
      no. 4: D [1:7] > E [2:2] > A [1:1] (disputed)
      no. 2: E [2:2] > A [1:1] (disputed)

    """
}

test "a refused link is shown in its loop, and a missing sheet is named" {
  joined = family_of([
    "Sheet 1; 1. A; 2. B | continued on sheet 2; 3. D | continued on sheet 9",
    "Sheet 2; 1. B; 3. C | same as sheet 1 no. 1",
  ])

  expect Report.of(joined).problems() == """

    Refused links (1)
      A [1:1] would be their own ancestor:
        A [1:1] has the father B [1:2]
        B [1:2] | continued on sheet 2
        B [2:1] has the mother C [2:3]
        C [2:3] | same as sheet 1 no. 1  <- refused

    References to missing entries (1)
      D [1:3] | continued on sheet 9

    """
}

test "a link that's written twice in one entry is counted once, or not at all" {
  joined = family_of([
    "Sheet 1; 1. A; 2. B | continued on sheet 2 | continued on sheet 2",
    "Sheet 2; 1. B | same as sheet 1 no. 2; 2. C | continued on sheet 1 | continued on sheet 1",
  ])

  problems = Report.of(joined).problems() else ""
  expect problems.starts_with("\nRefused links (1)\n")
  expect problems.contains("B [1:2] | continued on sheet 2\n")
  expect problems.lines()
    .filter(line => line.ends_with("<- refused"))
    .all(line => { line == "    C [2:2] | continued on sheet 1  <- refused" })
}

test "a name can't control the terminal" {
  page = Sheet { number: 1, entries: [Entry { number: 1, name: "A\x1b[2J\rB" }] }
  expect Report.of(Family.join(Chart.of([page]))).labels == ["A\u{fffd}[2J\u{fffd}B [1:1]"]
}

// README.md's list, by code point, along with U+2028 and U+2029, which the reader refuses.
table printed_as(code: Int) -> Int {
  0x09                               => 0x20
  0x00..=0x1f or 0x7f..=0x9f         => 0xfffd
  0x2028..=0x202e or 0x2066..=0x2069 => 0xfffd
  0x10fe80..=0x10feff                => 0xfffd
  else                               => code
}

test "every character of a name is printed as it is, unless README.md lists it" {
  for first in 0..=0x10ffff by 256 {
    var name = "", printed = ""
    for code in first..first + 256 {
      name.push_char(Char.of(u32(code)) else continue)
      printed.push_char(Char.of(u32(printed_as(code))) else panic("not a character"))
    }

    page = Sheet { number: 1, entries: [Entry { number: 1, name }] }
    expect Report.of(Family.join(Chart.of([page]))).labels == ["{printed} [1:1]"]
  }
}

test "every claim, every conflict and every missing entry is printed, however many there are" {
  joined = family_of([
    "Sheet 1; 1. A | continued on sheet 2 | continued on sheet 3; 2. B; 3. C",
    "Sheet 2; 1. A | continued on sheet 9; 2. C | same as sheet 1 no. 3; 3. D",
    "Sheet 3; 1. A | same as sheet 1 no. 4 | same as sheet 1 no. 4; 3. B | same as sheet 1 no. 2",
  ])

  expect Report.of(joined).problems() == """

    Conflicting parent claims (4)
      A [1:1] has different fathers:
        A [1:1] has the father B [1:2]
        A [2:1] has the father C [2:2]
      A [1:1] has different mothers:
        A [1:1] has the mother C [1:3]
        A [2:1] has the mother D [2:3]
        A [3:1] has the mother B [3:3]
      B [1:2] is both a father and a mother:
        A [1:1] has the father B [1:2]
        A [3:1] has the mother B [3:3]
      C [1:3] is both a father and a mother:
        A [1:1] has the mother C [1:3]
        A [2:1] has the father C [2:2]

    References to missing entries (3)
      A [2:1] | continued on sheet 9
      A [3:1] | same as sheet 1 no. 4
      A [3:1] | same as sheet 1 no. 4

    """
}

test "writing a link back adds no loop, where there's a choice of loops to show" {
  second = "Sheet 2; 1. A | same as sheet 1 no. 1; 3. B | same as sheet 1 no. 1; "
    + "6. C | same as sheet 1 no. 7 | same as sheet 1 no. 1"
  loop_counts = ["", " | same as sheet 2 no. 6"].map(reply => {
    joined = family_of(["Sheet 1; 1. A{reply}; 3. B; 7. C", second])
    (Report.of(joined).problems() else "").count("would be their own ancestor")
  })

  expect loop_counts == [2, 2]
}
