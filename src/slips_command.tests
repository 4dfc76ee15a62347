// Runs the command on sheets that have a slip, and on sheets that only come close to one.
import server/scenarios
import ./command_helpers { expect_report, run_on, stopped, with_tool }

test "a reference without its | is a bad file, and isn't part of a name" with scenarios {
  with_tool(() => {
    expect run_on("", [
      "Sheet 1\n1. Anna\n2. Johan continued on sheet 2\n",
      "Sheet 2\n1. Johan\n2. Per\n",
    ]) == stopped(["1.txt:3: a reference needs a | before it"])

    expect run_on("", [
      "Sheet 1\n1. Anna\n2. Johan\n",
      "# From the other parish\nSheet 2\n\n1. Johan (Same  as\tSheet 1, no. 2) | continued on sheet 2\n",
    ]) == stopped(["2.txt:4: a reference needs a | before it"])
  })
}

test "a carriage return in the middle of a line is a bad file, even in a comment" with scenarios {
  with_tool(() => {
    message = "a carriage return is in the middle of the line"
    expect run_on("", ["Sheet 1\n1. Anna\n# From the baptisms\r2. Johan\n3. Karin\n"])
      == stopped(["1.txt:3: {message}"])
    expect run_on("", ["Sheet 1\n1. Anna\r2. Johan\n"]) == stopped(["1.txt:2: {message}"])
    expect run_on("", ["Sheet 1\r1. Anna\r2. Johan\r"]) == stopped(["1.txt:1: {message}"])
  })
}

test "one at either end of a line isn't, and nor are a reference's words in a comment"
    with scenarios {
  text =
    "# Not yet continued on sheet 2\r\nSheet 1\r\n1. Anna\r\r\n\r2. Per, same as his father\r\n"
      + "3. Karin\r"
  stdout = """
    The old and new readers agree on 1 sheet.

    Subjects (1)
      Anna [1:1]

    Distinct ancestors (2)
      Per, same as his father [1:2]
      Karin [1:3]

    Lines of descent (2)
      no. 2: Per, same as his father [1:2] > Anna [1:1]
      no. 3: Karin [1:3] > Anna [1:1]

    """

  expect_report("", [text], 0, stdout)
}

test "a date that wraps onto its own line is a bad file, and isn't a parent" with scenarios {
  with_tool(() => {
    expect run_on("", ["Sheet 1\n1. Anna\n2. Per Lind, b.\n3.5.1820\n"])
      == stopped(["1.txt:4: a digit follows the entry's dot, as in a date"])
  })
}

test "a digit anywhere else is part of a name, and a form feed at a line's end is blank space"
    with scenarios {
  text = "Sheet 1\n1.Anna, b. 3.5.1850 \x0c\r\n\x0c\n# 2.5.1820\n\x0c2. 2nd Earl\n3. 5. 1820\n"
  stdout = """
    The old and new readers agree on 1 sheet.

    Subjects (1)
      Anna, b. 3.5.1850 [1:1]

    Distinct ancestors (2)
      2nd Earl [1:2]
      5. 1820 [1:3]

    """

  expect_report("--no-lines", [text], 0, stdout)
}

test "an entry after a page break or a line separator is a bad file, and isn't lost"
    with scenarios {
  with_tool(() => {
    message = "the line has a hidden line or page break"
    expect run_on("", ["Sheet 1\n1. Anna\n# page 2\x0c2. Per\n"]) == stopped(["1.txt:3: {message}"])
    expect run_on("", ["Sheet 1\n1. Anna\u{2028}2. Per\n"]) == stopped(["1.txt:2: {message}"])
  })
}
