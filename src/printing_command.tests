// Runs the command on names that have unusual characters, and compares how it prints them.
import server/scenarios
import ./command_helpers { expect_report }

test "a tab in a name is printed as a space, and a Hebrew name keeps its mark" with scenarios {
  text = "Sheet 1\n1.\tAnna\tLind\t\tb. 1851\n2. דוד\u{200f}\n3. Karin\u{202e}Ek\x1b\n"
  stdout = """
    The old and new readers agree on 1 sheet.

    Subjects (1)
      Anna Lind  b. 1851 [1:1]

    Distinct ancestors (2)
      דוד\u{200f} [1:2]
      Karin\u{fffd}Ek\u{fffd} [1:3]

    Lines of descent (2)
      no. 2: דוד\u{200f} [1:2] > Anna Lind  b. 1851 [1:1]
      no. 3: Karin\u{fffd}Ek\u{fffd} [1:3] > Anna Lind  b. 1851 [1:1]

    """

  expect_report("", [text], 0, stdout)
}
