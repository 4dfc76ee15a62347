// Runs the command on files that share a sheet number, and compares all that it prints.
import server/scenarios { CommandResult, run_command }
import ./command_helpers { expect_report, stopped, with_files }
import ./old_reader { OldReader }
import ./reader { Malformed }
import ./samples { sheets_of }

const anna = "Sheet 1; 1. Anna Lind; 2. Per Lind | continued on sheet 2"
const per = "Sheet 2; 1. Per Lind; 2. Nils Lind; 3. Märta Holm"
const looping = "Sheet 9; 1. Bo; 2. Ulf | same as sheet 9 no. 1"
const loop_notice = """
  pedigree: the links that don't depend on the copies have a loop, so correct that first:
  Refused links (1)
    Bo [9:1] would be their own ancestor:
      Bo [9:1] has the father Ulf [9:2]
      Ulf [9:2] | same as sheet 9 no. 1  <- refused

  """

test "two families' folders can share a sheet" with scenarios {
  karin = "Sheet 3; 1. Karin Ek; 3. Stina Lind; 6. Per Lind | continued on sheet 2"
  stdout = """
    The old and new readers agree on 3 sheets.
    Skipped 1 copy.

    Subjects (2)
      Anna Lind [1:1]
      Karin Ek [3:1]

    Distinct ancestors (4)
      Per Lind [1:2], on 2 lines
        also Per Lind [2:1]
        also Per Lind [3:6]
      Nils Lind [2:2], on 2 lines
      Märta Holm [2:3], on 2 lines
      Stina Lind [3:3]

    Lines of descent (7)
      no. 2: Per Lind [1:2] > Anna Lind [1:1]
      no. 6: Per Lind [1:2] > Stina Lind [3:3] > Karin Ek [3:1]
      no. 4: Nils Lind [2:2] > Per Lind [1:2] > Anna Lind [1:1]
      no. 12: Nils Lind [2:2] > Per Lind [1:2] > Stina Lind [3:3] > Karin Ek [3:1]
      no. 5: Märta Holm [2:3] > Per Lind [1:2] > Anna Lind [1:1]
      no. 13: Märta Holm [2:3] > Per Lind [1:2] > Stina Lind [3:3] > Karin Ek [3:1]
      no. 3: Stina Lind [3:3] > Karin Ek [3:1]

    """

  with_files(
    [("lind/1.txt", anna), ("lind/2.txt", per), ("ek/2.txt", per), ("ek/3.txt", karin)],
    () => {
      expect run_command("lind/1.txt lind/2.txt ek/2.txt ek/3.txt") == CommandResult { stdout }
    },
  )
}

test "order, comments and line endings don't matter, and a file is a copy of itself"
    with scenarios {
  shuffled = "# From the parish register; Sheet 2; ; 3. Märta Holm; 1. Per Lind; # Check this one; "
    + "2. Nils Lind"
  windows = "Sheet 2\r; 1. Per Lind\r; 2. Nils Lind\r; 3. Märta Holm\r; "
  stdout = """
    The old and new readers agree on 1 sheet.
    Skipped 3 copies.

    Subjects (1)
      Per Lind [2:1]

    Distinct ancestors (2)
      Nils Lind [2:2]
      Märta Holm [2:3]

    Lines of descent (2)
      no. 2: Nils Lind [2:2] > Per Lind [2:1]
      no. 3: Märta Holm [2:3] > Per Lind [2:1]

    """

  with_files([("a.txt", per), ("b.txt", shuffled), ("c.txt", windows)], () => {
    expect run_command("a.txt b.txt a.txt c.txt") == CommandResult { stdout }
  })
}

test "a problem in a sheet that has copies is reported once" with scenarios {
  one = "Sheet 1; 1. Anna Lind; 2. Johan Lind | continued on sheet 2; "
    + "3. Karin Ek | continued on sheet 9; 4. Per Lind"
  two = "Sheet 2; 1. Johan Lind; 2. Olof Berg"
  stdout = """
    The old and new readers agree on 2 sheets.
    Skipped 2 copies.

    Subjects (1)
      Anna Lind [1:1]

    Distinct ancestors (4)
      Johan Lind [1:2]
        also Johan Lind [2:1]
      Karin Ek [1:3]
      Per Lind [1:4]
      Olof Berg [2:2]

    Conflicting parent claims (1)
      Johan Lind [1:2] has different fathers:
        Johan Lind [1:2] has the father Per Lind [1:4]
        Johan Lind [2:1] has the father Olof Berg [2:2]

    References to missing entries (1)
      Karin Ek [1:3] | continued on sheet 9

    """

  with_files(
    [("lind/1.txt", one), ("lind/2.txt", two), ("ek/1.txt", one), ("ek/2.txt", two)],
    () => {
      expect run_command("--no-lines lind/1.txt lind/2.txt ek/1.txt ek/2.txt")
        == CommandResult { exit_code: 1, stdout }
    },
  )
}

test "a sheet that has copies is proofread once" with scenarios {
  one = "Sheet 1; 1. Anna Lind; 2. Johan Lind; 4. Per Lind, b. 1790"
  two = "Sheet 2; 1. Johannes Lind | same as sheet 1 no. 2; 2. Per Lind"
  stdout = """
    The old and new readers agree on 2 sheets.
    Skipped 1 copy.

    Subjects (1)
      Anna Lind [1:1]

    Distinct ancestors (3)
      Johan Lind [1:2]
        also Johannes Lind [2:1]
      Per Lind, b. 1790 [1:4]
      Per Lind [2:2]

    Conflicting parent claims (1)
      Johan Lind [1:2] has different fathers:
        Johan Lind [1:2] has the father Per Lind, b. 1790 [1:4]
        Johannes Lind [2:1] has the father Per Lind [2:2]

    People with different names (1)
      Johan Lind [1:2]
        also Johannes Lind [2:1]

    References to write (1)
      Per Lind [2:2] | same as sheet 1 no. 4
        which is Per Lind, b. 1790 [1:4]

    """

  with_files([("1.txt", one), ("2.txt", two)], () => {
    expect run_command("--proofread --no-lines 2.txt 1.txt 2.txt")
      == CommandResult { exit_code: 1, stdout }
  })
}

test "sheets with different numbers are never copies" with scenarios {
  stdout = """
    The old and new readers agree on 2 sheets.

    Subjects (2)
      Per Lind [2:1]
      Per Lind [5:1]

    Distinct ancestors (4)
      Nils Lind [2:2]
      Märta Holm [2:3]
      Nils Lind [5:2]
      Märta Holm [5:3]

    """

  with_files([("2.txt", per), ("5.txt", per.replace("Sheet 2", "Sheet 5"))], () => {
    expect run_command("--no-lines 2.txt 5.txt") == CommandResult { stdout }
  })
}

test "files that differ stop the run, and a sheet that only has copies isn't named" with scenarios {
  loud = per.replace("Nils Lind", "Nils LIND")
  with_files(
    [("lind/1.txt", anna), ("ek/1.txt", anna), ("lind/2.txt", per), ("ek/2.txt", loud)],
    () => {
      expect run_command("lind/1.txt ek/1.txt lind/2.txt ek/2.txt")
        == stopped(["sheet 2 is given more than once: lind/2.txt, ek/2.txt"])
    },
  )
}

test "every file with that number is listed, even the copies" with scenarios {
  with_files([("a.txt", per), ("b.txt", per), ("c.txt", "{per}; 4. ?")], () => {
    expect run_command("a.txt b.txt c.txt")
      == stopped(["sheet 2 is given more than once: a.txt, b.txt, c.txt"])
  })
}

test "of two such sheets, the first to be given a second time is named" with scenarios {
  with_files([("a", anna), ("b", "Sheet 1; 1. ?"), ("c", per), ("d", "Sheet 2; 1. ?")], () => {
    expect run_command("c a a d b") == stopped(["sheet 1 is given more than once: a, a, b"])
  })
}

test "a bad file stops the run, even if another has its sheet" with scenarios {
  with_files([("a.txt", per), ("b.txt", "{per}; # one\rtwo")], () => {
    expect run_command("a.txt b.txt")
      == stopped(["b.txt:5: a carriage return is in the middle of the line"])
  })
}

test "so does a copy that the readers disagree about" with scenarios {
  with_files([("a", "Sheet 1; 1. Anna"), ("b", "Sheet 1; 1. Anna")], () => {
    OldReader.read.answer_next(sheets_of(["Sheet 1; 1. Anna"])[0])
    OldReader.read.answer_next(Malformed { line: 2, problem: :no_name })
    ran = run_command("a b")
    expect ran.exit_code == 3 and ran.stdout == ""
    expect ran.stderr.starts_with("pedigree: b: the readers disagree")
  })
}

test "a reference that skipping could lose stops the run, whichever copy is first" with scenarios {
  lacks = "a has a reference that another copy lacks: no. 2 | continued on sheet 2"
  unlinked = "Sheet 1; 1. Anna Lind; 2. Per Lind"
  with_files([("a", anna), ("b", unlinked), ("c", per), ("d", "Sheet 2; 1. ?")], () => {
    expect run_command("a b c") == stopped(["sheet 1 is given more than once: a, b", lacks])
    expect run_command("b a c") == stopped(["sheet 1 is given more than once: b, a", lacks])

    // Files that aren't copies at all come first.
    expect run_command("a b c d") == stopped(["sheet 2 is given more than once: c, d"])
  })
}

test "a loop is shown when a copy's reference stops the run, harmless or not" with scenarios {
  (reference, code_without_loop) = each(("same as sheet 1 no. 2", 0), ("continued on sheet 7", 2))
  other_copy = per.replace("Per Lind", "Per Lind | {reference}")
  first_lines = stopped([
    "sheet 2 is given more than once: lind/2.txt, ek/2.txt",
    "ek/2.txt has a reference that another copy lacks: no. 1 | {reference}",
  ]).stderr

  with_files(
    [("1.txt", anna), ("lind/2.txt", per), ("ek/2.txt", other_copy), ("9.txt", looping)],
    () => {
      expect run_command("1.txt lind/2.txt ek/2.txt").exit_code == code_without_loop
      expect run_command("1.txt lind/2.txt ek/2.txt 9.txt")
        == CommandResult { exit_code: 2, stderr: first_lines + loop_notice }
    },
  )
}

test "that loop's names are printed as in a report" with scenarios {
  odd_loop = looping.replace("Ulf", "Ulf\tEk\u{200e}\u{200f}\u{61c}\x1b[31m\u{202e}")
  with_files([("a", odd_loop), ("b", "{odd_loop} | continued on sheet 7")], () => {
    notice = loop_notice.replace("Ulf", "Ulf Ek\u{200e}\u{200f}\u{61c}\u{fffd}[31m\u{fffd}")
    expect run_command("a b").stderr.ends_with(notice)
  })
}

test "files aren't copies if their names for someone only look the same" with scenarios {
  (name, other) =
    each(("Per Ek", "Per\tEk"), ("Per", "Per\u{200f}"), ("M\u{e4}rta", "Ma\u{308}rta"))
  with_files([("a", "Sheet 1; 1. {name}"), ("b", "Sheet 1; 1. {other}")], () => {
    expect run_command("a b") == stopped(["sheet 1 is given more than once: a, b"])
  })
}

test "each family's copy may point back to the entry that it continues" with scenarios {
  sheets = [
    "Sheet 1; 1. Anna; 2. Per | continued on sheet 2",
    "Sheet 2; 1. Per | same as sheet 1 no. 2; 2. Nils",
    "Sheet 2; 1. Per | same as sheet 3 no. 2; 2. Nils",
    "Sheet 3; 1. Karin; 2. Per | continued on sheet 2",
  ]

  expect_report("--no-lines", sheets, 0, """
    The old and new readers agree on 3 sheets.
    Skipped 1 copy.

    Subjects (2)
      Anna [1:1]
      Karin [3:1]

    Distinct ancestors (2)
      Per [1:2], on 2 lines
        also Per [2:1]
        also Per [3:2]
      Nils [2:2], on 2 lines

    """)
}

test "a link that only the first copy has stops the run too" with scenarios {
  given = [
    ("ek/2.txt", "Sheet 2; 1. Per; 2. Nils | continued on sheet 5"),
    ("ek/5.txt", "Sheet 5; 1. Nils; 2. Olof"),
    ("lind/2.txt", "Sheet 2; 1. Per; 2. Nils"),
  ]

  with_files(given, () => {
    expect run_command("ek/2.txt ek/5.txt lind/2.txt") == stopped([
      "sheet 2 is given more than once: ek/2.txt, lind/2.txt",
      "ek/2.txt has a reference that another copy lacks: no. 2 | continued on sheet 5",
    ])
  })
}

test "files that differ are named before an earlier sheet's references" with scenarios {
  given = [
    ("ek/2.txt", "Sheet 2; 1. Per; 2. Nils | continued on sheet 5"),
    ("lind/2.txt", "Sheet 2; 1. Per; 2. Nils"),
    ("a.txt", "Sheet 1; 1. Anna Lind"),
    ("b.txt", "Sheet 1; 1. Anna\tLind"),
    ("c.txt", "Sheet 3; 1. Karin"),
    ("d.txt", "Sheet 3; 1. ?"),
  ]

  with_files(given, () => {
    expect run_command("c.txt ek/2.txt lind/2.txt a.txt a.txt d.txt b.txt")
      == stopped(["sheet 1 is given more than once: a.txt, a.txt, b.txt"])
  })
}
