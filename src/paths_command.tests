// Runs the command on different files whose names look the same in a message.
import shlex
import system
import server/scenarios { CommandResult, run_command, write_file }
import ./command_helpers { stopped, with_files }

const anna = "Sheet 1; 1. Anna; 2. Per"

// The second name of each pair is how a message spells the first.
fn lookalike_names() -> (Text, Text) {
  each(
    (`{"a`, `\x7b"a`),
    ("dov\u{200f}.txt", `dov\xe2\x80\x8f.txt`),
    (system.decode_file_name(concat(["M", [0xe4], "rta.txt"])), `M\x{e4}rta.txt`),
  )
}

test "a file isn't a copy because its name spells out another's" with scenarios {
  (odd, spelled) = lookalike_names()
  stdout = """
    The old and new readers agree on 2 sheets.

    Subjects (2)
      Anna [1:1]
      Bo [2:1]

    Distinct ancestors (2)
      Per [1:2]
      Ulf [2:2]

    """

  with_files([(odd, anna), (spelled, "Sheet 2; 1. Bo; 2. Ulf")], () => {
    expect run_command(shlex.join(["--no-lines", odd, spelled])) == CommandResult { stdout }
    expect run_command(shlex.join(["--no-lines", spelled, odd])) == CommandResult { stdout }
  })
}

test "such a file stops the run if it's missing or bad" with scenarios {
  (odd, spelled) = lookalike_names()
  command = shlex.join([odd, spelled])
  with_files([(odd, anna)], () => {
    alone = run_command(shlex.join([spelled]))
    expect alone.exit_code == 2 and alone.stderr.ends_with(": no such file or folder\n")
    expect run_command(command) == alone
    write_file(spelled, "Sheet 2\n")
    expect run_command(command) == stopped(["{spelled}:1: the sheet has no entries"])
  })
}
