// How a run can end.

pub table Outcome  | exit_code: u8 {
  clean            | 0
  has_problems     | 1
  bad_file         | 2
  copies_unsettled | 2
  output_lost      | 2
  readers_disagree | 3
}

// Returns the one with the highest exit code, or none if there are none.
pub fn worst_of(outcomes: [Outcome]) -> Outcome? { outcomes.max_by(outcome => outcome.exit_code) }
