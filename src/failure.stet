// The ways that a run can fail.

pub table Cause | exit_code: u8 {
  contradiction | 1
  bad_setting   | 2
  unknown_code  | 2
  not_fetched   | 3
  not_written   | 4
}

// `message` is for the user.
pub data Failure { cause: Cause, message: LogLine }

pub fn Failure.new(cause: Cause, take message: LogLine) -> Failure { Failure { cause, message } }
