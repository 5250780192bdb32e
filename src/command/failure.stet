// Why a run can fail. Each case holds the message for the user, and main gives it an exit code.
pub type Failure = bad_input(Text) | write_failed(Text) | search_failed(Text) | beyond_repair(Text)
