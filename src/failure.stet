// The ways that a run can fail. Each one holds the message for the user. Every step of the command
// turns its own errors into one of these, and main picks the exit code.
pub type Failure = no_lineup(Text) | bad_input(Text) | broke(Text)
