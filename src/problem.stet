// Why a command was refused, in words for the user.
pub data Problem { message: Text }

pub fn problem(take message: Text) -> Problem { Problem { message } }
