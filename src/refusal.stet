// Why a request was refused. The client is sent the case's name, and nothing has changed.
pub type Refusal =
  | bad_arguments  // The command has the wrong number of arguments, or a malformed one.
  | duplicate      // That name or number has been used already.
