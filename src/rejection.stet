// Why a request was refused. The client gets "ERR", the reason's name and the detail.

pub type Reason =
  | unknown     // There's no such command.
  | denied      // The caller may not do that.
  | later       // The caller has to wait before signing in.
  | args        // It has the wrong number of arguments.
  | bad         // An argument is malformed or out of range.
  | missing     // What it names doesn't exist.
  | exists      // What it would add is there already.
  | limit       // A table would break one of its limits, at this temperature and speed.
  | relation    // A relation would be broken, at this temperature and speed.
  | unapproved  // The set hasn't been approved.
  | used        // Something else depends on what it would remove.
  | range       // An output would go out of the range of a number.
  | stale       // What it names has changed too much since that revision.
  | full        // A quota has been reached.

pub data Rejection { reason: Reason, detail: Text }

pub fn Rejection.new(reason: Reason, take detail: Text) -> Rejection {
  Rejection { reason, detail }
}

// Says which step of a batch was refused. The index counts from 0, and the reply from 1.
pub fn Rejection.at_step(self, index: Size) -> Rejection {
  Rejection(@reason, "step {index + 1} {@detail}")
}

pub fn Rejection.reply(self) -> Text { "ERR {@reason.name} {@detail}" }
