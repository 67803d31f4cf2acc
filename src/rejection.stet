// Why a request was refused. The client gets "ERR", the reason's name and the detail.

pub type Reason =
  | unknown       // There's no such command.
  | bad           // The arguments are malformed or out of range, or the line is out of place.
  | missing       // Something that the request names doesn't exist.
  | in_use        // The computer is in a group, at a counter or named by a freeze.
  | understaffed  // A counter would have too few working desks.
  | divided       // A group wouldn't move together.
  | not_ready     // A computer has a need that hasn't been found compatible.
  | booked        // The computer is in a committed wave.
  | full          // The week would have more computers than its plan allows.
  | frozen        // A committed wave would have a computer that's frozen in its week.
  | past          // The week is over.
  | limit         // The request would exceed a quota.
  | denied        // The connection didn't begin with a good token.
  | busy          // The server is full, or has had too many attempts to sign in.
  | down          // A write may or may not have been saved.

pub data Rejection { reason: Reason, detail: Text }

pub fn Rejection.new(reason: Reason, detail: Str) -> Rejection { Rejection { reason, detail } }

pub fn Rejection.at_line(self, number: Int) -> Rejection {
  Rejection(@reason, "line {number}: {@detail}")
}

pub fn Rejection.reply(self) -> Text { "ERR {@reason.name} {@detail}" }

// Fails if `count` is over a quota. `what` is the plural noun that it counts.
pub fn check_limit(count: Int, limit: Int, what: Str) {
  if count > limit { fail Rejection(:limit, "at most {limit} {what}") }
}
