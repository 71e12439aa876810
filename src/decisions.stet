// The saved record of what performers have said. It's the only place that permission is kept, so
// the history can't disagree with what's in force.
import ../share/permission { PastAnswer, Permission, Use }

// Answers are never erased, and anyone can join, so without a limit one account could fill the
// server. Past it, a person can still say no once to each use.
pub const most_answers = 1000

// One answer that a performer gave for `use`, with their whole permission as that left it.
pub data Decision { at: Moment, use: Use, permission: Permission }

pub fn Decision.shown(self) -> PastAnswer {
  PastAnswer { at: @at, use: @use, is_yes: @permission.allows(@use) }
}
