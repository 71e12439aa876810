// The saved rows that an editor's change leaves behind, so that it can be seen or undone.
import ../share/frames { Span }

// Frames of a take in which someone was logged until an editor's change. It has its own copy of
// each name, since it outlasts the take and the people.
pub data Removal {
  at: Moment,
  person: Named,
  take_id: Text,
  take_name: Text,
  frames: List<Span>,
  editor: Named,
  identified_as: Named?,
}

pub data Named { id: Text, name: Text }

// Imports are numbered from 1. One is `edited` once its cut has been changed by hand.
pub data Import { number: Int, at: Moment, status: ImportStatus }
pub type ImportStatus = undoable | undone | edited
