// The log of filmed takes, which editors keep.
import calls
import unicode
import server/backend { Staff, Tx }
import ../share/frames { possible_frames, Span }
import ./access
import ./footage { Take, TakeName }
import ./state { State }

// What an editor types about a take.
pub data TakeDetails { name: TakeName, frames: Span }
  where frames.is_within(possible_frames), "Frame numbers go from 0 to 9,999,999."

pub data LoggedTake { key id: Text, details: TakeDetails }

fn TakeDetails.new(saved: Take) -> TakeDetails {
  TakeDetails { name: saved.name, frames: saved.frames }
}

export query list(editor: Staff, db: State) -> List<LoggedTake> {
  access.takes(db, editor).map((id, saved) => LoggedTake { id, details: TakeDetails(saved) })
}

// Returns the new take's id.
export mutation add(_editor: Staff, edit db: State, edit tx: Tx, details: TakeDetails) -> Text {
  id = tx.new_id()
  check_name_is_free(db, id, details.name)
  db.takes.insert(id, Take { name: details.name, frames: details.frames })
  id
}

fn check_name_is_free(db: State, id: Str, name: Str) {
  (other_id, other) = db.takes.find(it => it.name, unicode.name_key(name)) else return
  if other_id != id {
    fail calls.invalid("There's already a take called “{other.name}”.", field: "name")
  }
}
