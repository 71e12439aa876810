// Logging who appears in which frames of a take.
import calls { Edit, Seen }
import server/backend { Staff, Tx }
import ../share/frames { Span }
import ./access
import ./footage { Appearance }
import ./state { State }

pub data LoggedAppearance { key id: Text, person_id: Text, frames: Span }

pub fn LoggedAppearance.new(id: Str, saved: Appearance) -> LoggedAppearance {
  LoggedAppearance { id, person_id: saved.person_id, frames: saved.frames }
}

// Logs the same frames for each of `people`, which are ids.
export mutation add(
  editor: Staff,
  edit db: State,
  edit tx: Tx,
  take_id: Text,
  frames: Span,
  people: List<Text>,
) {
  if people.is_empty() { fail calls.invalid("Choose who appears.", field: "people") }
  access.filmed(db, editor, take_id).check_has(frames)
  for person_id in Set.of(people) {
    _ = access.profile(db, editor, person_id)
    db.appearances.insert(tx.new_id(), Appearance { take_id, person_id, frames })
  }
}

export mutation update(editor: Staff, edit db: State, id: Text, change: Edit<Span>) -> Span {
  saved = access.appearance(db, editor, id)
  frames = change.over(saved.frames)
  access.filmed(db, editor, saved.take_id).check_has(frames)
  db.appearances.put(id, Appearance { ..saved, frames })
  frames
}

export mutation delete(editor: Staff, edit db: State, seen: Seen<LoggedAppearance>) {
  id = seen.value.id
  seen.check_unchanged(LoggedAppearance(id, access.appearance(db, editor, id)))
  db.appearances.remove(id)
}
