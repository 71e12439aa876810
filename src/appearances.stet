// Logging who appears in which frames of a take.
import calls { Edit, Seen }
import server/backend { Staff, Tx }
import ../share/frames { Span }
import ./access
import ./footage { Appearance }
import ./meaning { is_logged_at, saves_its_removals }
import ./removals
import ./state { State }

pub data LoggedAppearance { key id: Text, person_id: Text, frames: Span }

pub fn LoggedAppearance.new(id: Str, saved: Appearance) -> LoggedAppearance {
  LoggedAppearance { id, person_id: saved.person_id, frames: saved.frames }
}

// Logs the same frames for each of `people`, which are ids.
export mutation add(
  editor: Staff,
  edit db: State,
  edit tx: Tx,
  take_id: Text,
  frames: Span,
  people: List<Text>,
) {
  // Each of them is then logged in those frames, and the log says nothing else that's new.
  claim if succeeds {
    every filmed: Text, id: Text, frame: Int {
      is_logged_at(db, filmed, id, frame)
        == (is_logged_at(old db, filmed, id, frame)
          or (filmed == take_id and people.has(id) and frames.first <= frame <= frames.last))
    }
  }

  if people.is_empty() { fail calls.invalid("Choose who appears.", field: "people") }
  access.filmed(db, editor, take_id).check_has(frames)
  chosen = Set.of(people).into_list()
  for done, person_id in chosen {
    invariant every filmed: Text, id: Text, frame: Int {
      is_done = chosen[..done].has(id)
      is_logged_at(db, filmed, id, frame)
        == (is_logged_at(old db, filmed, id, frame)
          or (filmed == take_id and is_done and frames.first <= frame <= frames.last))
    }

    _ = access.profile(db, editor, person_id)
    db.appearances.insert(tx.new_id(), Appearance { take_id, person_id, frames })
  }
}

export mutation update(
  editor: Staff,
  edit db: State,
  edit tx: Tx,
  id: Text,
  change: Edit<Span>,
) -> Span {
  claim if succeeds {
    db.appearances.differs_only_at((old db).appearances, id)
      and (old db).appearances.row(id) is some(was)
      and db.appearances.row(id) == Appearance { ..was, frames: change.over(was.frames) }
  }

  claim if succeeds { saves_its_removals(old db, db, tx.now, tx.user_id, none) }

  saved = access.appearance(db, editor, id)
  frames = change.over(saved.frames)
  access.filmed(db, editor, saved.take_id).check_has(frames)
  db.appearances.put(id, Appearance { ..saved, frames })
  removals.record(edit db, editor, tx, [saved])
  frames
}

export mutation delete(editor: Staff, edit db: State, edit tx: Tx, seen: Seen<LoggedAppearance>) {
  claim if succeeds {
    db.appearances.differs_only_at((old db).appearances, seen.value.id)
      and not db.appearances.has(seen.value.id)
  }

  claim if succeeds { saves_its_removals(old db, db, tx.now, tx.user_id, none) }

  id = seen.value.id
  saved = access.appearance(db, editor, id)
  seen.check_unchanged(LoggedAppearance(id, saved))
  db.appearances.remove(id)
  removals.record(edit db, editor, tx, [saved])
}
