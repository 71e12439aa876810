// Everyone who can be logged in a take. That's each person with an account, and also those who were
// caught on film and haven't been traced, whose frames can't be cleared.
import calls { Seen }
import unicode
import server/backend { Staff, Tx }
import server/private_rows { Private }
import ../share/permission { PastAnswer, Permission, Use }
import ./access
import ./footage { Appearance }
import ./listed_names { listed_names, plain_name }
import ./meaning { is_logged_at, saves_its_removals, standing }
import ./removals
import ./screen_time { is_screen_time, ScreenTime, TakePart }
import ./state { Profile, State, UserName }

pub data CastMember {
  key id: Text,
  // This tells them apart from everyone else. It may have their address, so it's only for editors.
  name: Text,
  // This is for whatever goes to outsiders.
  plain_name: Text,
  // Someone with none has no account.
  email: Text?,
  permission: Permission,
}

pub data CastRecord { member: CastMember, time: ScreenTime, history: List<PastAnswer> }

// Someone with no account, and the footage that an editor recognizes them by.
pub data Untraced { key id: Text, takes: List<TakePart> }

// Gives everyone, by name.
export query list(editor: Staff, db: State) -> List<CastMember> {
  claim succeeds and is_the_cast(db, result)

  profiles = access.profiles(db, editor)
  names = listed_names(profiles)
  var everyone = List<CastMember>()
  for id, profile in profiles {
    invariant every done: Text {
      (profiles.has(done) and not _rest.has(done)) == any member in everyone { member.id == done }
    }

    invariant every member in everyone {
      every use: Use {
        member.permission.answer(use) == standing(db, member.id, use)
      }
    }

    everyone.push(CastMember {
      id,
      name: names.get(id) else panic("everyone is given a name"),
      plain_name: plain_name(profile),
      email: profile.email,
      permission: access.permission_of(db, editor, id),
    })
  }

  everyone.sorted_by(member => unicode.name_key(member.name))
}

export query record(editor: Staff, db: State, id: Text) -> CastRecord {
  claim if succeeds { is_screen_time(db, id, result.time) }
  claim if succeeds {
    every use: Use {
      result.member.permission.answer(use) == standing(db, id, use)
    }
  }

  member = list(editor, db).first_where(it => it.id == id)
    else fail calls.not_found("That person is no longer in the cast.")
  CastRecord {
    member,
    time: ScreenTime(access.footage_of(db, editor, id)),
    history: access.history_of(db, editor, id).map(decision => decision.shown()),
  }
}

// Adds someone who has no account, and returns their id.
export mutation add_untraced(editor: Staff, edit db: State, edit tx: Tx, name: UserName) -> Text {
  key = unicode.name_key(name)
  if access.profiles(db, editor).any((_, other) => unicode.name_key(other.name) == key) {
    fail calls.invalid("Someone in the cast already goes by that name.", field: "name")
  }

  id = tx.new_id()
  db.profiles.insert(id, Private(id, Profile { name, email: none }))
  id
}

// Gives an untraced person's appearances to the performer that they turned out to be.
export mutation identify(
  editor: Staff,
  edit db: State,
  edit tx: Tx,
  seen: Seen<Untraced>,
  performer_id: Text,
) {
  // Every appearance of theirs moves, with its frames, and nobody else's changes.
  claim if succeeds {
    every key: Text {
      if (old db).appearances.row(key) is some(was) and was.person_id == seen.value.id {
        db.appearances.row(key) == Appearance { ..was, person_id: performer_id }
      } else {
        db.appearances.row(key) == (old db).appearances.row(key)
      }
    }
  }

  claim if succeeds {
    saves_its_removals(old db, db, tx.now, tx.user_id, performer_id)
  }

  id = seen.value.id
  access.check_is_untraced(db, editor, id)
  seen.check_unchanged(Untraced { id, takes: ScreenTime(access.footage_of(db, editor, id)).takes })
  if performer_id == id or access.profile(db, editor, performer_id).email is none {
    fail calls.invalid("Choose someone who has an account.", field: "performer_id")
  }

  logged = access.appearances_of(db, editor, id)
  (theirs, moved) = (logged.map(row => row.0), logged.map(row => row.1))
  for done, key in theirs {
    invariant every other: Text {
      if (old db).appearances.row(other) is some(was) and theirs[..done].has(other) {
        db.appearances.row(other) == Appearance { ..was, person_id: performer_id }
      } else {
        db.appearances.row(other) == (old db).appearances.row(other)
      }
    }

    _ = db.appearances.update(key, appearance => { appearance.person_id = performer_id })
  }

  prove every take_id: Text, person_id: Text, frame: Int {
    removals.is_lost(db, moved, take_id, person_id, frame)
      == (is_logged_at(old db, take_id, person_id, frame)
        and not is_logged_at(db, take_id, person_id, frame))
  }

  removals.record(edit db, editor, tx, moved, identified_as: performer_id)
  forget(edit db, id)
}

export mutation remove_untraced(editor: Staff, edit db: State, id: Text) {
  access.check_is_untraced(db, editor, id)
  forget(edit db, id)
}

fn forget(edit db: State, id: Str) {
  if db.is_logged(id) {
    fail calls.invalid("They're logged in a take, so they have to stay in the cast.")
  }

  db.profiles.remove(id)
}

// Whether this lists everyone, with the answers that are in force.
pub spec fn is_the_cast(db: State, everyone: [CastMember]) -> Bool {
  (every id: Text {
    db.profiles.has(id) == any member in everyone { member.id == id }
  })
    and every member in everyone {
      every use: Use {
        member.permission.answer(use) == standing(db, member.id, use)
      }
    }
}
