// The trace that's left when someone is no longer logged in frames of a take. Those frames no
// longer need their permission, so an edit to the log could otherwise get round a no unseen.
import server/backend { Staff, Tx, User }
import server/private_rows { Private }
import ../share/clearance { frames_of }
import ../share/frames { are_joined, covers, Span, without }
import ./access
import ./edit_records { Named, Removal }
import ./footage { Appearance }
import ./listed_names { listed_names }
import ./meaning {
  are_separate_removals, are_true_removals, is_logged_at, is_new_removal, is_newly_removed,
  saved_name, saved_removal,
}
import ./state { Profile, State }

// A removal, without any of the people in it.
pub data LostFrames { at: Moment, take_name: Text, frames: List<Span> }

// Each name tells that person apart from everyone else.
pub data ListedRemoval {
  key number: Int,
  lost: LostFrames,
  person: Text,
  editor: Text,
  identified_as: Text?,
}

fn LostFrames.new(saved: Removal) -> LostFrames {
  LostFrames { at: saved.at, take_name: saved.take_name, frames: saved.frames }
}

// Gives the performer's own, newest first.
export query mine(user: User, db: State) -> List<LostFrames> {
  claim succeeds and every number: Int {
    if saved_removal(db, user.id, number) is some(saved) {
      any lost in result { lost.is_of(saved) }
    }
  }

  claim succeeds and every lost in result {
    any number: Int {
      saved_removal(db, user.id, number) is some(saved) and lost.is_of(saved)
    }
  }

  access.own_removals(db, user).map(saved => LostFrames(saved))
}

// Gives everyone's, newest first.
export query list(editor: Staff, db: State) -> List<ListedRemoval> {
  claim succeeds and every person_id: Text, number: Int {
    if saved_removal(db, person_id, number) is some(saved) {
      any listed in result { listed.number == number and listed.lost.is_of(saved) }
    }
  }

  claim succeeds and every i in 1..result.size { result[i - 1].number >= result[i].number }

  all = access.removals(db, editor)
  names = listed_names(with_those_gone(access.profiles(db, editor), all))
  all.map(((number, saved)) => ListedRemoval {
    number,
    lost: LostFrames(saved),
    person: name_in(names, saved.person),
    editor: name_in(names, saved.editor),
    identified_as: saved.identified_as.map(named => name_in(names, named)),
  })
}

// Someone who has left the cast mustn't be taken for a namesake who is still in it. This goes from
// the oldest removal, so that a later one doesn't renumber those who have gone.
fn with_those_gone(take cast: Map<Text, Profile>, all: [(Int, Removal)]) -> Map<Text, Profile> {
  for (_, saved) in reverse all {
    add_if_gone(edit cast, saved.person)
    add_if_gone(edit cast, saved.editor)
    if saved.identified_as is some(named) { add_if_gone(edit cast, named) }
  }

  cast
}

fn add_if_gone(edit cast: Map<Text, Profile>, named: Named) {
  _ = cast.get_or_insert(named.id, Profile { name: named.name, email: none })
}

fn name_in(names: Map<Text, Text>, named: Named) -> Text {
  names.get(named.id) else panic("everyone is given a name")
}

// Call this after changing or deleting appearances, and before their take or their person goes.
// `was` has them as they were.
pub fn record(
  edit db: State,
  editor: Staff,
  tx: Tx,
  was: [Appearance],
  identified_as: Text? = none,
) {
  claim identical(db, State { ..old db, removals: db.removals })
  claim every key: (Text, Int) {
    (old db).removals.row(key) is none
      or identical(db.removals.row(key), (old db).removals.row(key))
  }

  claim if succeeds {
    every take_id: Text, person_id: Text, frame: Int {
      is_newly_removed(old db, db, take_id, person_id, frame)
        == is_lost(old db, was, take_id, person_id, frame)
    }
  }

  claim if succeeds {
    are_true_removals(old db, db, tx.now, tx.user_id, identified_as)
  }

  claim if succeeds { are_separate_removals(old db, db) }

  // They're read newest first, so this leaves one change's removals in the order of the log.
  pairs = Set.of(was.map(row => (row.person_id, row.take_id))).into_list().reversed()
  prove every row in was { pairs.has((row.person_id, row.take_id)) }
  for done, (person_id, take_id) in pairs {
    invariant every filmed: Text, id: Text, frame: Int {
      is_newly_removed(old db, db, filmed, id, frame)
        == (pairs[..done].has((id, filmed)) and is_lost(old db, was, filmed, id, frame))
    }

    invariant every id: Text, number: Int {
      if is_new_removal(old db, db, id, number) {
        saved_removal(db, id, number) is some(saved) and pairs[..done].has((id, saved.take_id))
      }
    }

    invariant are_true_removals(old db, db, tx.now, tx.user_id, identified_as)
    invariant are_separate_removals(old db, db)

    frames = frames_lost(db, editor, was, person_id, take_id)
    prove every frame: Int {
      covers(frames, frame) == is_lost(old db, was, take_id, person_id, frame)
    }

    prove not pairs[..done].has((person_id, take_id))
    if frames.is_empty() { continue }
    spec lost = frames

    removal = Removal {
      at: tx.now,
      person: named(db, editor, person_id),
      take_id,
      take_name: access.filmed(db, editor, take_id).shown_name(),
      frames,
      editor: named(db, editor, tx.user_id),
      identified_as: if identified_as is some(id) { named(db, editor, id) } else { none },
    }

    number = db.removals.size()
    db.removals.insert((person_id, number), Private(person_id, removal))
    prove is_new_removal(old db, db, person_id, number)
      and saved_removal(db, person_id, number) is some(added)
      and added.take_id == take_id
      and added.frames == lost
  }
}

fn frames_lost(
  db: State,
  editor: Staff,
  was: [Appearance],
  person_id: Text,
  take_id: Text,
) -> List<Span> {
  claim every frame: Int {
    covers(result, frame) == is_lost(db, was, take_id, person_id, frame)
  }

  claim are_joined(result)

  theirs = was.filter(row => row.person_id == person_id and row.take_id == take_id)
  still_logged = frames_of(access.sightings_in(db, editor, take_id), person_id)
  without(theirs.map(row => row.frames), still_logged)
}

fn named(db: State, editor: Staff, id: Text) -> Named {
  claim if succeeds { result.id == id and saved_name(db, id) == result.name }

  Named { id, name: access.profile(db, editor, id).name }
}

// ## What the claims mean

spec fn LostFrames.is_of(self, saved: Removal) -> Bool {
  @at == saved.at and @take_name == saved.take_name and @frames == saved.frames
}

// Whether one of the appearances in `was` had this frame, and the log no longer has the person
// there.
pub spec fn is_lost(
  db: State,
  was: [Appearance],
  take_id: Text,
  person_id: Text,
  frame: Int,
) -> Bool {
  not is_logged_at(db, take_id, person_id, frame) and any row in was {
    row.take_id == take_id
      and row.person_id == person_id
      and row.frames.first <= frame <= row.frames.last
  }
}
