// The trace that's left when someone is no longer logged in frames of a take. Those frames no
// longer need their permission, so an edit to the log could otherwise get round a no unseen.
import server/backend { Staff, Tx, User }
import server/private_rows { Private }
import ../share/clearance { frames_of }
import ../share/frames { Span, without }
import ./access
import ./footage { Appearance, Named, Removal }
import ./listed_names { listed_names }
import ./state { Profile, State }

// A removal, without any of the people in it.
pub data LostFrames { at: Moment, take_name: Text, frames: List<Span> }

// Each name tells that person apart from everyone else.
pub data ListedRemoval {
  key number: Int,
  lost: LostFrames,
  person: Text,
  editor: Text,
  identified_as: Text?,
}

fn LostFrames.new(saved: Removal) -> LostFrames {
  LostFrames { at: saved.at, take_name: saved.take_name, frames: saved.frames }
}

// Gives the performer's own, newest first.
export query mine(user: User, db: State) -> List<LostFrames> {
  access.own_removals(db, user).map(saved => LostFrames(saved))
}

// Gives everyone's, newest first.
export query list(editor: Staff, db: State) -> List<ListedRemoval> {
  all = access.removals(db, editor)
  names = listed_names(with_those_gone(access.profiles(db, editor), all))
  all.map(((number, saved)) => ListedRemoval {
    number,
    lost: LostFrames(saved),
    person: name_in(names, saved.person),
    editor: name_in(names, saved.editor),
    identified_as: saved.identified_as.map(named => name_in(names, named)),
  })
}

// Someone who has left the cast mustn't be taken for a namesake who is still in it.
fn with_those_gone(take cast: Map<Text, Profile>, all: [(Int, Removal)]) -> Map<Text, Profile> {
  for (_, saved) in reverse all {
    for named in [saved.person, saved.editor, saved.identified_as else saved.person] {
      _ = cast.get_or_insert(named.id, Profile { name: named.name, email: none })
    }
  }

  cast
}

fn name_in(names: Map<Text, Text>, named: Named) -> Text {
  names.get(named.id) else panic("everyone is given a name")
}

// Call this after changing or deleting appearances, and before their take or their person goes.
// `was` has them as they were.
pub fn record(
  edit db: State,
  editor: Staff,
  tx: Tx,
  was: [Appearance],
  identified_as: Text? = none,
) {
  // They're read newest first, so this leaves one change's removals in the order of the log.
  pairs = Set.of(was.map(row => (row.person_id, row.take_id))).into_list().reversed()
  for (person_id, take_id) in pairs {
    frames = frames_lost(db, editor, was, person_id, take_id)
    if frames.is_empty() { continue }

    removal = Removal {
      at: tx.now,
      person: named(db, editor, person_id),
      take_id,
      take_name: access.filmed(db, editor, take_id).shown_name(),
      frames,
      editor: named(db, editor, tx.user_id),
      identified_as: if identified_as is some(id) { named(db, editor, id) } else { none },
    }

    db.removals.insert((person_id, db.removals.size()), Private(person_id, removal))
  }
}

fn frames_lost(
  db: State,
  editor: Staff,
  was: [Appearance],
  person_id: Text,
  take_id: Text,
) -> List<Span> {
  theirs = was.filter(row => row.person_id == person_id and row.take_id == take_id)
  still_logged = frames_of(access.sightings_in(db, editor, take_id), person_id)
  without(theirs.map(row => row.frames), still_logged)
}

fn named(db: State, editor: Staff, id: Text) -> Named {
  Named { id, name: access.profile(db, editor, id).name }
}
