// Who may see what. Queries and mutations get their rows from these functions. Those that take a
// `Staff` are for editors, since the server only gives one to a caller of that rank or above.
import calls
import server/backend { Staff, User }
import server/private_rows { Private }
import ../share/clearance { Clip, clip_shows, is_sighted, shows, Sighting, total_length }
import ../share/frames { Span }
import ../share/permission { Permission, Use }
import ./decisions { Decision }
import ./footage { Appearance, Piece, Take }
import ./meaning {
  appears, fits_in_a_list, frames_before, is_logged_at, piece_shows, only_one_order, playing_order,
  standing,
}
import ./state { Profile, State }

// ## What a performer sees

// Returns none if the row is someone else's.
pub fn own<T>(user: User, stored: Private<T>) -> read T? {
  from stored

  claim (result is not none) == (stored.owner == user.id)

  stored.read(private_rows.read_as(user.id))
}

pub fn own_profile(db: State, user: User) -> Profile {
  stored = db.profiles.get(user.id) else panic("every account is given a profile")
  own(user, stored) else panic("a profile is saved under its owner's id")
}

pub fn own_permission(db: State, user: User) -> Permission {
  claim every use: Use { result.answer(use) == standing(db, user.id, use) }

  (_, stored) = db.latest_decision(user.id) else return Permission {}
  own(user, stored)?.permission else panic("a decision is saved under its owner's id")
}

// Their decisions, newest first.
pub fn own_history(db: State, user: User) -> List<Decision> {
  db.decisions.all().under(user.id).reversed().values().filter_map(stored => copy own(user, stored))
}

// The cut as if only one person were logged, and the takes that they're in.
pub data PersonalFootage { clips: List<Clip>, takes: List<PersonalTake> }

pub data PersonalTake { name: Text, logged: List<Span>, pieces: List<Span> }

pub fn own_footage(db: State, user: User) -> PersonalFootage { personal_footage(db, user.id) }

// ## What an editor sees

pub fn as_editor<T>(_editor: Staff, stored: Private<T>) -> read T {
  from stored

  stored.read(private_rows.read_as(stored.owner)) else never
}

pub fn profiles(db: State, editor: Staff) -> Map<Text, Profile> {
  Map.of(db.profiles.all().to_list(), ((id, stored)) => (id, copy as_editor(editor, stored)))
}

pub fn profile(db: State, editor: Staff, id: Str) -> Profile {
  stored = db.profiles.get(id) else fail calls.not_found("That person is no longer in the cast.")
  as_editor(editor, stored)
}

// Someone with an account speaks for themselves, so an editor can't merge or remove them.
pub fn check_is_untraced(db: State, editor: Staff, id: Str) {
  if profile(db, editor, id).email is not none {
    fail calls.forbidden("That person has an account of their own.")
  }
}

pub fn permission_of(db: State, editor: Staff, person_id: Text) -> Permission {
  claim every use: Use { result.answer(use) == standing(db, person_id, use) }

  (_, stored) = db.latest_decision(person_id) else return Permission {}
  as_editor(editor, stored).permission
}

// Their decisions, newest first.
pub fn history_of(db: State, editor: Staff, person_id: Str) -> List<Decision> {
  db.decisions.all()
    .under(person_id)
    .reversed()
    .values()
    .map(stored => copy as_editor(editor, stored))
}

pub fn footage_of(db: State, _editor: Staff, person_id: Str) -> PersonalFootage {
  personal_footage(db, person_id)
}

// In the order that they were logged.
pub fn take_ids(db: State, _editor: Staff) -> List<Text> { db.takes.all().keys() }

pub fn filmed(db: State, _editor: Staff, take_id: Str) -> Take {
  db.takes.get(take_id) else fail calls.not_found("That take has been deleted.")
}

pub fn appearances_in(db: State, _editor: Staff, take_id: Str) -> Map<Text, Appearance> {
  db.appearances.all_with_key(it => it.take_id, take_id).to_map()
}

pub fn appearance(db: State, _editor: Staff, id: Str) -> Appearance {
  db.appearances.get(id) else fail calls.not_found("That appearance has been deleted.")
}

// In the order that they play.
pub fn pieces(db: State, _editor: Staff) -> List<(Text, Piece)> { whole_cut(db) }

pub fn piece(db: State, _editor: Staff, id: Str) -> Piece {
  db.pieces.get(id) else fail calls.not_found("That piece is no longer in the cut.")
}

// The cut, with everyone who is logged in each piece's take.
pub fn clips(db: State, _editor: Staff) -> List<Clip> {
  claim every id: Text, frame: Int { shows(result, id, frame) == appears(db, id, frame) }

  cut = whole_cut(db)
    .map(((_, saved)) => Clip { frames: saved.frames, logged: sightings_in(db, saved.take_id) })
  prove every i in 0..=cut.size { total_length(cut[..i]) == frames_before(db, i) }
  prove every i in 0..cut.size {
    every id: Text, frame: Int {
      clip_shows(cut[i], id, frame - 1 - total_length(cut[..i]))
        == piece_shows(db, playing_order(db)[i].1, id, frame - 1 - frames_before(db, i))
    }
  }

  cut
}

fn sightings_in(db: State, take_id: Text) -> List<Sighting> {
  claim every id: Text, frame: Int {
    is_sighted(result, id, frame) == is_logged_at(db, take_id, id, frame)
  }

  logged = db.appearances.all_with_key(it => it.take_id, take_id).values()
  logged.map(row => Sighting { person_id: row.person_id, frames: row.frames })
}

// ## For both

fn whole_cut(db: State) -> List<(Text, Piece)> {
  claim fits_in_a_list(db) and result == playing_order(db)

  cut = db.pieces.all().to_list().sorted_by(row => (row.1.position, row.0))
  proof only_one_order(db, cut)
  cut
}

fn personal_footage(db: State, person_id: Str) -> PersonalFootage {
  var by_take = Map<Text, List<Span>>()
  for row in db.appearances.all_with_key(it => it.person_id, person_id).values() {
    by_take.get_or_insert(row.take_id, []).push(row.frames)
  }

  takes = by_take.map((take_id, logged) => PersonalTake {
    name: db.takes.get(take_id)?.name else panic("an appearance's take exists"),
    logged,
    pieces: db.pieces.all_with_key(it => it.take_id, take_id).values().map(row => row.frames),
  })

  PersonalFootage { clips: clips_with(db, row => row.person_id == person_id), takes }
}

fn clips_with(db: State, is_shown: fn(Appearance) -> Bool) -> List<Clip> {
  whole_cut(db).map(((_, saved)) => {
    logged = db.appearances.all_with_key(it => it.take_id, saved.take_id).values()
    Clip {
      frames: saved.frames,
      logged: logged.filter(is_shown)
        .map(row => Sighting { person_id: row.person_id, frames: row.frames }),
    }
  })
}
