// Who may see what. Queries and mutations get their rows from these functions. Those that take a
// `Staff` are for editors, since the server only gives one to a caller of that rank or above.
//
// Any code may read the video's settings, count rows, ask whether one exists, or check a change
// with one of State's methods, such as `frames_in_use`.
import calls
import unicode
import server/backend { Staff, User }
import server/private_rows { Private }
import ../share/clearance { Clip, clip_shows, is_sighted, shows, Sighting }
import ../share/permission { Permission, Use }
import ./decisions { Decision }
import ./direction { without_direction }
import ./edit_records { Import, Removal }
import ./footage { Appearance, Piece, Take }
import ./meaning {
  appears, fits_in_a_list, has_anyone, is_called, is_logged_at, piece_shows, playing_order,
  standing,
}
import ./state { Profile, State }

// ## What a performer sees

// Returns none if the row is someone else's.
pub fn own<T>(user: User, stored: Private<T>) -> read T? {
  from stored

  claim (result is not none) == (stored.owner == user.id)

  stored.read(private_rows.read_as(user.id))
}

pub fn own_profile(db: State, user: User) -> Profile {
  stored = db.profiles.get(user.id) else panic("every account is given a profile")
  own(user, stored) else panic("a profile is saved under its owner's id")
}

pub fn own_permission(db: State, user: User) -> Permission {
  claim every use: Use { result.answer(use) == standing(db, user.id, use) }

  (_, stored) = db.latest_decision(user.id) else return Permission {}
  own(user, stored)?.permission else panic("a decision is saved under its owner's id")
}

// Their decisions, newest first.
pub fn own_history(db: State, user: User) -> List<Decision> {
  db.decisions_of(user.id).filter_map(((_, stored)) => copy own(user, stored))
}

// Newest first. These name the editor, whom the performer mustn't be told.
pub fn own_removals(db: State, user: User) -> List<Removal> {
  db.removals_of(user.id).map(((_, stored)) => {
    copy own(user, stored) else panic("a removal is saved under its owner's id")
  })
}

// The cut's pieces, one person's appearances, and the takes that those are in. The pieces and the
// takes come with their ids.
pub data PersonalFootage {
  person_id: Text,
  cut: List<(Text, Piece)>,
  logged: List<Appearance>,
  takes: List<(Text, Take)>,
}

pub fn own_footage(db: State, user: User) -> PersonalFootage { personal_footage(db, user.id) }

// ## What an editor sees

pub fn as_editor<T>(_editor: Staff, stored: Private<T>) -> read T {
  from stored

  stored.read(private_rows.read_as(stored.owner)) else never
}

pub fn profiles(db: State, editor: Staff) -> Map<Text, Profile> {
  Map.of(db.profiles.all().to_list(), ((id, stored)) => (id, copy as_editor(editor, stored)))
}

pub fn profile(db: State, editor: Staff, id: Str) -> Profile {
  stored = db.profiles.get(id) else fail calls.not_found("That person is no longer in the cast.")
  as_editor(editor, stored)
}

// Someone with an account speaks for themselves, so an editor can't merge or remove them.
pub fn check_is_untraced(db: State, editor: Staff, id: Str) {
  if profile(db, editor, id).email is not none {
    fail calls.forbidden("That person has an account of their own.")
  }
}

pub fn permission_of(db: State, editor: Staff, person_id: Text) -> Permission {
  claim every use: Use { result.answer(use) == standing(db, person_id, use) }

  (_, stored) = db.latest_decision(person_id) else return Permission {}
  as_editor(editor, stored).permission
}

// Their decisions, newest first.
pub fn history_of(db: State, editor: Staff, person_id: Text) -> List<Decision> {
  db.decisions_of(person_id).map(((_, stored)) => copy as_editor(editor, stored))
}

pub fn footage_of(db: State, _editor: Staff, person_id: Text) -> PersonalFootage {
  personal_footage(db, person_id)
}

// In the order that they were logged.
pub fn take_ids(db: State, _editor: Staff) -> List<Text> { db.takes.all().keys() }

pub fn filmed(db: State, _editor: Staff, take_id: Str) -> Take {
  db.takes.get(take_id) else fail calls.not_found("That take has been deleted.")
}

// This is only for editors too. It takes no `Staff`, since conform.stet is tested without a server,
// and a test can't make one.
pub fn takes_called(db: State, name: Str) -> List<(Text, Take)> {
  claim every row in result { db.takes.row(row.0) == row.1 }
  claim every id: Text {
    is_called(db, name, id) == any row in result { row.0 == id }
  }

  db.takes.all_with_key(it => it.shown_name, unicode.name_key(without_direction(name))).to_list()
}

pub fn appearances_in(db: State, _editor: Staff, take_id: Str) -> List<(Text, Appearance)> {
  db.appearances.all_with_key(it => it.take_id, take_id).to_list()
}

pub fn appearances_of(db: State, _editor: Staff, person_id: Text) -> List<(Text, Appearance)> {
  db.appearances_of(person_id)
}

pub fn is_unlogged(db: State, _editor: Staff, take_id: Text) -> Bool {
  claim result == not has_anyone(db, take_id)

  db.appearances.count_by(it => it.take_id, take_id) == 0
}

pub fn appearance(db: State, _editor: Staff, id: Str) -> Appearance {
  db.appearances.get(id) else fail calls.not_found("That appearance has been deleted.")
}

// In the order that they play.
pub fn pieces(db: State, _editor: Staff) -> List<(Text, Piece)> { whole_cut(db) }

pub fn piece(db: State, _editor: Staff, id: Str) -> Piece {
  db.pieces.get(id) else fail calls.not_found("That piece is no longer in the cut.")
}

pub fn last_import(db: State, _editor: Staff) -> Import? { db.last_import }

// The cut as it was just before the last import, by id.
pub fn replaced_pieces(db: State, _editor: Staff) -> List<(Text, Piece)> {
  db.replaced_pieces.all().to_list()
}

// The cut, with everyone who is logged in each piece's takes.
pub fn clips(db: State, editor: Staff) -> List<Clip> {
  claim every id: Text, frame: Int { shows(result, id, frame) == appears(db, id, frame) }

  whole_cut(db).map(row => clip(db, editor, row.1))
}

// The same for one piece, which may not be saved.
pub fn clip(db: State, editor: Staff, piece: Piece) -> Clip {
  claim result.length == piece.frames.last - piece.frames.first + 1
  claim every id: Text, offset: Int {
    clip_shows(result, id, offset) == piece_shows(db, piece, id, offset)
  }

  piece.clip(take_id => sightings_in(db, editor, take_id))
}

pub fn sightings_in(db: State, _editor: Staff, take_id: Text) -> List<Sighting> {
  claim every id: Text, frame: Int {
    is_sighted(result, id, frame) == is_logged_at(db, take_id, id, frame)
  }

  logged = db.appearances.all_with_key(it => it.take_id, take_id).values()
  logged.map(row => Sighting { person_id: row.person_id, frames: row.frames })
}

// Everyone's, newest first, with their numbers.
pub fn removals(db: State, editor: Staff) -> List<(Int, Removal)> {
  all = db.removals.all().to_list().map(((key, stored)) => (key.1, copy as_editor(editor, stored)))
  all.sorted_by(row => -row.0)
}

// ## For both

fn whole_cut(db: State) -> List<(Text, Piece)> {
  claim fits_in_a_list(db) and result == playing_order(db)

  db.pieces.all().to_list().sorted_by(row => (row.1.position, row.0))
}

fn personal_footage(db: State, person_id: Text) -> PersonalFootage {
  claim result.person_id == person_id and result.is_from(db)

  logged = db.appearances_of(person_id).map(row => row.1)
  PersonalFootage { person_id, cut: whole_cut(db), logged, takes: takes_among(db, logged) }
}

fn takes_among(db: State, logged: [Appearance]) -> List<(Text, Take)> {
  claim are_takes_of(db, logged, result)

  var takes = List<(Text, Take)>()
  for row in logged {
    if takes.any(entry => entry.0 == row.take_id) { continue }
    takes.push((row.take_id, db.takes.get(row.take_id) else panic("an appearance's take exists")))
  }

  takes
}

// ## What the claims mean

// Whether this has the whole cut, just the person's appearances, and just their takes.
pub spec fn PersonalFootage.is_from(self, db: State) -> Bool {
  fits_in_a_list(db)
    and @cut == playing_order(db)
    and (every row in @logged {
      row.person_id == @person_id and any id: Text { db.appearances.row(id) == row }
    })
    and (every id: Text {
      if db.appearances.row(id) is some(row) and row.person_id == @person_id { @logged.has(row) }
    })
    and are_takes_of(db, @logged, @takes)
}

spec fn are_takes_of(db: State, logged: [Appearance], takes: [(Text, Take)]) -> Bool {
  takes.all_distinct(entry => entry.0)
    and (every row in logged {
      any entry in takes { entry.0 == row.take_id }
    })
    and every entry in takes {
      db.takes.row(entry.0) == entry.1 and any row in logged { row.take_id == entry.0 }
    }
}
