// What the saved rows mean, in the words that claims use. None of this is built, and it calls none
// of the code that it's there to check.
import unicode
import server/private_rows { Private }
import ../share/frames { are_joined, covers, Span }
import ../share/permission { Answer, Use }
import ../share/timecode { Timecode }
import ./decisions { Decision }
import ./direction { without_direction }
import ./edit_records { Named, Removal }
import ./footage { Appearance, Piece }
import ./state { State }

pub spec fn saved_name(db: State, person_id: Text) -> Text? {
  stored = try db.profiles.row(person_id)
  stored.read(private_rows.read_as(stored.owner))?.name
}

// How many frames a timecode is after 00:00:00:00, at the video's rate.
pub spec fn frames_to(db: State, at: Timecode) -> Int {
  (at.hours * 3600 + at.minutes * 60 + at.seconds) * db.video.frame_rate + at.frames
}

// ## Permission

// Where a person stands on a use, going by the latest of their decisions.
pub spec fn standing(db: State, person_id: Text, use: Use) -> Answer {
  if last_said(db, person_id, use, :allowed) { return :allowed }
  if last_said(db, person_id, use, :refused) { :refused } else { :unanswered }
}

spec fn last_said(db: State, person_id: Text, use: Use, answer: Answer) -> Bool {
  any number: Int {
    is_latest(db, person_id, number)
      and db.decisions.row((person_id, number)) is some(stored)
      and stored.read(private_rows.read_as(stored.owner)) is some(decision)
      and decision.permission.answer(use) == answer
  }
}

pub spec fn is_latest(db: State, person_id: Text, number: Int) -> Bool {
  db.decisions.row((person_id, number)) is not none and every later: Int {
    later <= number or db.decisions.row((person_id, later)) is none
  }
}

// Whether these are all of the person's decisions and nobody else's, newest first.
pub spec fn are_decisions_of(
  db: State,
  person_id: Text,
  rows: [((Text, Int), Private<Decision>)],
) -> Bool {
  (every row in rows {
    identical(db.decisions.row(row.0), some(row.1)) and row.0.0 == person_id
  })
    and (every number: Int {
      db.decisions.row((person_id, number)) is none or any row in rows { row.0.1 == number }
    })
    and every i in 0..rows.size {
      every j in 0..i { rows[j].0.1 > rows[i].0.1 }
    }
}

// ## Takes

// Whether a take is shown under this name, whatever its capitals.
pub spec fn is_called(db: State, name: Str, take_id: Text) -> Bool {
  db.takes.row(take_id) is some(filmed)
    and unicode.name_key(filmed.shown_name()) == unicode.name_key(without_direction(name))
}

// ## The cut

// Every saved piece with its id, in the order that they play.
pub spec fn playing_order(db: State) -> List<(Text, Piece)> {
  opaque

  claim if fits_in_a_list(db) { is_playing_order(db, result) }

  if not fits_in_a_list(db) { return [] }
  db.pieces.entries().sorted_by(row => (row.1.position, row.0))
}

// A list has room for 2^48 pieces.
pub spec fn fits_in_a_list(db: State) -> Bool { db.pieces.contents().size() <= Size.max_items() }

pub spec fn is_playing_order(db: State, cut: [(Text, Piece)]) -> Bool {
  (every row in cut { db.pieces.row(row.0) == some(row.1) })
    and (every id: Text {
      db.pieces.row(id) is none or any row in cut { row.0 == id }
    })
    and every i in 0..cut.size {
      every j in 0..i { plays_before(cut[j], cut[i]) }
    }
}

spec fn plays_before(a: (Text, Piece), b: (Text, Piece)) -> Bool {
  a.1.position < b.1.position or (a.1.position == b.1.position and a.0 < b.0)
}

// Any list that has just the saved pieces, in order, is the playing order.
pub proof fn only_one_order(db: State, cut: [(Text, Piece)]) {
  require cut.size <= Size.max_items() and is_playing_order(db, cut)

  claim cut == playing_order(db)

  pigeonhole(db.pieces.entries(), row => row.0, cut.map(row => row.0))
  same_members_sorted(cut, playing_order(db), plays_before)
}

// How many frames the cut has before this piece.
pub spec fn frames_before(db: State, index: Int) -> Int {
  playing_order(db)[..index].sum(row => row.1.frames.last - row.1.frames.first + 1)
}

// Whether some piece of the cut has this frame of a take.
pub spec fn is_kept(db: State, take_id: Text, frame: Int) -> Bool {
  any id: Text {
    db.pieces.row(id) is some(row) and keeps(row, take_id, frame)
  }
}

// Whether this piece has it, on either side of a dissolve.
pub spec fn keeps(piece: Piece, take_id: Str, frame: Int) -> Bool {
  (piece.take_id == take_id and piece.frames.first <= frame <= piece.frames.last)
    or (piece.outgoing is some(shot)
      and shot.take_id == take_id
      and shot.frames.first <= frame <= shot.frames.last)
}

// Whether this frame of a cut shows that frame of a take.
pub spec fn plays(cut: [Piece], frame: Int, take_id: Text, take_frame: Int) -> Bool {
  any i in 0..cut.size {
    piece_plays(cut[i], frame - 1 - length_of(cut[..i]), take_id, take_frame)
  }
}

// The same for the frame that's `offset` frames after a piece's first.
pub spec fn piece_plays(piece: Piece, offset: Int, take_id: Text, take_frame: Int) -> Bool {
  (piece.take_id == take_id and is_frame_at(piece.frames, offset, take_frame))
    or (piece.outgoing is some(shot)
      and shot.take_id == take_id
      and is_frame_at(shot.frames, offset, take_frame))
}

pub spec fn is_frame_at(frames: Span, offset: Int, frame: Int) -> Bool {
  offset >= 0 and frame == frames.first + offset and frame <= frames.last
}

pub spec fn length_of(cut: [Piece]) -> Int {
  cut.sum(piece => piece.frames.last - piece.frames.first + 1)
}

pub spec fn saved_cut(db: State) -> [Piece] { playing_order(db).map(row => row.1) }

// ## Undoing an import

// Whether what `now` would bring back is exactly the cut that `was` had.
pub spec fn remembers_the_cut(was: State, now: State) -> Bool {
  every id: Text { now.replaced_pieces.row(id) == was.pieces.row(id) }
}

// ## Appearances

// Whether these are all of the person's appearances and nobody else's, in the order of their ids.
pub spec fn are_appearances_of(db: State, person_id: Text, rows: [(Text, Appearance)]) -> Bool {
  (every row in rows {
    db.appearances.row(row.0) == row.1 and row.1.person_id == person_id
  })
    and (every id: Text {
      if db.appearances.row(id)?.person_id == person_id {
        any row in rows { row.0 == id }
      }
    })
    and every i in 0..rows.size {
      every j in 0..i { rows[j].0 < rows[i].0 }
    }
}

// Losing an appearance would make its frames look cleared.
pub spec fn keeps_the_log(before: State, after: State) -> Bool {
  identical(after.appearances, before.appearances)
}

// Whether an editor has logged the person in this frame of a take.
pub spec fn is_logged_at(db: State, take_id: Text, person_id: Text, frame: Int) -> Bool {
  any id: Text {
    db.appearances.row(id) is some(row)
      and row.take_id == take_id
      and row.person_id == person_id
      and row.frames.first <= frame <= row.frames.last
  }
}

// Whether anyone is logged anywhere in a take.
pub spec fn has_anyone(db: State, take_id: Text) -> Bool {
  any id: Text { db.appearances.row(id)?.take_id == take_id }
}

// Whether this frame of the cut comes from a frame of a take in which the person is logged.
pub spec fn appears(db: State, person_id: Text, frame: Int) -> Bool {
  any i in 0..playing_order(db).size {
    piece_shows(db, playing_order(db)[i].1, person_id, frame - 1 - frames_before(db, i))
  }
}

// The same for the frame that's `offset` frames after a piece's first, on either side of a
// dissolve.
pub spec fn piece_shows(db: State, piece: Piece, person_id: Text, offset: Int) -> Bool {
  (piece.take_id is some(take_id) and shot_shows(db, take_id, piece.frames, person_id, offset))
    or (piece.outgoing is some(shot)
      and shot_shows(db, shot.take_id, shot.frames, person_id, offset))
}

spec fn shot_shows(db: State, take_id: Text, frames: Span, person_id: Text, offset: Int) -> Bool {
  take_frame = frames.first + offset
  offset >= 0 and take_frame <= frames.last and is_logged_at(db, take_id, person_id, take_frame)
}

// The timelines go by `appears` and an import by `plays`, and the two agree.
pub proof fn what_plays_appears(
  db: State,
  frame: Int,
  take_id: Text,
  take_frame: Int,
  person_id: Text,
) {
  claim if plays(saved_cut(db), frame, take_id, take_frame)
      and is_logged_at(db, take_id, person_id, take_frame) {
    appears(db, person_id, frame)
  }

  prove every i in 0..=playing_order(db).size {
    length_of(saved_cut(db)[..i]) == frames_before(db, i)
  }
}

// ## Removals

// One of the person's removals, as it's read for them.
pub spec fn saved_removal(db: State, person_id: Text, number: Int) -> Removal? {
  stored = try db.removals.row((person_id, number))
  stored.read(private_rows.read_as(person_id))
}

pub spec fn is_new_removal(before: State, after: State, person_id: Text, number: Int) -> Bool {
  before.removals.row((person_id, number)) is none
    and after.removals.row((person_id, number)) is not none
}

// Whether a change saved a removal of the person's that has this frame of a take.
pub spec fn is_newly_removed(
  before: State,
  after: State,
  take_id: Text,
  person_id: Text,
  frame: Int,
) -> Bool {
  any number: Int {
    is_new_removal(before, after, person_id, number)
      and saved_removal(after, person_id, number) is some(removal)
      and removal.take_id == take_id
      and covers(removal.frames, frame)
  }
}

// All that an edit to the log has to do about removals.
pub spec fn saves_its_removals(
  before: State,
  after: State,
  at: Moment,
  editor_id: Text,
  identified_as: Text?,
) -> Bool {
  traces_every_loss(before, after)
    and are_true_removals(before, after, at, editor_id, identified_as)
    and are_separate_removals(before, after)
}

// Whether a change's new removals have all the frames that it took out of anyone's log, and no
// others.
pub spec fn traces_every_loss(before: State, after: State) -> Bool {
  every take_id: Text, person_id: Text, frame: Int {
    is_newly_removed(before, after, take_id, person_id, frame)
      == (is_logged_at(before, take_id, person_id, frame)
        and not is_logged_at(after, take_id, person_id, frame))
  }
}

// Whether each removal that a change saved says truly who made it and when, and whom and what it's
// about.
pub spec fn are_true_removals(
  before: State,
  after: State,
  at: Moment,
  editor_id: Text,
  identified_as: Text?,
) -> Bool {
  every person_id: Text, number: Int {
    if is_new_removal(before, after, person_id, number) {
      saved_removal(after, person_id, number) is some(removal)
        and removal.at == at
        and names(before, removal.person, person_id)
        and names(before, removal.editor, editor_id)
        and names(before, removal.identified_as, identified_as)
        and before.takes.row(removal.take_id)?.shown_name() == removal.take_name
        and are_joined(removal.frames)
        and not removal.frames.is_empty()
    }
  }
}

spec fn names(db: State, named: Named?, id: Text?) -> Bool {
  named?.id == id and if named is some(person) { saved_name(db, person.id) == person.name }
}

// Whether a change saved at most one removal for each person and take.
pub spec fn are_separate_removals(before: State, after: State) -> Bool {
  every id: Text, a: Int, b: Int {
    if a != b and is_new_removal(before, after, id, a) and is_new_removal(before, after, id, b) {
      saved_removal(after, id, a)?.take_id != saved_removal(after, id, b)?.take_id
    }
  }
}

// Whether these are all of the person's removals and nobody else's, newest first.
pub spec fn are_removals_of(
  db: State,
  person_id: Text,
  rows: [((Text, Int), Private<Removal>)],
) -> Bool {
  (every row in rows {
    identical(db.removals.row(row.0), some(row.1)) and row.0.0 == person_id
  })
    and (every number: Int {
      db.removals.row((person_id, number)) is none or any row in rows { row.0.1 == number }
    })
    and every i in 0..rows.size {
      every j in 0..i { rows[j].0.1 > rows[i].0.1 }
    }
}

// Whether the person is in no take, and has no removal to look at.
pub spec fn has_no_log(db: State, person_id: Text) -> Bool {
  (every id: Text { db.appearances.row(id)?.person_id != person_id })
    and every number: Int { db.removals.row((person_id, number)) is none }
}
