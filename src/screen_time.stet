// Where one person appears, in the cut and in the takes.
import server/backend { User }
import ../share/clearance { Clip, clip_shows, frames_of, is_sighted, on_screen, shows, Sighting }
import ../share/frames { are_joined, covers, in_both, Span }
import ./access { PersonalFootage }
import ./footage { Piece }
import ./meaning {
  appears, frames_before, is_kept, is_logged_at, keeps, piece_shows, playing_order,
}
import ./state { State }

// `logged` is their frames of a take, and `kept` is those of them that are in the cut.
pub data TakePart { name: Text, logged: List<Span>, kept: List<Span> }

// `in_cut` is in the cut's frame numbers. Someone who isn't in the cut isn't told its length.
pub data ScreenTime { whole_cut: Span?, in_cut: List<Span>, takes: List<TakePart> }

export query mine(user: User, db: State) -> ScreenTime {
  claim succeeds and is_screen_time(db, user.id, result)

  ScreenTime(access.own_footage(db, user))
}

pub fn ScreenTime.new(own: PersonalFootage) -> ScreenTime {
  claim every db: State {
    if own.is_from(db) { is_screen_time(db, own.person_id, result) }
  }

  in_cut = frames_in_cut(own)
  length = own.cut.sum(row => row.1.frames.length())
  whole_cut: Span? = if in_cut.is_empty() { none } else { Span { first: 1, last: length } }
  takes = own.takes.map(((id, filmed)) => TakePart(own, id, filmed.shown_name()))
  ScreenTime { whole_cut, in_cut, takes }
}

fn frames_in_cut(own: PersonalFootage) -> List<Span> {
  claim are_joined(result)
  claim every db: State {
    if own.is_from(db) {
      every frame: Int { covers(result, frame) == appears(db, own.person_id, frame) }
    }
  }

  clips = own.cut.map(((_, piece)) => own_clip(own, piece))
  prove every db: State {
    if own.is_from(db) {
      every frame: Int {
        shows(clips, own.person_id, frame) == appears(db, own.person_id, frame)
      }
    }
  }

  frames_of(on_screen(clips), own.person_id)
}

fn own_clip(own: PersonalFootage, piece: Piece) -> Clip {
  claim result.length == piece.frames.last - piece.frames.first + 1
  claim every db: State {
    if own.is_from(db) {
      every offset: Int {
        clip_shows(result, own.person_id, offset) == piece_shows(db, piece, own.person_id, offset)
      }
    }
  }

  piece.clip(take_id => sightings(own, take_id))
}

fn TakePart.new(own: PersonalFootage, take_id: Text, name: Text) -> TakePart {
  claim result.name == name
  claim every row in own.logged {
    if row.take_id == take_id and row.person_id == own.person_id {
      covers(result.logged, row.frames.first)
    }
  }

  claim every db: State {
    if own.is_from(db) { has_frames(db, own.person_id, take_id, result) }
  }

  logged = frames_of(sightings(own, take_id), own.person_id)
  TakePart { name, logged, kept: in_both(logged, frames_used(own, take_id)) }
}

fn frames_used(own: PersonalFootage, take_id: Text) -> List<Span> {
  claim every db: State {
    if own.is_from(db) {
      every frame: Int { covers(result, frame) == is_kept(db, take_id, frame) }
    }
  }

  var used = List<Span>()
  for done, (_, piece) in own.cut {
    invariant every frame: Int {
      covers(used, frame) == any row in own.cut[..done] { keeps(row.1, take_id, frame) }
    }

    used.append(piece.frames_from(take_id))
  }

  used
}

fn sightings(own: PersonalFootage, take_id: Text) -> List<Sighting> {
  claim every db: State {
    if own.is_from(db) {
      every frame: Int {
        is_sighted(result, own.person_id, frame) == is_logged_at(db, take_id, own.person_id, frame)
      }
    }
  }

  own.logged
    .filter(row => row.take_id == take_id)
    .map(row => Sighting { person_id: row.person_id, frames: row.frames })
}

// ## What the claims mean

// Whether this gives all of the person's frames, in the cut and in each take, and no others.
pub spec fn is_screen_time(db: State, person_id: Text, time: ScreenTime) -> Bool {
  are_joined(time.in_cut)
    and (every frame: Int { covers(time.in_cut, frame) == appears(db, person_id, frame) })
    and (time.whole_cut is none) == time.in_cut.is_empty()
    and (if time.whole_cut is some(whole) {
      whole.first == 1 and whole.last == frames_before(db, playing_order(db).size)
    })
    and (every part in time.takes {
      any take_id: Text { is_part(db, person_id, take_id, part) }
    })
    and every take_id: Text, frame: Int {
      if is_logged_at(db, take_id, person_id, frame) {
        any part in time.takes { is_part(db, person_id, take_id, part) }
      }
    }
}

spec fn is_part(db: State, person_id: Text, take_id: Text, part: TakePart) -> Bool {
  db.takes.row(take_id)?.shown_name() == part.name
    and not part.logged.is_empty()
    and has_frames(db, person_id, take_id, part)
}

spec fn has_frames(db: State, person_id: Text, take_id: Text, part: TakePart) -> Bool {
  are_joined(part.logged) and are_joined(part.kept) and every frame: Int {
    is_theirs = is_logged_at(db, take_id, person_id, frame)
    covers(part.logged, frame) == is_theirs
      and covers(part.kept, frame) == (is_theirs and is_kept(db, take_id, frame))
  }
}
