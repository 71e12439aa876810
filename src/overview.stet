// The clearance of the whole cut. It's worked out afresh from the saved rows each time, so there's
// nothing to go stale when a permission narrows or a piece moves.
import server/backend { Staff, Tx, User }
import ../share/clearance {
  are_tidy, is_marked, is_tracked, on_screen, Stretch, Track, tracks, uncleared,
}
import ../share/frames { covers }
import ../share/permission { Use }
import ../share/pieces { PlacedPiece, PlacedShot }
import ../share/timecode { FrameRate }
import ./access
import ./cast { CastMember, is_the_cast }
import ./cut { is_laid_out }
import ./meaning { appears, has_anyone, standing }
import ./release
import ./screen_time
import ./state { State }

pub data Timeline { key use: Use, stretches: List<Stretch> }

// It's all in one reply, so that a screen never mixes two versions of the cut.
pub data Overview {
  frame_rate: FrameRate,
  pieces: List<PlacedPiece>,
  everyone: List<CastMember>,
  on_screen: List<Track>,
  timelines: List<Timeline>,
  // The shots whose take has nobody logged. No timeline marks them, but they may be unfinished.
  unlogged: List<PlacedShot>,
}

export query get(editor: Staff, db: State) -> Overview {
  claim if succeeds { result.timelines.map(timeline => timeline.use) == Use.all }

  // A frame is marked exactly when it shows someone who hasn't allowed that use.
  claim if succeeds {
    every timeline in result.timelines {
      every frame: Int {
        is_marked(timeline.stretches, frame)
          == any id: Text { is_missing(db, timeline.use, id, frame) }
      }
    }
  }

  // Each stretch has the exact frames of each person who is missing in it.
  claim if succeeds {
    every timeline in result.timelines {
      every stretch in timeline.stretches { names_the_missing(db, timeline.use, stretch) }
    }
  }

  claim if succeeds {
    every timeline in result.timelines { are_apart(timeline.stretches) }
  }

  // The pieces and the people are drawn at the same frames that the timelines go by.
  claim if succeeds { is_laid_out(db, result.pieces) }
  claim if succeeds {
    every id: Text, frame: Int {
      is_tracked(result.on_screen, id, frame) == appears(db, id, frame)
    }
  }

  claim if succeeds { is_the_cast(db, result.everyone) }

  claim if succeeds {
    result.unlogged == result.pieces
      .flat_map(placed => placed.shots())
      .filter(it => not has_anyone(db, it.shot.take_id))
  }

  (clips, everyone) = (access.clips(db, editor), cast.list(editor, db))
  timelines =
    Use.all.map(use => Timeline { use, stretches: uncleared(clips, agreed(everyone, use)) })
  pieces = cut.pieces(editor, db)
  shots = pieces.flat_map(placed => placed.shots())
  Overview {
    unlogged: shots.filter(it => access.is_unlogged(db, editor, it.shot.take_id)),
    frame_rate: db.video.frame_rate,
    pieces,
    everyone,
    on_screen: tracks(on_screen(clips)),
    timelines,
  }
}

pub fn agreed(everyone: [CastMember], use: Use) -> List<Text> {
  // Only a yes to this very use counts, and every such yes does.
  claim every id: Text {
    result.has(id) == any member in everyone {
      member.id == id and member.permission.answer(use) is :allowed
    }
  }

  everyone.filter(member => member.permission.allows(use)).map(member => member.id)
}

// The harm that must never happen: someone says no, and an editor is then shown a frame of theirs
// as cleared. Nothing calls this, and it's proved for any saved rows.
pub fn a_no_marks_every_frame(
  editor: Staff,
  user: User,
  edit db: State,
  edit tx: Tx,
  use: Use,
  frame: Int,
) -> Bool {
  claim if succeeds { result }

  is_theirs = covers(screen_time.mine(user, db).in_cut, frame)
  release.refuse(user, edit db, edit tx, use)
  prove if is_theirs { is_missing(db, use, user.id, frame) }
  timeline = get(editor, db).timelines.first_where(it => it.use == use) else return false
  not is_theirs or timeline.stretches.any(stretch => stretch.frames.has(frame))
}

// ## What the claims mean

// Whether this frame of the cut shows the person, and they aren't a cast member whose yes stands.
spec fn is_missing(db: State, use: Use, person_id: Text, frame: Int) -> Bool {
  appears(db, person_id, frame)
    and not (db.profiles.has(person_id) and standing(db, person_id, use) == :allowed)
}

spec fn names_the_missing(db: State, use: Use, stretch: Stretch) -> Bool {
  are_tidy(stretch.missing)
    and (every track in stretch.missing { not track.spans.is_empty() })
    and every id: Text, frame: Int {
      is_tracked(stretch.missing, id, frame)
        == (stretch.frames.first <= frame <= stretch.frames.last and is_missing(db, use, id, frame))
    }
}

spec fn are_apart(stretches: [Stretch]) -> Bool {
  every i in 1..stretches.size { stretches[i - 1].frames.last + 1 < stretches[i].frames.first }
}
