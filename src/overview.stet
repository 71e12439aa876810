// The clearance of the whole cut. It's worked out afresh from the saved rows each time, so there's
// nothing to go stale when a permission narrows or a piece moves.
import server/backend { Staff }
import ../share/clearance { on_screen, Stretch, Track, tracks, uncleared }
import ../share/permission { Use }
import ../share/timecode { FrameRate }
import ./access
import ./cast { CastMember }
import ./cut { PlacedPiece }
import ./state { State }

pub data Timeline { key use: Use, stretches: List<Stretch> }

// It's all in one reply, so that a screen never mixes two versions of the cut.
pub data Overview {
  frame_rate: FrameRate,
  pieces: List<PlacedPiece>,
  everyone: List<CastMember>,
  on_screen: List<Track>,
  timelines: List<Timeline>,
  // The names of the cut's takes that have nobody logged. They look cleared, but may be unfinished.
  empty_takes: List<Text>,
}

export query get(editor: Staff, db: State) -> Overview {
  (clips, everyone) = (access.clips(db, editor), cast.list(editor, db))
  timelines =
    Use.all.map(use => Timeline { use, stretches: uncleared(clips, agreed(everyone, use)) })
  pieces = cut.pieces(editor, db)
  Overview {
    empty_takes: empty_takes(db, editor, pieces),
    frame_rate: db.video.frame_rate,
    pieces,
    everyone,
    on_screen: tracks(on_screen(clips)),
    timelines,
  }
}

fn empty_takes(db: State, editor: Staff, pieces: [PlacedPiece]) -> List<Text> {
  var names = List<Text>()
  for placed in pieces {
    is_empty = access.appearances_in(db, editor, placed.piece.take_id).size == 0
    if is_empty and not names.has(placed.take_name) { names.push(placed.take_name) }
  }

  names
}

fn agreed(everyone: [CastMember], use: Use) -> List<Text> {
  // Only a yes to this very use counts, and every such yes does.
  claim every id: Text {
    result.has(id) == any member in everyone {
      member.id == id and member.permission.answer(use) is :allowed
    }
  }

  everyone.filter(member => member.permission.allows(use)).map(member => member.id)
}
