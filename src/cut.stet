// Building the cut, which is an ordered list of pieces from the takes.
import calls { Edit, Seen }
import server/backend { Staff, Tx }
import ../share/frames { Span }
import ./access
import ./footage { Piece }
import ./meaning { frames_before, playing_order }
import ./state { State }

// `frames` are numbered as in the take.
pub data CutPiece { key id: Text, take_id: Text, frames: Span }

// `place` is the frames of the cut that the piece fills.
pub data PlacedPiece { piece: CutPiece, take_name: Text, place: Span }

fn CutPiece.new(id: Str, saved: Piece) -> CutPiece {
  CutPiece { id, take_id: saved.take_id, frames: saved.frames }
}

export query pieces(editor: Staff, db: State) -> List<PlacedPiece> {
  // Every saved piece is listed in order, and begins just after those that play before it.
  claim if succeeds { is_laid_out(db, result) }

  var placed = List<PlacedPiece>(), start = 1
  for (id, saved) in access.pieces(db, editor) {
    placed.push(PlacedPiece {
      piece: CutPiece(id, saved),
      take_name: access.filmed(db, editor, saved.take_id).name,
      place: saved.frames.shifted(start - saved.frames.first),
    })

    start += saved.frames.length()
  }

  placed
}

// Adds a piece at the end.
export mutation add(editor: Staff, edit db: State, edit tx: Tx, take_id: Text, frames: Span) {
  access.filmed(db, editor, take_id).check_has(frames)
  position = (access.pieces(db, editor).last()?.1.position else 0) + 1
  db.pieces.insert(tx.new_id(), Piece { take_id, frames, position })
}

export mutation trim(editor: Staff, edit db: State, id: Text, change: Edit<Span>) -> Span {
  saved = access.piece(db, editor, id)
  frames = change.over(saved.frames)
  access.filmed(db, editor, saved.take_id).check_has(frames)
  db.pieces.put(id, Piece { ..saved, frames })
  frames
}

// Puts a piece just before another, or else last. Naming its neighbor, and not a position, keeps
// the move's meaning if someone else has changed the cut meanwhile.
export mutation move(editor: Staff, edit db: State, id: Text, before: Text?) {
  _ = access.piece(db, editor, id)
  if before == id { return }

  var order = access.pieces(db, editor).map(row => row.0).filter(other => other != id)
  index = match before {
    some(next) =>
      order.find(next) else fail calls.invalid("The cut has changed. Try that move again.")
    none => order.size
  }

  order.insert(index, id)
  arrange(edit db, order)
}

// Makes two pieces of one. The second begins at `frame` of the take.
export mutation split(
  editor: Staff,
  edit db: State,
  edit tx: Tx,
  seen: Seen<CutPiece>,
  frame: Int,
) {
  id = seen.value.id
  saved = access.piece(db, editor, id)
  seen.check_unchanged(CutPiece(id, saved))
  access.filmed(db, editor, saved.take_id).check_has(saved.frames)
  Span { first, last } = saved.frames
  if frame <= first or frame > last {
    fail calls.invalid("Choose a frame after {first}, up to {last}.", field: "frame")
  }

  second_id = tx.new_id()
  var order = access.pieces(db, editor).map(row => row.0)
  order.insert((order.find(id) else never) + 1, second_id)
  db.pieces.put(id, Piece { ..saved, frames: Span { first, last: frame - 1 } })
  db.pieces.insert(second_id, Piece { ..saved, frames: Span { first: frame, last } })
  arrange(edit db, order)
}

export mutation remove(editor: Staff, edit db: State, seen: Seen<CutPiece>) {
  id = seen.value.id
  seen.check_unchanged(CutPiece(id, access.piece(db, editor, id)))
  db.pieces.remove(id)
}

fn arrange(edit db: State, order: [Text]) {
  for position, id in order {
    _ = db.pieces.update(id, piece => { piece.position = position })
  }
}

// ## What the claims mean

pub spec fn is_laid_out(db: State, placed: [PlacedPiece]) -> Bool {
  placed.size == playing_order(db).size
    and every i in 0..placed.size { is_placed(db, i, placed[i]) }
}

spec fn is_placed(db: State, index: Int, placed: PlacedPiece) -> Bool {
  (id, saved) = playing_order(db)[index]
  placed.piece.id == id
    and placed.piece.take_id == saved.take_id
    and placed.piece.frames == saved.frames
    and db.takes.row(saved.take_id)?.name == placed.take_name
    and placed.place.first == frames_before(db, index) + 1
    and placed.place.last == frames_before(db, index + 1)
}
