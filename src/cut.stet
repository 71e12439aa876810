// Building the cut, which is an ordered list of pieces from the takes.
import calls { Edit, Seen }
import server/backend { Staff, Tx }
import ../share/frames { Span }
import ../share/pieces { CutPiece, PlacedPiece, PlacedShot, Shot }
import ./access
import ./footage { Piece }
import ./meaning { frames_before, keeps_the_log, only_one_order, playing_order }
import ./state { State }

pub fn cut_piece(id: Str, saved: Piece) -> CutPiece {
  CutPiece { id, take_id: saved.take_id, frames: saved.frames, outgoing: saved.outgoing }
}

export query pieces(editor: Staff, db: State) -> List<PlacedPiece> {
  // Every saved piece is listed in order, and begins just after those that play before it.
  claim if succeeds { is_laid_out(db, result) }

  var placed = List<PlacedPiece>(), start = 1
  for (id, saved) in access.pieces(db, editor) {
    placed.push(PlacedPiece {
      piece: cut_piece(id, saved),
      place: saved.frames.shifted(start - saved.frames.first),
      outgoing: place_shot(db, editor, saved.outgoing, start),
      own: place_shot(db, editor, saved.own_shot(), start),
    })

    start += saved.frames.length()
  }

  placed
}

fn place_shot(db: State, editor: Staff, shown: Shot?, start: Int) -> PlacedShot? {
  claim if succeeds {
    result?.shot == shown and if result is some(placed) { is_shown_from(db, placed, start) }
  }

  shot = try shown
  PlacedShot {
    shot,
    take_name: access.filmed(db, editor, shot.take_id).shown_name(),
    place: shot.frames.shifted(start - shot.frames.first),
  }
}

// Adds a piece at the end.
export mutation add(editor: Staff, edit db: State, edit tx: Tx, take_id: Text, frames: Span) {
  claim keeps_the_log(old db, db)
  claim succeeds
    == ((old db).takes.row(take_id) is some(filmed)
      and filmed.frames.first <= frames.first
      and frames.last <= filmed.frames.last)
  claim if succeeds {
    any id: Text {
      db.pieces.differs_only_at((old db).pieces, id)
        and (old db).pieces.row(id) is none
        and db.pieces.row(id) is some(added)
        and added.take_id == take_id
        and added.frames == frames
        and added.outgoing is none
        and every row in playing_order(old db) { row.1.position < added.position }
    }
  }

  access.filmed(db, editor, take_id).check_has(frames)
  position = (access.pieces(db, editor).last()?.1.position else 0) + 1
  db.pieces.insert(tx.new_id(), Piece { take_id, frames, position })
}

export mutation trim(editor: Staff, edit db: State, id: Text, change: Edit<Span>) -> Span {
  claim keeps_the_log(old db, db)
  claim if succeeds {
    db.pieces.differs_only_at((old db).pieces, id)
      and (old db).pieces.row(id) is some(was)
      and is_ordinary(was)
      and db.pieces.row(id) == Piece { ..was, frames: change.over(was.frames) }
  }

  saved = access.piece(db, editor, id)
  take_id = take_to_cut(cut_piece(id, saved))
  frames = change.over(saved.frames)
  access.filmed(db, editor, take_id).check_has(frames)
  db.pieces.put(id, Piece { ..saved, frames })
  frames
}

// Returns the take of a piece that's about to be trimmed or split.
fn take_to_cut(piece: CutPiece) -> Text {
  if piece.must_stay_whole() {
    fail calls.invalid(
      "A black piece, or one that begins with a dissolve, can't be trimmed or split."
    )
  }

  piece.take_id else never
}

// Puts a piece just before another, or else last. Naming its neighbor, and not a position, keeps
// the move's meaning if someone else has changed the cut meanwhile.
export mutation move(editor: Staff, edit db: State, id: Text, before: Text?) {
  claim keeps_the_log(old db, db)
  claim succeeds == ((old db).pieces.has(id) and (old db).pieces.has(before else id))

  // No piece is lost, added or trimmed, and the others keep their order.
  claim has_same_pieces(old db, db)
  claim if succeeds and before != id {
    is_move(piece_ids(old db), piece_ids(db), id, before)
  } else {
    identical(db, old db)
  }

  _ = access.piece(db, editor, id)
  if before == id { return }

  arrange(edit db, moved(ids_in_order(db, editor), id, before))
}

fn moved(ids: [Text], id: Text, before: Text?) -> List<Text> {
  proved require has_no_repeats(ids) and ids.has(id) and before != id
  claim succeeds == ids.has(before else id)
  claim if succeeds {
    has_no_repeats(result) and every other: Text { result.has(other) == ids.has(other) }
  }

  claim if succeeds { is_move(ids, result, id, before) }

  var order = ids.filter(other => other != id)
  index = match before {
    some(next) =>
      order.find(next) else fail calls.invalid("The cut has changed. Try that move again.")
    none => order.size
  }

  prove has_no_repeats(order)
  order.insert(index, id)
  order
}

// Makes two pieces of one. The second begins at `frame` of the take.
export mutation split(
  editor: Staff,
  edit db: State,
  edit tx: Tx,
  seen: Seen<CutPiece>,
  frame: Int,
) {
  claim keeps_the_log(old db, db)

  claim if succeeds {
    (old db).pieces.row(seen.value.id) is some(was) and is_ordinary(was)
  }

  // The cut plays just as it did.
  claim if succeeds { played(sources(db)) == played(sources(old db)) }
  claim if succeeds {
    any i in 0..piece_ids(old db).size {
      piece_ids(old db)[i] == seen.value.id and is_split(sources(old db), sources(db), i, frame)
    }
  }

  id = seen.value.id
  saved = access.piece(db, editor, id)
  seen.check_unchanged(cut_piece(id, saved))
  access.filmed(db, editor, take_to_cut(cut_piece(id, saved))).check_has(saved.frames)
  Span { first, last } = saved.frames
  if frame <= first or frame > last {
    fail calls.invalid("Choose a frame after {first}, up to {last}.", field: "frame")
  }

  second_id = tx.new_id()
  var order = ids_in_order(db, editor)
  index = order.find(id) else never
  order.insert(index + 1, second_id)
  db.pieces.put(id, Piece { ..saved, frames: Span { first, last: frame - 1 } })
  db.pieces.insert(second_id, Piece { ..saved, frames: Span { first: frame, last } })
  arrange(edit db, order)

  proof split_plays_the_same(sources(old db), sources(db), index, frame)
}

export mutation remove(editor: Staff, edit db: State, seen: Seen<CutPiece>) {
  claim keeps_the_log(old db, db)
  claim if succeeds {
    db.pieces.differs_only_at((old db).pieces, seen.value.id) and not db.pieces.has(seen.value.id)
  }

  id = seen.value.id
  seen.check_unchanged(cut_piece(id, access.piece(db, editor, id)))
  db.pieces.remove(id)
}

fn ids_in_order(db: State, editor: Staff) -> List<Text> {
  claim result == piece_ids(db) and has_no_repeats(result)
  claim every id: Text { result.has(id) == db.pieces.has(id) }

  access.pieces(db, editor).map(row => row.0)
}

fn arrange(edit db: State, order: [Text]) {
  proved require every id: Text { db.pieces.has(id) == order.has(id) }
  proved require has_no_repeats(order)
  claim has_same_pieces(old db, db)
  claim piece_ids(db) == order

  for position, id in order {
    // Each piece so far is numbered by its place in `order`.
    invariant every i in 0..position { db.pieces.row(order[i])?.position == i }

    _ = db.pieces.update(id, piece => { piece.position = position })
  }

  proof numbered_in_order(db, order)
}

proof fn numbered_in_order(db: State, order: [Text]) {
  require order.size <= Size.max_items()
  require every id: Text { db.pieces.has(id) == order.has(id) }
  require every i in 0..order.size { db.pieces.row(order[i])?.position == i }

  claim piece_ids(db) == order

  unused = Piece { take_id: "", frames: Span { first: 0, last: 0 }, position: 0 }
  only_one_order(db, order.map(id => (id, db.pieces.row(id) else unused)))
}

proof fn split_plays_the_same(was: [Source], now: [Source], index: Int, frame: Int) {
  require is_split(was, now, index, frame)

  claim played(now) == played(was)

  prove now == was[..index] + [now[index], now[index + 1]] + was[index + 1..]
}

// ## What the claims mean

pub spec fn is_laid_out(db: State, placed: [PlacedPiece]) -> Bool {
  placed.size == playing_order(db).size
    and every i in 0..placed.size { is_placed(db, i, placed[i]) }
}

spec fn is_placed(db: State, index: Int, placed: PlacedPiece) -> Bool {
  (id, saved) = playing_order(db)[index]
  placed.piece.id == id
    and placed.piece.take_id == saved.take_id
    and placed.piece.frames == saved.frames
    and placed.piece.outgoing == saved.outgoing
    and placed.place.first == frames_before(db, index) + 1
    and placed.place.last == frames_before(db, index + 1)
    and placed.own?.shot.take_id == saved.take_id
    and placed.outgoing?.shot == saved.outgoing
    and (if placed.own is some(own) {
      own.shot.frames == saved.frames and is_shown_from(db, own, placed.place.first)
    })
    and if placed.outgoing is some(outgoing) { is_shown_from(db, outgoing, placed.place.first) }
}

spec fn is_shown_from(db: State, placed: PlacedShot, start: Int) -> Bool {
  db.takes.row(placed.shot.take_id)?.shown_name() == placed.take_name
    and placed.place.first == start
    and placed.place.last == start + placed.shot.frames.last - placed.shot.frames.first
}

// Neither black, nor beginning with a dissolve.
spec fn is_ordinary(piece: Piece) -> Bool { piece.take_id is not none and piece.outgoing is none }

spec fn piece_ids(db: State) -> [Text] { playing_order(db).map(row => row.0) }

// Whether both have the same pieces, with the same frames of the same takes, in any order.
spec fn has_same_pieces(before: State, after: State) -> Bool {
  every id: Text {
    after.pieces.row(id)?.take_id == before.pieces.row(id)?.take_id
      and after.pieces.row(id)?.frames == before.pieces.row(id)?.frames
      and after.pieces.row(id)?.outgoing == before.pieces.row(id)?.outgoing
  }
}

// Whether `id` is now just before `next`, or else last, and the others have kept their order.
spec fn is_move(was: [Text], now: [Text], id: Text, next: Text?) -> Bool {
  now.filter(other => other != id) == was.filter(other => other != id)
    and any i in 0..now.size { now[i] == id and now.get(i + 1) == next }
}

spec fn has_no_repeats(ids: [Text]) -> Bool {
  every i in 0..ids.size {
    every j in 0..i { ids[j] != ids[i] }
  }
}

spec data Source { take_id: Text?, first: Int, last: Int, outgoing: Shot? }

// `outgoing` is the take and the frame that play on over this one, if any do.
spec data TakeFrame { take_id: Text?, frame: Int, outgoing: (Text, Int)? }

// The frames that each piece takes, in the order that they play.
spec fn sources(db: State) -> [Source] {
  playing_order(db).map(row => Source {
    take_id: row.1.take_id,
    first: row.1.frames.first,
    last: row.1.frames.last,
    outgoing: row.1.outgoing,
  })
}

// The cut, a frame at a time.
spec fn played(cut: [Source]) -> [TakeFrame] { cut.flat_map(each_frame) }

spec fn each_frame(source: Source) -> List<TakeFrame> {
  range_list(source.first, source.last + 1).map(frame => TakeFrame {
    take_id: source.take_id,
    frame,
    outgoing: playing_on(source.outgoing, frame - source.first),
  })
}

spec fn playing_on(outgoing: Shot?, offset: Int) -> (Text, Int)? {
  shot = try outgoing
  frame = shot.frames.first + offset
  if frame <= shot.frames.last { (shot.take_id, frame) } else { none }
}

// Whether the piece at `index` is now two, the second from `frame`, and the rest are as they were.
spec fn is_split(was: [Source], now: [Source], index: Int, frame: Int) -> Bool {
  0 <= index < was.size
    and now.size == was.size + 1
    and was[index].outgoing is none
    and was[index].first < frame <= was[index].last
    and now[index] == Source { ..was[index], last: frame - 1 }
    and now[index + 1] == Source { ..was[index], first: frame }
    and (every i in 0..index { now[i] == was[i] })
    and every i in index + 1..was.size { now[i + 1] == was[i] }
}
