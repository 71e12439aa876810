// Replacing the whole cut with an edit list's, after a preview.
import calls
import server/backend { Staff, Tx }
import ../share/clearance { uncleared }
import ../share/frames { Span }
import ../share/list_limit { ListText }
import ../share/permission { Use }
import ../share/pieces { CutPiece, Shot }
import ./access
import ./cast { CastMember }
import ./conform { are_numbered, conform, FaultyList, is_cut_of, puts }
import ./cut { cut_piece }
import ./edit_list { EditList, Fault }
import ./edit_records { Import }
import ./footage { Piece }
import ./meaning {
  appears, plays, what_plays_appears, is_logged_at, is_playing_order, only_one_order, playing_order,
  remembers_the_cut, saved_cut, standing,
}
import ./overview { agreed }
import ./state { State }

pub data UseTotal { key use: Use, frames: Int }
pub data Totals { pieces: Int, length: Int, uncleared: List<UseTotal> }

// The cut that an import would replace, and what with.
pub data Plan { cut: List<CutPiece>, pieces: List<NewPiece> }
pub data NewPiece { take_id: Text?, frames: Span, outgoing: Shot? }

fn planned_cut(saved: [(Text, Piece)]) -> List<CutPiece> {
  saved.map(((id, piece)) => cut_piece(id, piece))
}

fn new_piece(piece: Piece) -> NewPiece {
  NewPiece { take_id: piece.take_id, frames: piece.frames, outgoing: piece.outgoing }
}

pub data Comparison { now: Totals, after: Totals, plan: Plan }
pub type Preview = ready(Comparison) | faulty(List<Fault>)

export query preview(editor: Staff, db: State, list: ListText) -> Preview {
  pieces = pieces_from(db, list) catch FaultyList(refusal) { return :faulty(refusal.faults) }
  (saved, everyone) = (access.pieces(db, editor), cast.list(editor, db))
  :ready(Comparison {
    now: totals(db, editor, everyone, saved.map(row => row.1)),
    after: totals(db, editor, everyone, pieces),
    plan: Plan { cut: planned_cut(saved), pieces: pieces.map(new_piece) },
  })
}

fn totals(db: State, editor: Staff, everyone: [CastMember], cut: [Piece]) -> Totals {
  clips = cut.map(piece => access.clip(db, editor, piece))
  Totals {
    pieces: cut.size,
    length: cut.sum(piece => piece.frames.length()),
    uncleared: Use.all.map(use => UseTotal {
      use,
      frames: uncleared(clips, agreed(everyone, use)).sum(stretch => stretch.frames.length()),
    }),
  }
}

export mutation confirm(
  editor: Staff,
  edit db: State,
  edit tx: Tx,
  list: ListText,
  previewed: Plan,
) {
  // Each frame of the cut then shows exactly the take frames that the list puts there.
  claim if succeeds {
    read = EditList.read(list)
    read.faults.is_empty()
      and is_cut_of(old db, read.events, saved_cut(db))
      and not saved_cut(db).is_empty()
  }

  // The cut was the one in the preview, and is now just the pieces that it offered.
  claim if succeeds { is_plan_of(previewed, playing_order(old db), saved_cut(db)) }

  // It can be undone, under a number that no earlier import had.
  claim if succeeds {
    db.last_import is some(last)
      and last.status is :undoable
      and last.at == tx.now
      and last.number > ((old db).last_import?.number else 0)
      and remembers_the_cut(old db, db)
  }

  // Nothing else changes but what can be undone, and a refusal changes nothing.
  claim identical(db, State {
    ..old db,
    pieces: db.pieces,
    last_import: db.last_import,
    replaced_pieces: db.replaced_pieces,
  })

  claim if fails { identical(db, old db) }

  saved = access.pieces(db, editor)
  if planned_cut(saved) != previewed.cut {
    fail calls.invalid("The cut has changed since the preview.")
  }

  pieces = pieces_from(db, list) catch FaultyList(_) {
    fail calls.invalid("The list no longer fits the takes.")
  }

  if pieces.map(new_piece) != previewed.pieces {
    fail calls.invalid("The list would now give different pieces.")
  }

  keep_for_undo(edit db, editor, saved, tx.now)
  replace_cut(edit db, edit tx, pieces)
}

fn keep_for_undo(edit db: State, editor: Staff, cut: [(Text, Piece)], at: Moment) {
  proved require is_playing_order(db, cut)
  claim remembers_the_cut(old db, db)
  claim db.last_import
    == Import { number: ((old db).last_import?.number else 0) + 1, at, status: :undoable }

  number = (access.last_import(db, editor)?.number else 0) + 1
  db.last_import = Import { number, at, status: :undoable }
  db.replaced_pieces.clear()
  for (id, piece) in cut {
    invariant every key: Text { db.replaced_pieces.row(key) is none or db.pieces.has(key) }

    db.replaced_pieces.insert(id, piece)
  }
}

fn replace_cut(edit db: State, edit tx: Tx, pieces: [Piece]) {
  proved require are_numbered(pieces)
  claim saved_cut(db) == pieces
  claim every id: Text {
    if db.pieces.row(id) is some(row) { pieces.has(row) }
  }

  db.pieces.clear()
  spec var rows = List<(Text, Piece)>()
  for done, piece in pieces {
    invariant rows.size == done and every i in 0..done { rows[i].1 == pieces[i] }
    invariant is_playing_order(db, rows)

    id = tx.new_id()
    db.pieces.insert(id, piece)
    spec rows += [(id, piece)]
  }

  proof only_one_order(db, rows)
}

fn pieces_from(db: State, list: Str) -> List<Piece> {
  pieces = conform(db, EditList.read(list))
  if pieces.is_empty() { fail calls.invalid("This list gives no pieces.") }
  pieces
}

// The harm that must never happen: a list puts someone on screen who hasn't said yes, even just in
// a dissolve, and an editor is then shown that frame as cleared. Nothing calls this, and it's
// proved for any saved rows.
pub fn an_import_hides_nobody(
  editor: Staff,
  edit db: State,
  edit tx: Tx,
  list: ListText,
  previewed: Plan,
  use: Use,
  frame: Int,
) -> Bool {
  claim if succeeds {
    every take_id: Text, take_frame: Int, person_id: Text {
      if puts(old db, EditList.read(list).events, frame, take_id, take_frame)
          and is_logged_at(old db, take_id, person_id, take_frame)
          and standing(old db, person_id, use) != :allowed {
        result
      }
    }
  }

  confirm(editor, edit db, edit tx, list, previewed)
  prove every take_id: Text, take_frame: Int, person_id: Text {
    if plays(saved_cut(db), frame, take_id, take_frame)
        and is_logged_at(db, take_id, person_id, take_frame) {
      appears(db, person_id, frame)
    }
  } by {
    what_plays_appears(db, frame, take_id, take_frame, person_id)
  }

  timeline = overview.get(editor, db).timelines.first_where(it => it.use == use) else return false
  timeline.stretches.any(stretch => stretch.frames.has(frame))
}

// ## What the claims mean

spec fn is_plan_of(plan: Plan, was: [(Text, Piece)], now: [Piece]) -> Bool {
  plan.cut.size == was.size
    and plan.pieces.size == now.size
    and (every i in 0..was.size {
      (id, piece) = was[i]
      plan.cut[i].id == id
        and plan.cut[i].take_id == piece.take_id
        and plan.cut[i].frames == piece.frames
        and plan.cut[i].outgoing == piece.outgoing
    })
    and every i in 0..now.size {
      plan.pieces[i].take_id == now[i].take_id
        and plan.pieces[i].frames == now[i].frames
        and plan.pieces[i].outgoing == now[i].outgoing
    }
}
