// Replacing the whole cut with an edit list's, after a preview.
import calls
import server/backend { Staff, Tx }
import ../share/clearance { uncleared }
import ../share/frames { Span }
import ../share/list_limit { ListText }
import ../share/permission { Use }
import ../share/pieces { CutPiece, Shot }
import ./access
import ./cast { CastMember }
import ./conform { conform, FaultyList }
import ./cut { cut_piece }
import ./edit_list { EditList, Fault }
import ./footage { Piece }
import ./overview { agreed }
import ./state { State }

pub data UseTotal { key use: Use, frames: Int }
pub data Totals { pieces: Int, length: Int, uncleared: List<UseTotal> }

// The cut that an import would replace, and what with.
pub data Plan { cut: List<CutPiece>, pieces: List<NewPiece> }
pub data NewPiece { take_id: Text?, frames: Span, outgoing: Shot? }

fn new_piece(piece: Piece) -> NewPiece {
  NewPiece { take_id: piece.take_id, frames: piece.frames, outgoing: piece.outgoing }
}

pub data Comparison { now: Totals, after: Totals, plan: Plan }
pub type Preview = ready(Comparison) | faulty(List<Fault>)

export query preview(editor: Staff, db: State, list: ListText) -> Preview {
  pieces = pieces_from(db, list) catch FaultyList(refusal) { return :faulty(refusal.faults) }
  (saved, everyone) = (access.pieces(db, editor), cast.list(editor, db))
  :ready(Comparison {
    now: totals(db, editor, everyone, saved.map(row => row.1)),
    after: totals(db, editor, everyone, pieces),
    plan: Plan {
      cut: saved.map(((id, piece)) => cut_piece(id, piece)),
      pieces: pieces.map(new_piece),
    },
  })
}

fn totals(db: State, editor: Staff, everyone: [CastMember], cut: [Piece]) -> Totals {
  clips = access.clips_of(db, editor, cut)
  Totals {
    pieces: cut.size,
    length: cut.sum(piece => piece.frames.length()),
    uncleared: Use.all.map(use => UseTotal {
      use,
      frames: uncleared(clips, agreed(everyone, use)).sum(stretch => stretch.frames.length()),
    }),
  }
}

export mutation confirm(
  editor: Staff,
  edit db: State,
  edit tx: Tx,
  list: ListText,
  previewed: Plan,
) {
  cut = access.pieces(db, editor).map(((id, piece)) => cut_piece(id, piece))
  if cut != previewed.cut { fail calls.invalid("The cut has changed since the preview.") }

  pieces = pieces_from(db, list) catch FaultyList(_) {
    fail calls.invalid("The list no longer fits the takes.")
  }

  if pieces.map(new_piece) != previewed.pieces {
    fail calls.invalid("The list would now give different pieces.")
  }

  for piece in cut { db.pieces.remove(piece.id) }
  for piece in pieces { db.pieces.insert(tx.new_id(), piece) }
}

fn pieces_from(db: State, list: Str) -> List<Piece> {
  pieces = conform(db, EditList.read(list))
  if pieces.is_empty() { fail calls.invalid("This list gives no pieces.") }
  pieces
}
