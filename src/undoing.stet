// Bringing back the cut that the last import replaced.
import calls
import server/backend { Staff }
import ../share/pieces { Shot }
import ./access
import ./footage { Import }
import ./state { State }

// The import that would be undone, and the size of the cut that would come back.
pub data Undo { number: Int, imported_at: Moment, pieces: Int, length: Int }

// This doesn't look at the takes, so that an editor who asks is told what's in the way.
export query is_offered(editor: Staff, db: State) -> Bool {
  access.last_import(db, editor)?.status is some(:undoable)
}

export query preview(editor: Staff, db: State) -> Undo {
  last = access.last_import(db, editor) else fail calls.invalid("There's no import to undo.")
  match last.status {
    :undone => fail calls.invalid("The last import has already been undone.")
    :edited => fail calls.invalid("The cut has been changed by hand since the import.")
    :undoable => {}
  }

  cut = access.replaced_pieces(db, editor).map(row => row.1)
  for piece in cut {
    for shot in piece.shots() { check_still_filmed(db, editor, shot) }
  }

  Undo {
    number: last.number,
    imported_at: last.at,
    pieces: cut.size,
    length: cut.sum(piece => piece.frames.length()),
  }
}

// A take that the import left out of the cut may since have been deleted or shortened.
fn check_still_filmed(db: State, editor: Staff, shot: Shot) {
  filmed = access.filmed(db, editor, shot.take_id) catch _ {
    fail calls.invalid("The earlier cut uses a take that has since been deleted.")
  }

  if not shot.frames.is_within(filmed.frames) {
    fail calls.invalid(
      "The earlier cut uses “{filmed.shown_name()}” {shot.frames.label()}, but that take now only has frames {filmed.frames.label()}."
    )
  }
}

export mutation confirm(editor: Staff, edit db: State, previewed: Undo) {
  if preview(editor, db) != previewed {
    fail calls.invalid("There's been another import since you were asked, so nothing was undone.")
  }

  db.pieces.clear()
  for (id, piece) in access.replaced_pieces(db, editor) { db.pieces.insert(id, piece) }
  db.last_import = Import { number: previewed.number, at: previewed.imported_at, status: :undone }
}
