// Bringing back the cut that the last import replaced.
import calls
import server/backend { Staff, Tx }
import ../share/list_limit { ListText }
import ./access
import ./conform { is_filmed }
import ./edit_records { Import }
import ./footage { Piece }
import ./importing { Plan }
import ./meaning { fits_in_a_list, length_of, only_one_order, playing_order }
import ./state { State }

// The import that would be undone, and the size of the cut that would come back.
pub data Undo { number: Int, imported_at: Moment, pieces: Int, length: Int }

// This doesn't look at the takes, so that an editor who asks is told what's in the way.
export query is_offered(editor: Staff, db: State) -> Bool {
  access.last_import(db, editor)?.status is some(:undoable)
}

export query preview(editor: Staff, db: State) -> Undo {
  claim succeeds == can_be_undone(db)
  claim if succeeds { describes(db, result) }

  last = access.last_import(db, editor) else fail calls.invalid("There's no import to undo.")
  match last.status {
    :undone => fail calls.invalid("The last import has already been undone.")
    :edited => fail calls.invalid("The cut has been changed by hand since the import.")
    :undoable => {}
  }

  cut = access.replaced_pieces(db, editor)
  for (id, piece) in cut {
    prove db.replaced_pieces.row(id) == piece
    check_still_filmed(db, editor, piece)
  }

  Undo {
    number: last.number,
    imported_at: last.at,
    pieces: cut.size,
    length: cut.sum(row => row.1.frames.length()),
  }
}

// A take that the import left out of the cut may since have been deleted or shortened.
fn check_still_filmed(db: State, editor: Staff, piece: Piece) {
  claim succeeds == is_filmed(db, piece)

  for shot in piece.shots() {
    filmed = access.filmed(db, editor, shot.take_id) catch _ {
      fail calls.invalid("The earlier cut uses a take that has since been deleted.")
    }

    if not shot.frames.is_within(filmed.frames) {
      fail calls.invalid(
        "The earlier cut uses “{filmed.shown_name()}” {shot.frames.label()}, but that take now only has frames {filmed.frames.label()}."
      )
    }
  }
}

export mutation confirm(editor: Staff, edit db: State, previewed: Undo) {
  claim succeeds == (can_be_undone(old db) and describes(old db, previewed))

  // The cut is just what the import replaced, and there's nothing more to undo.
  claim if succeeds {
    brings_back_the_cut(old db, db) and db.last_import?.status is some(:undone)
  }

  // No answer, appearance, removal or take changes, and a refusal changes nothing.
  claim identical(db, State { ..old db, pieces: db.pieces, last_import: db.last_import })
  claim if fails { identical(db, old db) }

  // A later import is the reason, even if it can't be undone either. The rest is compared too,
  // since a number comes again after a backup is restored.
  is_replaced = access.last_import(db, editor) is some(last) and last.number != previewed.number
  if is_replaced or preview(editor, db) != previewed {
    fail calls.invalid("There's been another import since you were asked, so nothing was undone.")
  }

  db.pieces.clear()
  cut = access.replaced_pieces(db, editor)
  for done, (id, piece) in cut {
    invariant every i in 0..done { db.pieces.row(cut[i].0) == cut[i].1 }
    invariant every key: Text { db.pieces.row(key) is none or db.replaced_pieces.has(key) }

    db.pieces.insert(id, piece)
  }

  db.last_import = Import { number: previewed.number, at: previewed.imported_at, status: :undone }
}

// The harm that must never happen: an editor imports the wrong list, undoes it at once, and doesn't
// get their cut back. Nothing calls this, and it's proved for any cut that lies within its takes.
pub fn a_mistaken_import_loses_nothing(
  editor: Staff,
  edit db: State,
  edit tx: Tx,
  list: ListText,
  previewed: Plan,
) -> Bool {
  proved require fits_in_a_list(db) and every id: Text {
    if db.pieces.row(id) is some(piece) { is_filmed(db, piece) }
  }

  claim if succeeds { result and playing_order(db) == playing_order(old db) }

  importing.confirm(editor, edit db, edit tx, list, previewed)
  asked = preview(editor, db) catch _ { return false }
  confirm(editor, edit db, asked) catch _ { return false }
  proof only_one_order(db, playing_order(old db))
  true
}

// ## What the claims mean

spec fn can_be_undone(db: State) -> Bool {
  db.last_import?.status is some(:undoable) and every id: Text {
    if db.replaced_pieces.row(id) is some(piece) { is_filmed(db, piece) }
  }
}

spec fn brings_back_the_cut(before: State, after: State) -> Bool {
  every id: Text { after.pieces.row(id) == before.replaced_pieces.row(id) }
}

spec fn describes(db: State, undo: Undo) -> Bool {
  cut = db.replaced_pieces.entries().map(row => row.1)
  db.last_import?.number == undo.number
    and db.last_import?.at == undo.imported_at
    and undo.pieces == cut.size
    and undo.length == length_of(cut)
}
