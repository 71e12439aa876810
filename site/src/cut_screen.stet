// Where an editor builds the cut.
import calls
import icons { Icon }
import extra/sortable { Sortable }
import widgets/dialog
import ../../share/frames { count_frames, Span }
import ../../share/pieces { PlacedPiece }
import ../../src/cast { CastMember }
import ../../src/overview { Overview, Timeline }
import ../../src/takes { LoggedTake }
import ./import_dialog { ImportDialog }
import ./lanes { Lanes }
import ./layout { Shell }
import ./lookups { whole_cut }
import ./piece_forms { NewPieceDialog, SplitDialog, TrimDialog }
import ./timeline { CutLanes }
import ./undo_button { UndoButton }
import ../../src/cut
import ../../src/undoing

view CutScreen() at "/cut" in Shell {
  live cut = await Server.overview.get()
  live takes = await Server.takes.list()
  live is_undo_offered = await Server.undoing.is_offered()
  live moves = Server.cut.move.pending.map(call => (call.args.id, call.args.before))
  live order = after_moves(@cut.pieces, @moves)
  var is_adding = false
  var is_importing = false

  <title>"The cut"</title>
  <header>
    <hgroup>
      <h1>"The cut"</h1><p>"The pieces play from top to bottom. Drag one to move it."</p>
    </hgroup>
    <UndoButton is_offered={@is_undo_offered}/>
    <button on.click={@is_importing = true}>
      <Icon name={icons.upload}/>"Import an edit list"
    </button>
    if not @takes.is_empty() {
      <button class="primary" on.click={@is_adding = true}>
        <Icon name={icons.plus}/>"Add a piece"
      </button>
    }
  </header>
  if whole_cut(@cut) is some(whole) {
    <div class="card dark suite">
      <Lanes shown={whole} aria-label="Timelines"><CutLanes cut={@cut} shown={whole}/></Lanes>
    </div>
  }
  if @takes.is_empty() and @order.is_empty() {
    <div class="empty">
      <p>"A cut is made from takes, and there are none yet."</p>
      <a class="button" href="/takes">"Go to the takes"</a>
    </div>
  } else if @order.is_empty() {
    <p class="empty">"The cut is empty. Add its first piece, or import an edit list."</p>
  } else {
    <Sortable
      items={@order}
      id={placed => placed.piece.id}
      name={placed => piece_name(placed)}
      label="Pieces"
      by_handle_only={true}
      on.move={Server.cut.move(value.id, value.before)}
    >
      view row(placed) {
        <PieceRow placed={placed} takes={@takes} cut={@cut}/>
      }
    </Sortable>
  }
  if @is_importing { <ImportDialog on.close={@is_importing = false}/> }
  if @is_adding {
    <NewPieceDialog takes={@takes} everyone={@cut.everyone} on.close={@is_adding = false}/>
  }
}

// Keeps a dragged piece where it was dropped while the move is being saved.
fn after_moves(pieces: [PlacedPiece], moves: [(Text, Text?)]) -> List<PlacedPiece> {
  var order: List<PlacedPiece> = pieces
  for (id, before) in moves {
    moved = order.remove(order.find_where(it => it.piece.id == id) else continue)
    order.insert(order.find_where(it => it.piece.id == before) else order.size, moved)
  }

  order
}

fn piece_name(placed: PlacedPiece) -> Text {
  "{placed.own?.take_name else "Black"} at {placed.place.label()}"
}

view PieceRow(placed: PlacedPiece, takes: [LoggedTake], cut: Overview) {
  <div class="piece">
    <div class="source">
      if placed.own is some(own) {
        <a href="/takes/{own.shot.take_id}">{own.take_name}</a>
        <small class="muted">"Take frames " <Range frames={own.shot.frames}/></small>
      } else {
        <strong>"Black"</strong>
      }
      if placed.outgoing is some(outgoing) {
        <small>
          "Dissolves from " <a href="/takes/{outgoing.shot.take_id}">{outgoing.take_name}</a>
          " " <Range frames={outgoing.shot.frames}/> ", over cut frames "
          <Range frames={outgoing.place}/>
        </small>
      }
    </div>
    <div class="place">
      <span>"Cut frames " <Range frames={placed.place}/></span>
      <small class="muted">{placed.place.length().with_noun("frame", "frames")}</small>
    </div>
    <PieceBadges placed={placed} cut={cut}/>
    <PieceButtons placed={placed} takes={takes} everyone={cut.everyone}/>
  </div>
}

// A line could otherwise break after the dash.
view Range(frames: Span) { <span class="range">{frames.label()}</span> }

// One side of a dissolve may be unlogged while the other is uncleared, and neither hides the other.
view PieceBadges(placed: PlacedPiece, cut: Overview) {
  live unlogged = cut.unlogged.filter(it => it.place.first == placed.place.first)
  live names = Set.of(@unlogged.map(it => it.take_name)).into_list()

  <div class="row uses">
    if not @unlogged.is_empty() {
      <span class="badge warning">
        "Nobody logged"
        if placed.outgoing is not none { " in {@names.join(" or ")}" }
      </span>
    }
    for timeline in cut.timelines {
      <UseBadge timeline={timeline} place={placed.place} is_logged={@unlogged.is_empty()}/>
    }
  </div>
}

view UseBadge(timeline: Timeline, place: Span, is_logged: Bool) {
  uncleared = count_frames(timeline.stretches.filter_map(stretch => stretch.frames.overlap(place)))

  if uncleared > 0 {
    <span class="badge danger">"{timeline.use.title}: {uncleared.with_commas()} uncleared"</span>
  } else if is_logged {
    <span class="badge success">"{timeline.use.title} cleared"</span>
  }
}

view PieceButtons(placed: PlacedPiece, takes: [LoggedTake], everyone: [CastMember]) {
  live decision = calls.deciding_on(placed.piece)
  live name = piece_name(placed)
  var is_trimming = false
  var is_splitting = false

  action remove_piece() {
    skip if running

    detail = "The later pieces move up to close the gap."
    if await dialog.confirm("Remove {@name}?", detail, accept: "Remove", is_destructive: true) {
      await Server.cut.remove(@decision.seen)
    }
  }

  <div class="buttons">
    <button
      class="ghost small"
      aria-label="Trim {@name}"
      disabled={placed.piece.must_stay_whole()}
      on.click={@is_trimming = true}
    >
      "Trim"
    </button>
    <button
      class="ghost small"
      aria-label="Split {@name}"
      disabled={placed.piece.must_stay_whole() or placed.place.length() == 1}
      on.click={@is_splitting = true}
    >
      "Split"
    </button>
    <button
      class="ghost icon small"
      aria-label="Remove {@name}"
      data-tip="Remove"
      on.click={remove_piece()}
    >
      <Icon name={icons.trash}/>
    </button>
  </div>
  if @is_trimming and takes.first_where(it => it.id == placed.piece.take_id) is some(logged) {
    <TrimDialog
      piece={placed.piece}
      logged={logged}
      everyone={everyone}
      on.close={@is_trimming = false}
    />
  }
  if @is_splitting {
    <SplitDialog
      piece={placed.piece}
      on.split={
        await Server.cut.split(@decision.seen, value)
        @is_splitting = false
      }
      on.close={@is_splitting = false}
    />
  }
}
