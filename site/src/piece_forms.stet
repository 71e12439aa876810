// The forms that add, trim and split a piece of the cut.
import editing { Draft }
import ../../share/clearance { frames_of, trim }
import ../../share/frames { Span }
import ../../share/pieces { CutPiece }
import ../../src/cast { CastMember }
import ../../src/takes { LoggedTake }
import ./forms { Field, FormButtons, FormDialog, SpanFields }
import ./lanes { Bar, Lane }
import ./lookups { sightings_in, spans_label }
import ./person { PersonWithPermission }
import ./timeline { TakeLanes }
import ../../src/cut

pub view NewPieceDialog(takes: [LoggedTake], everyone: [CastMember], on.close) {
  var take_id: Text = takes.first()?.id else ""

  <FormDialog title="Add a piece" class="roomy" on.close={on.close()}>
    <label>
      "From the take"
      <select value={edit @take_id}>
        for logged in takes { <option value={logged.id}>{logged.details.name}</option> }
      </select>
    </label>
    if takes.first_where(it => it.id == @take_id) is some(logged) {
      <NewPieceForm key={logged.id} logged={logged} everyone={everyone} on.close={on.close()}/>
    }
  </FormDialog>
}

view NewPieceForm(logged: LoggedTake, everyone: [CastMember], on.close) {
  var draft = Draft<Span>.blank().preset((edit new) => new.set(logged.details.frames))

  <form
    edits={edit @draft}
    key={logged.id}
    on.submit={
      await Server.cut.add(logged.id, form)
      on.close()
    }
  >
    <SpanFields span={edit @draft}/>
    <Preview logged={logged} everyone={everyone} typed={@draft.value()}/>
    <FormButtons submit="Add to the cut" on.cancel={on.close()}/>
  </form>
}

pub view TrimDialog(piece: CutPiece, logged: LoggedTake, everyone: [CastMember], on.close) {
  var draft = Draft.of(piece.frames)

  <FormDialog title="Trim this piece of {logged.details.name}" class="roomy" on.close={on.close()}>
    <form
      edits={edit @draft}
      key={piece.id}
      on.submit={
        await Server.cut.trim(piece.id, form)
        on.close()
      }
    >
      <SpanFields span={edit @draft}/>
      <Preview logged={logged} everyone={everyone} typed={@draft.value()}/>
      <FormButtons submit="Save" on.cancel={on.close()}/>
    </form>
  </FormDialog>
}

// Shows who would be in the piece as its frames are typed, so that an editor can cut around
// someone.
view Preview(logged: LoggedTake, everyone: [CastMember], typed: Span?) {
  live whole = logged.details.frames
  live kept = if typed?.is_within(@whole) == true { typed } else { none }

  <TakeLanes logged={logged} everyone={everyone}>
    <Lane name="This piece">
      if @kept is some(kept) {
        <Bar
          class="kept"
          frames={kept}
          shown={@whole}
          tip="This piece: {kept.label()}"
          caption={kept.label()}
        />
      }
    </Lane>
  </TakeLanes>
  if @kept is some(kept) {
    <KeptPeople logged={logged} everyone={everyone} kept={kept}/>
  } else {
    <p class="muted">"Choose frames within {@whole.label()}."</p>
  }
}

view KeptPeople(logged: LoggedTake, everyone: [CastMember], kept: Span) {
  live sightings = trim(sightings_in(logged), kept)
  live people = everyone.filter(member => @sightings.any(it => it.person_id == member.id))

  <p class="muted" role="status">
    "{kept.length().with_noun("frame", "frames")}, showing "
    if @people.is_empty() { "nobody." } else { "{@people.size.with_noun("person", "people")}:" }
  </p>
  <div class="people">
    for member in @people {
      <div class="row">
        <PersonWithPermission member={member}/>
        <span class="end number">{spans_label(frames_of(@sightings, member.id))}</span>
      </div>
    }
  </div>
}

pub view SplitDialog(piece: CutPiece, on.split: Int, on.close) {
  fn split_at(frame: Int) { await on.split(frame) }

  <FormDialog title="Split this piece" on.close={on.close()}>
    <p class="muted">
      "It has frames {piece.frames.label()} of its take. To drop frames from the middle, split it and trim either half."
    </p>
    <form on.submit={await split_at(form)}>
      <Field
        label="First frame of the second half"
        name="frame"
        inputmode="numeric"
        required
        autofocus
      />
      <FormButtons submit="Split" on.cancel={on.close()}/>
    </form>
  </FormDialog>
}
