// The forms that log a take and who appears in it.
import calls
import editing { Draft }
import router
import text_search
import unicode
import widgets/combobox
import widgets/dialog { AlertDialog }
import ../../share/frames { Span }
import ../../share/start_question { needs_start_answer, StartQuestion }
import ../../src/appearances { LoggedAppearance }
import ../../src/cast { CastMember }
import ../../src/takes { LoggedTake, TakeDetails }
import ./forms { Field, FormButtons, FormDialog, SpanFields }
import ./lookups { name_and_address }

pub view NewTakeDialog(on.close) {
  var draft = Draft<TakeDetails>.blank().preset((edit new) => new.frames.first.set(1))

  <FormDialog title="Log a take" on.close={on.close()}>
    <form
      edits={edit @draft}
      key="new take"
      on.submit={
        id = await Server.takes.add(form)
        router.push("/takes/{id}")
      }
    >
      <TakeFields details={edit @draft}/>
      <FormButtons submit="Add take" on.cancel={on.close()}/>
    </form>
  </FormDialog>
}

// The server decides when the editor is asked. It refuses a new first frame that has no new start,
// and the question then opens inside the form. Answering sends the form again, with the answer.
pub view EditTakeDialog(logged: LoggedTake, on.close) {
  var draft = Draft.of(logged.details)
  var asked: StartQuestion? = none

  <FormDialog title="Edit this take" on.close={on.close()}>
    <form
      edits={edit @draft}
      key={logged.id}
      on.submit={
        @asked = none
        await Server.takes.update(logged.id, form) catch error {
          if error.code != needs_start_answer { fail error }

          // allow(unchecked-edit): this only asks, and saves nothing.
          @asked = await Server.takes.ask_about_start(logged.id, form)
          return
        }

        on.close()
      }
    >
      <TakeFields details={edit @draft}/>
      <FormButtons submit="Save" on.cancel={on.close()}/>
      if @asked is some(question) {
        <StartDialog question={question} on.close={@asked = none}/>
      }
    </form>
  </FormDialog>
}

// The button that's pressed is the form's `answer` field, so Save itself never sends one.
view StartDialog(question: StartQuestion, on.close) {
  live kept = question.kept.label()
  live title = if question.moved is none {
    "Keep the start timecode?"
  } else {
    "Move the start timecode too?"
  }

  <AlertDialog aria-label={@title} on.close={on.close()}>
    <div class="stack">
      <h2>{@title}</h2>
      if question.moved is some(moved) {
        <p>
          "If you're dropping frames or adding earlier ones, move the start to {moved.label()}. "
          "Every frame then keeps its timecode."
        </p>
        <p>"If you're only renumbering the frames, keep {@kept}."</p>
      } else {
        <p>"The start can't move with the first frame, since that gives no possible timecode."</p>
        <p>
          "If you keep {@kept}, each frame number gets a different timecode. "
          "That's right if you're only renumbering the frames."
        </p>
      }
      <footer class="row choices">
        <button type="button" on.click={on.close()}>"Cancel"</button>
        <button name="answer" value="keep">"Keep {@kept}"</button>
        if question.moved is some(moved) {
          <input type="hidden" name="answer.move.hours" value={moved.hours}/>
          <input type="hidden" name="answer.move.minutes" value={moved.minutes}/>
          <input type="hidden" name="answer.move.seconds" value={moved.seconds}/>
          <input type="hidden" name="answer.move.frames" value={moved.frames}/>
          <button name="answer" value="move">"Move to {moved.label()}"</button>
        }
      </footer>
    </div>
  </AlertDialog>
}

view TakeFields(edit details: Draft<TakeDetails>) {
  <Field label="Name" value={edit @details.name} required autofocus autocomplete="off"/>
  <SpanFields span={edit @details.frames}/>
  <Field label="Start timecode" value={edit @details.start} autocomplete="off"/>
  <p class="muted">"That's the timecode of its first frame, which an edit list counts from."</p>
}

pub view NewAppearanceForm(logged: LoggedTake, everyone: [CastMember]) {
  var chosen = List<combobox.Option>()
  var search = ""
  var draft = Draft<Span>.blank()
  live options = everyone
    .filter(member => text_search.contains(member.name, @search))
    .map(member => combobox.Option { value: member.id, label: name_and_address(member) })

  <form
    class="card"
    edits={edit @draft}
    key={logged.id}
    on.submit={
      // Whoever is still in the box would be left out, and their frames would count as cleared.
      if not unicode.trim(@search).is_empty() {
        fail calls.invalid("Pick this name from the list, or clear it.", field: "people")
      }

      await Server.appearances.add(logged.id, form)
      form.reset()
      @chosen = []
    }
  >
    <fieldset name="people" class="stack labeled">
      <label for="who">"Who appears"</label>
      <combobox.MultiSelect
        id="who"
        name="people"
        placeholder="Type a name"
        chosen={@chosen}
        options={@options}
        no_options="Nobody in the cast has that name."
        on.search={@search = value}
        on.change={@chosen = value}
      />
    </fieldset>
    <SpanFields span={edit @draft}/>
    <footer>
      <button type="button" class="ghost" on.click={@draft.set(logged.details.frames)}>
        "Whole take"
      </button>
      <button class="primary">"Log appearance"</button>
    </footer>
  </form>
}

pub view EditAppearanceDialog(appearance: LoggedAppearance, name: Str, on.close) {
  var draft = Draft.of(appearance.frames)

  <FormDialog title="Where {name} appears" on.close={on.close()}>
    <form
      edits={edit @draft}
      key={appearance.id}
      on.submit={
        await Server.appearances.update(appearance.id, form)
        on.close()
      }
    >
      <SpanFields span={edit @draft}/>
      <FormButtons submit="Save" on.cancel={on.close()}/>
    </form>
  </FormDialog>
}
