// The parts that forms share.
import editing { Draft }
import widgets/dialog { Dialog }
import ../../share/frames { Span }

// An input and its label. If what's typed is refused, Stet puts the reason after the label, inside
// the div.
pub view Field(label: Str, ...input) {<div><label>{label} <input .../></label></div>}

pub view SpanFields(edit span: Draft<Span>) {
  <fieldset class="pair" form-part={edit @span}>
    <Field label="First frame" inputmode="numeric" value={edit @span.first} required/>
    <Field label="Last frame" inputmode="numeric" value={edit @span.last} required/>
  </fieldset>
}

pub view FormDialog(title: Str, on.close, children: view(), ...Dialog) {
  <Dialog aria-label={title} on.close={on.close()} ...>
    <div class="stack">
      <h2>{title}</h2>
      children()
    </div>
  </Dialog>
}

pub view FormButtons(submit: Str, on.cancel) {
  <footer>
    <button type="button" on.click={on.cancel()}>"Cancel"</button>
    <button class="primary">{submit}</button>
  </footer>
}
