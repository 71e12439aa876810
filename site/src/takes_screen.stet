// The list of filmed takes.
import editing { Draft }
import fields
import icons { Icon }
import extra/data_table
import ../../src/takes { LoggedTake, TakeDetails }
import ./forms { Field, FormButtons, FormDialog, SpanFields }
import ./layout { Shell }

data TakeRow { id: Text, name: Text, frames: Text, length: Int }

TakeRow is fields.Fields

fn TakeRow.new(logged: LoggedTake) -> TakeRow {
  TakeDetails { name, frames } = logged.details
  TakeRow { id: logged.id, name, frames: frames.label(), length: frames.length() }
}

view TakesScreen() at "/takes" in Shell {
  live logged = await Server.takes.list()
  live columns = [
    data_table.column("name", "Take"),
    data_table.column("frames", "Frames", sortable: false),
    data_table.column("length", "Length"),
  ]
  live table =
    data_table.table(@logged.map(it => TakeRow(it)), row => row.id, @columns, is_paged: false)
  var is_adding = false

  <title>"Takes"</title>
  <header>
    <hgroup><h1>"Takes"</h1><p>"What was filmed, and who appears in it."</p></hgroup>
    <button class="primary" on.click={@is_adding = true}>
      <Icon name={icons.plus}/>"Log a take"
    </button>
  </header>
  <data_table.DataTable table={@table} label="Takes" empty="No takes have been logged yet."/>
  if @is_adding { <NewTakeDialog on.close={@is_adding = false}/> }
}

view NewTakeDialog(on.close) {
  var draft = Draft<TakeDetails>.blank().preset((edit new) => new.frames.first.set(1))

  <FormDialog title="Log a take" on.close={on.close()}>
    <form
      edits={edit @draft}
      key="new take"
      on.submit={
        _ = await Server.takes.add(form)
        on.close()
      }
    >
      <Field label="Name" value={edit @draft.name} required autofocus/>
      <SpanFields span={edit @draft.frames}/>
      <FormButtons submit="Add take" on.cancel={on.close()}/>
    </form>
  </FormDialog>
}
