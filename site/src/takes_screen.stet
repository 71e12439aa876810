// The list of filmed takes.
import fields
import icons { Icon }
import extra/data_table
import ../../src/cast { CastMember }
import ../../src/takes { LoggedTake, TakeDetails }
import ./layout { Shell }
import ./take_forms { NewTakeDialog }

data TakeRow { id: Text, name: Text, frames: Text, length: Int, people: Text }

TakeRow is fields.Fields

fn TakeRow.new(logged: LoggedTake, everyone: [CastMember]) -> TakeRow {
  TakeDetails { name, frames, start: _ } = logged.details
  appearing = everyone.filter(member => logged.appearances.any(it => it.person_id == member.id))
  people = appearing.map(member => member.name).join(", ")
  TakeRow { id: logged.id, name, frames: frames.label(), length: frames.length(), people }
}

view TakesScreen() at "/takes" in Shell {
  live logged = await Server.takes.list()
  live everyone = await Server.cast.list()
  live rows = @logged.map(it => TakeRow(it, @everyone))
  live columns = [
    data_table.column("name", "Take", width: 240, cell_class: "wrap"),
    data_table.column("people", "Who appears", sortable: false, cell_class: "wrap"),
    data_table.column("frames", "Frames", sortable: false, width: 160),
    data_table.column("length", "Length", width: 96),
  ]
  live table = data_table.table(@rows, row => row.id, @columns, is_paged: false)
  var is_adding = false

  <title>"Takes"</title>
  <header>
    <hgroup><h1>"Takes"</h1><p>"What was filmed, and who appears in it."</p></hgroup>
    <button class="primary" on.click={@is_adding = true}>
      <Icon name={icons.plus}/>"Log a take"
    </button>
  </header>
  <data_table.DataTable table={@table} label="Takes" empty="No takes have been logged yet.">
    view cell(row, field) {
      match field {
        "name" => <a class="row-link" href="/takes/{row.id}"><strong>{row.name}</strong></a>
        "people" if row.people.is_empty() => <span class="muted">"Nobody is logged"</span>
        else => "{@table.cell_text(row, field)}"
      }
    }
  </data_table.DataTable>
  if @is_adding { <NewTakeDialog on.close={@is_adding = false}/> }
}
