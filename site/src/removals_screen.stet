// The editors' list of all the frames that have left someone's log.
import fields
import locale
import extra/data_table
import ../../src/removals { ListedRemoval }
import ./layout { Shell }
import ./lookups { spans_label }

data RemovalRow {
  number: Int,
  person: Text,
  take_name: Text,
  frames: Text,
  identified_as: Text?,
  editor: Text,
  at: Text,
}

RemovalRow is fields.Fields

fn RemovalRow.new(removal: ListedRemoval) -> RemovalRow {
  RemovalRow {
    number: removal.number,
    person: removal.person,
    take_name: removal.lost.take_name,
    frames: spans_label(removal.lost.frames),
    identified_as: removal.identified_as,
    editor: removal.editor,
    at: locale.date_time(removal.lost.at),
  }
}

view RemovalsScreen() at "/removals" in Shell {
  live all = await Server.removals.list()
  live rows = @all.map(removal => RemovalRow(removal))
  live columns = [
    data_table.column("person", "Who", sortable: false, cell_class: "wrap", also_shows: [
      "identified_as",
    ]),
    data_table.column("take_name", "Take", sortable: false, cell_class: "wrap"),
    data_table.column("frames", "Frames lost", sortable: false, cell_class: "wrap"),
    data_table.column("editor", "Editor", sortable: false, cell_class: "wrap"),
    data_table.column("at", "When", sortable: false, cell_class: "wrap"),
  ]
  live table = data_table.table(@rows, row => "{row.number}", @columns)

  <title>"Removals"</title>
  <header>
    <hgroup>
      <h1>"Removals"</h1>
      <p>"Frames that have left someone's log, newest first. Nobody can alter or erase these."</p>
    </hgroup>
  </header>
  <data_table.DataTable table={@table} label="Removals" empty="No frames have left anyone's log.">
    view cell(row, field) {
      if field == "person" and row.identified_as is some(name) {
        <div class="lines">
          <span>{row.person}</span><small class="muted">"Identified as {name}"</small>
        </div>
      } else {
        "{@table.cell_text(row, field)}"
      }
    }
  </data_table.DataTable>
}
