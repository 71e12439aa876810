// What a performer sees of the frames that have left their log.
import fields
import locale
import extra/data_table
import ../../src/removals { LostFrames }
import ./lookups { spans_label }

data LostRow { place: Int, take_name: Text, frames: Text, at: Text }

LostRow is fields.Fields

pub view OwnRemovals(removals: [LostFrames]) {
  live rows = List.filled_by(removals.size, place => {
    LostFrames { at, take_name, frames } = removals[place]
    LostRow { place, take_name, frames: spans_label(frames), at: locale.date_time(at) }
  })

  live columns = [
    data_table.column("take_name", "Take", sortable: false, cell_class: "wrap"),
    data_table.column("frames", "Frames removed", sortable: false, cell_class: "wrap"),
    data_table.column("at", "When", sortable: false),
  ]
  live table = data_table.table(@rows, row => "{row.place}", @columns, is_paged: false)

  <section>
    <h2>"Removed from your log"</h2>
    <p class="muted">
      "An editor took these frames out of your log. Your answers only count where you're logged, so tell the editors if you can still be seen in them."
    </p>
    <data_table.Table table={@table} label="Your removals"/>
  </section>
}
