// Where one person appears. They and the editors see the same thing.
import fields
import extra/data_table
import ../../share/frames { count_frames, Span }
import ../../share/timecode { FrameRate, timecode }
import ../../src/screen_time { ScreenTime, TakePart }
import ./lanes { Bar, Lane, Lanes }
import ./lookups { spans_label }

pub view Whereabouts(time: ScreenTime, rate: FrameRate, was_logged: Bool = false) {
  if time.whole_cut is some(whole) {
    <InTheCut spans={time.in_cut} whole={whole} rate={rate}/>
  } else if time.takes.is_empty() {
    <p class="empty">
      if was_logged { "No longer logged in any take." } else { "Not logged in any take yet." }
    </p>
  } else {
    <p>"Filmed, but not in the cut as it stands."</p>
  }
  if not time.takes.is_empty() { <PartTable parts={time.takes}/> }
}

view InTheCut(spans: [Span], whole: Span, rate: FrameRate) {
  live count = count_frames(spans)
  live seconds = (F64(@count) * 100.0 / F64(rate)).round() / 100.0

  <div class="card stack dark suite">
    <p>
      "On screen for {@count.with_commas()} of the cut's {whole.length().with_commas()} frames, which is {@seconds} seconds."
    </p>
    <Lanes shown={whole} aria-label="The cut">
      <Lane name="On screen">
        for span in spans key span.first {
          <Bar frames={span} shown={whole} tip="Frames {span.label()}"/>
        }
      </Lane>
    </Lanes>
    <ul class="row moments">
      for span in spans key span.first {
        <li class="badge">"{span.label()}, from {timecode(span.first, rate)}"</li>
      }
    </ul>
  </div>
}

// Two takes from older data can be shown under one name, so rows go by their place.
data PartRow { place: Int, name: Text, logged: Text, kept: Text }

PartRow is fields.Fields

view PartTable(parts: [TakePart]) {
  live rows = List.filled_by(parts.size, place => {
    TakePart { name, logged, kept } = parts[place]
    PartRow {
      place,
      name,
      logged: spans_label(logged),
      kept: if kept.is_empty() { "None" } else { spans_label(kept) },
    }
  })

  live columns = [
    data_table.column("name", "Take", sortable: false),
    data_table.column("logged", "Frames filmed", sortable: false, cell_class: "wrap"),
    data_table.column("kept", "Kept in the cut", sortable: false, cell_class: "wrap"),
  ]
  live table = data_table.table(@rows, row => "{row.place}", @columns, is_paged: false)

  <data_table.Table table={@table} label="Takes"/>
}
