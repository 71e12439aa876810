// The uncleared stretches of one use, in words, and the people who could clear them.
import fields
import extra/data_table
import ../../share/frames { count_frames, Span }
import ../../share/timecode { timecode }
import ../../src/overview { Overview, Timeline }
import ./answers { AnswerBadge }
import ./lookups { name_of, sources, spans_label }
import ./person { Person }

data StretchRow {
  frames: Span,
  timecodes: Text,
  length: Int,
  missing: List<Text>,
  sources: List<Text>,
}

StretchRow is fields.Fields

fn stretch_rows(cut: Overview, timeline: Timeline) -> List<StretchRow> {
  timeline.stretches.map(stretch => {
    frames = stretch.frames
    StretchRow {
      frames,
      timecodes: "{timecode(frames.first, cut.frame_rate)} – {timecode(frames.last, cut.frame_rate)}",
      length: frames.length(),
      missing: stretch.missing.map(track => {
        name = name_of(cut.everyone, track.person_id)
        if track.spans == [frames] { name } else { "{name} ({spans_label(track.spans)})" }
      }),
      sources: sources(cut, frames),
    }
  })
}

pub view StretchTable(cut: Overview, timeline: Timeline, on.pick: Span) {
  live columns = [
    data_table.column("timecodes", "Cut frames"),
    data_table.column("missing", "Missing", sortable: false, cell_class: "wrap"),
    data_table.column("sources", "Take frames", sortable: false, cell_class: "wrap"),
    data_table.column("length", "Length", width: 96),
  ]
  live table = data_table.table(
    stretch_rows(cut, timeline),
    row => row.frames.label(),
    @columns,
    is_paged: false,
  )

  <data_table.Table table={@table} label="Uncleared stretches">
    view cell(row, field) {
      match field {
        "timecodes" => <div class="lines">
          <button class="link" data-tip="Show on the timeline" on.click={on.pick(row.frames)}>
            <strong>{row.frames.label()}</strong>
          </button>
          <small class="muted">{row.timecodes}</small>
        </div>
        "missing" => <Lines lines={row.missing} class="missing"/>
        "sources" => <Lines lines={row.sources} class="sources"/>
        else => "{@table.cell_text(row, field)}"
      }
    }
  </data_table.Table>
}

view Lines(lines: [Text], ...div) {
  <div class="lines" ...>
    for i, line in lines key i { <span>{line}</span> }
  </div>
}

fn frames_held_up(timeline: Timeline, person_id: Str) -> Int {
  tracks = timeline.stretches.flat_map(stretch => stretch.missing)
  count_frames(tracks.filter(it => it.person_id == person_id).flat_map(it => it.spans))
}

// Those who hold up the most frames come first.
pub view MissingPeople(cut: Overview, timeline: Timeline) {
  live totals = cut.everyone
    .map(member => (copy member, frames_held_up(timeline, member.id)))
    .filter(total => total.1 > 0)
    .sorted_by(total => -total.1)

  <ul class="list missing-people">
    for (member, frames) in @totals key member.id {
      <li>
        <Person member={member} detail={frames.with_noun("frame", "frames")}/>
        <AnswerBadge answer={member.permission.answer(timeline.use)}/>
      </li>
    }
  </ul>
}
