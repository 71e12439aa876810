// The clearance report, as a spreadsheet to hand to a label or a broadcaster.
import csv
import ../../share/clearance { Stretch }
import ../../share/frames { Span }
import ../../share/timecode { timecode }
import ../../src/overview { Overview }
import ./lookups { sources, spans_label }

// This asks the server afresh, since the screen may not have heard of a no that has just been
// given.
pub fn download_report() {
  cut = await Server.overview.get()
  Files.download(Files.from_bytes("clearance.csv", "text/csv", report(cut)))
}

fn report(cut: Overview) -> Text {
  var sheet =
    csv.Writer.for_people(',', [:words, :general, :general, :general, :general, :words, :words])
  sheet.write_row(["Use", "First frame", "Last frame", "From", "To", "Missing", "Take frames"])
  for Finding { use, frames, missing, take_frames } in findings(cut) {
    sheet.write_row([
      use,
      "{frames.first}",
      "{frames.last}",
      timecode(frames.first, cut.frame_rate),
      timecode(frames.last, cut.frame_rate),
      missing,
      take_frames,
    ])
  }

  // Without this mark, Excel wouldn't read the text as UTF-8.
  "\u{feff}{sheet.take_text()}"
}

// One row of the report.
data Finding { use: Text, frames: Span, missing: Text, take_frames: Text }

fn findings(cut: Overview) -> List<Finding> {
  // A broadcaster takes a report with no rows for a cleared cut.
  claim result.is_empty()
    == (cut.unlogged.is_empty()
      and every timeline in cut.timelines { timeline.stretches.is_empty() })

  uncleared = cut.timelines.flat_map(timeline => timeline.stretches.map(stretch => Finding {
    use: timeline.use.title,
    frames: stretch.frames,
    missing: who_is_missing(cut, stretch),
    take_frames: sources(cut, stretch.frames).join("; "),
  }))

  unlogged = cut.unlogged.map(placed => Finding {
    use: "All",
    frames: placed.place,
    missing: "Nobody is logged in this take",
    // The other side of a dissolve is left out, since someone may be logged in that.
    take_frames: "{placed.take_name}: {placed.shot.frames.label()}",
  })

  uncleared + unlogged
}

fn who_is_missing(cut: Overview, stretch: Stretch) -> Text {
  entries = stretch.missing.map(track => {
    name = cut.everyone.first_where(member => member.id == track.person_id)?.plain_name
      else panic("whoever is logged is in the cast")
    "{name} ({spans_label(track.spans)})"
  })

  entries.join("; ")
}
