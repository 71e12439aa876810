// The clearance report, as a spreadsheet to hand to a label or a broadcaster.
import csv
import ../../share/timecode { timecode }
import ../../src/overview { Overview }
import ./lookups { name_of, sources, spans_label }

// This asks the server afresh, since the screen may not have heard of a no that has just been
// given.
pub fn download_report() {
  cut = await Server.overview.get()
  Files.download(Files.from_bytes("clearance.csv", "text/csv", report(cut)))
}

// Gives a row for each uncleared stretch of each use.
fn report(cut: Overview) -> Text {
  var sheet =
    csv.Writer.for_people(',', [:words, :general, :general, :general, :general, :words, :words])
  sheet.write_row(["Use", "First frame", "Last frame", "From", "To", "Missing", "Take frames"])
  for timeline in cut.timelines {
    for stretch in timeline.stretches {
      frames = stretch.frames
      missing = stretch.missing.map(
        track => "{name_of(cut.everyone, track.person_id)} ({spans_label(track.spans)})"
      )
      sheet.write_row([
        timeline.use.title,
        "{frames.first}",
        "{frames.last}",
        timecode(frames.first, cut.frame_rate),
        timecode(frames.last, cut.frame_rate),
        missing.join("; "),
        sources(cut, frames).join("; "),
      ])
    }
  }

  // Without this mark, Excel wouldn't read the text as UTF-8.
  "\u{feff}{sheet.take_text()}"
}
