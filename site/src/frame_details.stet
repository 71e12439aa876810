// What's in one frame of the cut.
import ../../share/frames { covers, Span }
import ../../share/timecode { timecode }
import ../../src/overview { Overview }
import ./lookups { sources }
import ./person { PersonWithPermission }

pub view FrameDetails(cut: Overview, frame: Int) {
  live tracks = cut.on_screen.filter(track => covers(track.spans, frame))
  live people = cut.everyone.filter(member => @tracks.any(track => track.person_id == member.id))
  live takes = sources(cut, Span { first: frame, last: frame })

  <div class="frame-details">
    <div class="lines where">
      <strong>{timecode(frame, cut.frame_rate)}</strong>
      <small class="muted">
        {if @takes.is_empty() { "Black" } else { @takes.join("; ") }}
      </small>
    </div>
    if @people.is_empty() { <p class="muted">"Nobody is logged in this frame."</p> }
    for member in @people { <PersonWithPermission member={member}/> }
  </div>
}
