// Ties together what different queries have sent.
import ../../share/clearance { Sighting }
import ../../share/frames { Span }
import ../../src/cast { CastMember }
import ../../src/overview { Overview }
import ../../src/takes { LoggedTake }

// One query's result may be a moment behind another's, so the person may not be listed yet.
pub fn name_of(everyone: [CastMember], id: Str) -> Text {
  everyone.first_where(member => member.id == id)?.name else "Someone"
}

// For wherever an editor gives frames to someone. A stranger can join under a performer's name, or
// one that looks like it, but not with their address.
pub fn name_and_address(member: CastMember) -> Text {
  address: Text = " ({member.email else return member.name})"
  "{member.name.strip_suffix(address) else member.name}{address}"
}

pub fn sightings_in(logged: LoggedTake) -> List<Sighting> {
  logged.appearances.map(it => Sighting { person_id: it.person_id, frames: it.frames })
}

// All the frames of the cut, or none if it's empty.
pub fn whole_cut(cut: Overview) -> Span? {
  Span { first: 1, last: try cut.pieces.last()?.place.last }
}

// Says where these frames of the cut come from, with a take's name and frames for each shot. Black
// comes from nowhere.
pub fn sources(cut: Overview, frames: Span) -> List<Text> {
  pieces = cut.pieces.filter(placed => placed.place.overlap(frames) is not none)
  pieces.flat_map(placed => placed.shots()).filter_map(placed => {
    part = try placed.place.overlap(frames)
    "{placed.take_name}: {part.shifted(placed.shot.frames.first - placed.place.first).label()}"
  })
}

pub fn spans_label(spans: [Span]) -> Text { spans.map(span => span.label()).join(", ") }
