// Works out who is on screen in each frame of the cut, and which stretches aren't cleared.
import ./frames { are_joined, covers, join, Span }

// Someone who is on screen for some frames, of a take or of the cut.
pub data Sighting { person_id: Text, frames: Span }

// `frames` are those that a piece keeps of a take, and `logged` has everyone who appears anywhere
// in that take.
pub data Layer { frames: Span, logged: List<Sighting> }

// A piece of the cut. Its layers all begin at its first frame. Black has none, and a dissolve adds
// one.
pub data Clip { length: Int, layers: List<Layer> }

// One person's frames, in order and joined.
pub data Track { key person_id: Text, spans: List<Span> }

// A run of uncleared frames in the cut, and whose permission is missing in which of them.
pub data Stretch { frames: Span, missing: List<Track> }

// Returns the stretches of the cut that show anyone but the people in `agreed`.
pub fn uncleared(cut: [Clip], agreed: [Text]) -> List<Stretch> {
  // A frame is marked exactly when it shows someone who hasn't agreed.
  claim every frame: Int {
    is_marked(result, frame) == any id: Text { shows(cut, id, frame) and not agreed.has(id) }
  }

  // The stretches are in order, with at least one cleared frame between each two.
  claim every i in 1..result.size { result[i - 1].frames.last + 1 < result[i].frames.first }

  // Each stretch gives the exact frames of each person who is missing in it.
  claim every stretch in result {
    every id: Text, frame: Int {
      is_tracked(stretch.missing, id, frame)
        == (stretch.frames.has(frame) and shows(cut, id, frame) and not agreed.has(id))
    }
  }

  // It lists each of them once, with their frames in order and joined.
  claim every stretch in result { are_tidy(stretch.missing) }

  // Nobody is chased for a permission that they've given.
  claim every stretch in result {
    every track in stretch.missing {
      not agreed.has(track.person_id) and not track.spans.is_empty()
    }
  }

  missing = on_screen(cut).filter(sighting => not agreed.has(sighting.person_id))
  join(missing.map(sighting => sighting.frames))
    .map(span => Stretch { frames: span, missing: tracks(trim(missing, span)) })
}

// Returns who is on screen when, in the cut's frame numbers.
pub fn on_screen(cut: [Clip]) -> List<Sighting> {
  claim every id: Text, frame: Int { is_sighted(result, id, frame) == shows(cut, id, frame) }

  var sightings = List<Sighting>(), start = 1
  for clip in cut {
    sightings.append(clip.sightings_from(start))
    start += clip.length
  }

  sightings
}

fn Clip.sightings_from(self, start: Int) -> List<Sighting> {
  claim every id: Text, frame: Int {
    is_sighted(result, id, frame) == clip_shows(self, id, frame - start)
  }

  @layers.flat_map(layer => shift(trim(layer.logged, layer.frames), start - layer.frames.first))
}

// Keeps only what lies within `kept`.
pub fn trim(sightings: [Sighting], kept: Span) -> List<Sighting> {
  claim every id: Text, frame: Int {
    is_sighted(result, id, frame) == (kept.has(frame) and is_sighted(sightings, id, frame))
  }

  sightings.filter_map(sighting => {
    Sighting { person_id: sighting.person_id, frames: try sighting.frames.overlap(kept) }
  })
}

fn shift(sightings: [Sighting], offset: Int) -> List<Sighting> {
  sightings.map(sighting => Sighting {
    person_id: sighting.person_id,
    frames: sighting.frames.shifted(offset),
  })
}

// Gathers each person's sightings.
pub fn tracks(sightings: [Sighting]) -> List<Track> {
  claim every id: Text, frame: Int {
    is_tracked(result, id, frame) == is_sighted(sightings, id, frame)
  }

  claim every track in result {
    track.spans.first() is some(span) and is_sighted(sightings, track.person_id, span.first)
  }

  claim are_tidy(result)

  var found = List<Track>()
  for done, sighting in sightings {
    invariant every track in found {
      every frame: Int {
        covers(track.spans, frame) == is_sighted(sightings, track.person_id, frame)
      }
    }

    invariant every earlier in sightings[..done] {
      found.any(track => track.person_id == earlier.person_id)
    }

    id = sighting.person_id
    if not found.any(track => track.person_id == id) {
      spans = frames_of(sightings, id)
      prove covers(spans, sighting.frames.first)
      found.push(Track { person_id: id, spans })
    }
  }

  found
}

pub fn frames_of(sightings: [Sighting], id: Str) -> List<Span> {
  claim every frame: Int { covers(result, frame) == is_sighted(sightings, id, frame) }
  claim are_joined(result)

  join(sightings.filter(sighting => sighting.person_id == id).map(sighting => sighting.frames))
}

// ## What the claims mean

// Whether this frame of the cut comes from a frame of a take in which this person is logged.
pub spec fn shows(cut: [Clip], id: Str, frame: Int) -> Bool {
  any i in 0..cut.size { clip_shows(cut[i], id, frame - 1 - total_length(cut[..i])) }
}

// The same for the frame that's `offset` frames after a piece's first.
pub spec fn clip_shows(clip: Clip, id: Str, offset: Int) -> Bool {
  any layer in clip.layers {
    take_frame = layer.frames.first + offset
    offset >= 0 and take_frame <= layer.frames.last and is_sighted(layer.logged, id, take_frame)
  }
}

pub spec fn total_length(cut: [Clip]) -> Int { cut.sum(clip => clip.length) }

pub spec fn is_sighted(sightings: [Sighting], id: Str, frame: Int) -> Bool {
  any sighting in sightings {
    sighting.person_id == id and sighting.frames.first <= frame <= sighting.frames.last
  }
}

pub spec fn is_tracked(people: [Track], id: Str, frame: Int) -> Bool {
  any track in people {
    track.person_id == id and any span in track.spans { span.first <= frame <= span.last }
  }
}

// Whether each person has one track, whose frames are in order and joined.
pub spec fn are_tidy(people: [Track]) -> Bool {
  every i in 0..people.size {
    are_joined(people[i].spans) and every j in 0..i { people[j].person_id != people[i].person_id }
  }
}

pub spec fn is_marked(stretches: [Stretch], frame: Int) -> Bool {
  any stretch in stretches { stretch.frames.first <= frame <= stretch.frames.last }
}
