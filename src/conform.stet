// Turns an edit list's events into pieces of the logged takes, which editors call conforming.
import ../share/frames { Span }
import ../share/pieces { Shot }
import ../share/timecode { Timecode }
import ./access
import ./direction { without_direction }
import ./edit_list { EditList, Event, Fault }
import ./footage { Piece, Take }
import ./meaning { frames_to, is_called, is_frame_at, length_of, plays }
import ./state { State }

// It has one reason for each faulty line, in order.
pub data FaultyList { faults: List<Fault> }

// Returns the pieces in the order that they play.
pub fn conform(db: State, list: EditList) -> List<Piece> {
  claim if succeeds {
    list.faults.is_empty() and is_cut_of(db, list.events, result)
  }

  claim if succeeds {
    are_numbered(result) and every piece in result { is_filmed(db, piece) }
  }

  var placings = List<Placing>(), faults = copy list.faults
  for i, event in list.events {
    invariant if faults.is_empty() {
      list.faults.is_empty() and are_placings_of(db, list.events[..i], placings)
    }

    placing = place(db, event, list.events.get(i - 1)) catch fault {
      faults.push(fault)
      continue
    }

    placings.push(placing)
  }

  if not faults.is_empty() { fail FaultyList { faults: first_of_each_line(faults) } }
  proof placings_put_the_same(db, list.events, placings)
  lay_out(placings)
}

fn first_of_each_line(faults: [Fault]) -> List<Fault> {
  var lines = Set<Int>(), kept = List<Fault>()
  for fault in faults {
    if lines.add(fault.line) { kept.push(fault) }
  }

  kept.sorted_by(fault => fault.line)
}

// What one event puts in the cut, from `start` frames after 00:00:00:00.
type Placing { start: Int, length: Int, own: Shot?, outgoing: Shot? }
  claim @length >= 0
  claim if @own is some(it) { it.frames.last - it.frames.first + 1 == @length }
  claim if @outgoing is some(it) { it.frames.last - it.frames.first + 1 <= @length }

fn lay_out(placings: [Placing]) -> List<Piece> {
  proved require every i in 1..placings.size {
    placings[i - 1].start + placings[i - 1].length <= placings[i].start
  }

  claim every frame: Int, take_id: Text, take_frame: Int {
    plays(result, frame, take_id, take_frame)
      == any_places(placings, placings.size, frame, take_id, take_frame)
  }

  claim if placings.last() is some(last) {
    length_of(result) == last.start + last.length - placings[0].start
  } else {
    result.is_empty()
  }

  claim are_numbered(result)
  claim every piece in result { comes_from(placings, piece) }

  var pieces = List<Piece>(), end = placings.first()?.start else 0
  for done, Placing { start, length, own, outgoing } in placings {
    invariant every frame: Int, take_id: Text, take_frame: Int {
      plays(pieces, frame, take_id, take_frame)
        == any_places(placings, done, frame, take_id, take_frame)
    }

    invariant length_of(pieces) == end - (placings.first()?.start else 0)
    invariant if done > 0 {
      end == placings[done - 1].start + placings[done - 1].length
    } else {
      pieces.is_empty()
    }

    if start > end {
      gap = Span { first: 1, last: start - end }
      pieces.push(Piece { take_id: none, frames: gap, position: pieces.size })
    }

    if length > 0 {
      frames = own?.frames else Span { first: 1, last: length }
      pieces.push(Piece { take_id: own?.take_id, frames, position: pieces.size, outgoing })
    }

    end = start + length
  }

  pieces
}

fn place(db: State, event: Event, previous: Event?) -> Placing {
  claim if succeeds { is_placing_of(db, event, previous, result) }

  if event.transition is :other {
    fail event.fault("Only cuts and dissolves can be imported, and not a wipe or a key.")
  }

  (source_in, source_out) =
    (elapsed(db, event, event.source_in), elapsed(db, event, event.source_out))
  (start, end) = (elapsed(db, event, event.record_in), elapsed(db, event, event.record_out))
  if source_out < source_in or end < start { fail event.fault("An out comes before its in.") }

  (length, source_length) = (end - start, source_out - source_in)
  if source_length != length {
    fail event.fault("The source and record lengths differ: {source_length} and {length} frames.")
  }

  if previous?.record_out.elapsed(db.video.frame_rate) is some(ended) and start < ended {
    fail event.fault("This overlaps the event before.")
  }

  own = shot(db, event, source_in, length, needed_by: event)
  Placing { start, length, own, outgoing: play_on(db, event, previous, length) }
}

// Returns the frames that play on over the start of an event's piece.
fn play_on(db: State, event: Event, previous: Event?, piece_length: Int) -> Shot? {
  :dissolve(length) = event.transition else return none
  if previous is some(first)
      and first.transition is :cut
      and first.number == event.number
      and first.record_out == event.record_in {
    if length > piece_length {
      fail event.fault("The dissolve is longer than its incoming piece.")
    }

    return shot(db, first, elapsed(db, first, first.source_out), length, needed_by: event)
  }

  fail event.fault("A dissolve has to follow a C with the same number, which ends where it starts.")
}

// Returns `length` frames of an event's take, from `source` frames after 00:00:00:00. That's none
// if it's black, or if there are no frames.
fn shot(db: State, event: Event, source: Int, length: Int, needed_by: Event) -> Shot? {
  proved require length >= 0
  claim if succeeds {
    every offset: Int, take_id: Text, take_frame: Int {
      shot_plays(result, offset, take_id, take_frame)
        == (0 <= offset < length and is_source(db, event, source + offset, take_id, take_frame))
    }
  }

  claim if succeeds {
    if result is some(it) {
      it.frames.last - it.frames.first + 1 == length and is_in_take(db, it.take_id, it.frames)
    }
  }

  (take_id, filmed) = find_take(db, event, try event.take_name)
  (name, rate) = (filmed.shown_name(), db.video.frame_rate)
  start = filmed.start.elapsed(rate) else fail event.fault(
    "“{name}” starts at {filmed.start.label()}, which is impossible at {rate} fps."
  )
  if length == 0 { return none }

  first = filmed.frames.first + source - start
  frames = Span { first, last: first + length - 1 }
  if frames.first < filmed.frames.first {
    fail needed_by.fault("“{name}” only starts at {filmed.start.label()}.")
  }

  if frames.last > filmed.frames.last {
    missing = max(frames.first, filmed.frames.last + 1)
    fail needed_by.fault("“{name}” has no frame {missing}.")
  }

  Shot { take_id, frames }
}

fn find_take(db: State, event: Event, name: Str) -> (Text, Take) {
  claim if succeeds {
    db.takes.row(result.0) == result.1
      and every id: Text { is_meant(db, name, id) == (id == result.0) }
  }

  var found = access.takes_called(db, name)
  if found.is_empty() { found = access.takes_called(db, name.cut_last('.').0) }

  match found {
    [only] => only
    [] => fail event.fault("There's no take called “{without_direction(name)}”.")
    // Older data may have two that are shown alike.
    else => fail event.fault("Two takes are called “{found[0].1.shown_name()}”. Rename one.")
  }
}

// How many frames one of the event's timecodes is after 00:00:00:00.
fn elapsed(db: State, event: Event, timecode: Timecode) -> Int {
  rate = db.video.frame_rate
  timecode.elapsed(rate) else fail event.fault("{timecode.label()} is impossible at {rate} fps.")
}

// ## What the claims mean

// Whether each frame of the cut shows exactly the take frames that the events put there, and it
// runs from the first event's record in to the last one's record out.
pub spec fn is_cut_of(db: State, events: [Event], cut: [Piece]) -> Bool {
  (every frame: Int, take_id: Text, take_frame: Int {
    plays(cut, frame, take_id, take_frame) == puts(db, events, frame, take_id, take_frame)
  })
    and if events.last() is some(last) {
      length_of(cut) == frames_to(db, last.record_out) - frames_to(db, events[0].record_in)
    } else {
      cut.is_empty()
    }
}

// Whether some event puts that frame of a take in this frame of the cut.
pub spec fn puts(db: State, events: [Event], frame: Int, take_id: Text, take_frame: Int) -> Bool {
  opaque

  any i in 0..events.size {
    offset = frames_to(db, events[0].record_in) + frame - 1 - frames_to(db, events[i].record_in)
    event_puts(db, events[i], events.get(i - 1), offset, take_id, take_frame)
  }
}

// The same for the frame that's `offset` frames after an event's record in.
spec fn event_puts(
  db: State,
  event: Event,
  previous: Event?,
  offset: Int,
  take_id: Text,
  take_frame: Int,
) -> Bool {
  opaque

  (0 <= offset < frames_to(db, event.record_out) - frames_to(db, event.record_in)
      and is_source(db, event, frames_to(db, event.source_in) + offset, take_id, take_frame))
    or (event.transition is :dissolve(length)
      and previous is some(first)
      and 0 <= offset < length
      and is_source(db, first, frames_to(db, first.source_out) + offset, take_id, take_frame))
}

// Whether this is the event's take, and its frame that's `source` frames after 00:00:00:00.
spec fn is_source(db: State, event: Event, source: Int, take_id: Text, take_frame: Int) -> Bool {
  event.take_name is some(name)
    and is_meant(db, name, take_id)
    and db.takes.row(take_id) is some(filmed)
    and take_frame - filmed.frames.first == source - frames_to(db, filmed.start)
}

spec fn is_meant(db: State, name: Str, take_id: Text) -> Bool {
  is_called(db, name, take_id)
    or (is_called(db, name.cut_last('.').0, take_id)
      and every id: Text { not is_called(db, name, id) })
}

pub spec fn are_numbered(cut: [Piece]) -> Bool {
  every i in 0..cut.size { cut[i].position == i }
}

pub spec fn is_filmed(db: State, piece: Piece) -> Bool {
  (if piece.take_id is some(take_id) { is_in_take(db, take_id, piece.frames) })
    and if piece.outgoing is some(it) { is_in_take(db, it.take_id, it.frames) }
}

spec fn is_in_take(db: State, take_id: Text, frames: Span) -> Bool {
  db.takes.row(take_id) is some(filmed)
    and filmed.frames.first <= frames.first
    and frames.last <= filmed.frames.last
}

// ## Steps on the way

proof fn placings_put_the_same(db: State, events: [Event], placings: [Placing]) {
  require are_placings_of(db, events, placings)

  claim every frame: Int, take_id: Text, take_frame: Int {
    any_places(placings, placings.size, frame, take_id, take_frame)
      == puts(db, events, frame, take_id, take_frame)
  }

  prove every frame: Int, take_id: Text, take_frame: Int {
    any_places(placings, placings.size, frame, take_id, take_frame)
      == puts(db, events, frame, take_id, take_frame)
  } by {
    same_in_one_frame(db, events, placings, frame, take_id, take_frame)
  }
}

proof fn same_in_one_frame(
  db: State,
  events: [Event],
  placings: [Placing],
  frame: Int,
  take_id: Text,
  take_frame: Int,
) {
  require are_placings_of(db, events, placings)

  claim any_places(placings, placings.size, frame, take_id, take_frame)
    == puts(db, events, frame, take_id, take_frame)

  prove every i in 0..events.size {
    offset = frames_to(db, events[0].record_in) + frame - 1 - frames_to(db, events[i].record_in)
    places(placings[i], placings[0].start + frame - 1 - placings[i].start, take_id, take_frame)
      == event_puts(db, events[i], events.get(i - 1), offset, take_id, take_frame)
  } by {
    same_at_any_offset(
      db,
      events[i],
      events.get(i - 1),
      placings[i],
      placings[0].start + frame - 1 - placings[i].start,
      take_id,
      take_frame,
    )
  }

  prove any_places(placings, placings.size, frame, take_id, take_frame)
      == puts(db, events, frame, take_id, take_frame) by {
    unfold puts(db, events, frame, take_id, take_frame)
  }
}

// An offset that a claim has worked out may be too large for `every offset: Int` to cover.
proof fn same_at_any_offset(
  db: State,
  event: Event,
  previous: Event?,
  placing: Placing,
  offset: Int,
  take_id: Text,
  take_frame: Int,
) {
  require is_placing_of(db, event, previous, placing)

  claim places(placing, offset, take_id, take_frame)
    == event_puts(db, event, previous, offset, take_id, take_frame)

  if offset < 0 or offset > Int.max_value() {
    prove not places(placing, offset, take_id, take_frame)
    prove not event_puts(db, event, previous, offset, take_id, take_frame)
  }
}

spec fn are_placings_of(db: State, events: [Event], placings: [Placing]) -> Bool {
  placings.size == events.size
    and every i in 0..events.size { is_placing_of(db, events[i], events.get(i - 1), placings[i]) }
}

spec fn is_placing_of(db: State, event: Event, previous: Event?, placing: Placing) -> Bool {
  placing.start == frames_to(db, event.record_in)
    and event.record_out.elapsed(db.video.frame_rate) == placing.start + placing.length
    and placing.start + placing.length == frames_to(db, event.record_out)
    and (if previous?.record_out.elapsed(db.video.frame_rate) is some(ended) {
      ended <= placing.start
    })
    and (if placing.own is some(it) { is_in_take(db, it.take_id, it.frames) })
    and (if placing.outgoing is some(it) { is_in_take(db, it.take_id, it.frames) })
    and every offset: Int, take_id: Text, take_frame: Int {
      places(placing, offset, take_id, take_frame)
        == event_puts(db, event, previous, offset, take_id, take_frame)
    }
}

// Whether one of the first `done` placings has that frame of a take in this frame of the cut.
spec fn any_places(
  placings: [Placing],
  done: Int,
  frame: Int,
  take_id: Text,
  take_frame: Int,
) -> Bool {
  any i in 0..min(done, placings.size) {
    places(placings[i], placings[0].start + frame - 1 - placings[i].start, take_id, take_frame)
  }
}

spec fn places(placing: Placing, offset: Int, take_id: Text, take_frame: Int) -> Bool {
  shot_plays(placing.own, offset, take_id, take_frame)
    or shot_plays(placing.outgoing, offset, take_id, take_frame)
}

spec fn shot_plays(shown: Shot?, offset: Int, take_id: Text, take_frame: Int) -> Bool {
  shown is some(it) and it.take_id == take_id and is_frame_at(it.frames, offset, take_frame)
}

spec fn comes_from(placings: [Placing], piece: Piece) -> Bool {
  (piece.take_id is none and piece.outgoing is none) or any placing in placings {
    piece.outgoing == placing.outgoing
      and piece.take_id == placing.own?.take_id
      and if placing.own is some(it) { piece.frames == it.frames }
  }
}
