// Turns an edit list's events into pieces of the logged takes, which editors call conforming.
import unicode
import ../share/frames { Span }
import ../share/pieces { Shot }
import ../share/timecode { Timecode }
import ./direction { without_direction }
import ./edit_list { EditList, Event, Fault }
import ./footage { Piece, Take }
import ./state { State }

// It has one reason for each faulty line, in order.
pub data FaultyList { faults: List<Fault> }

// Returns the pieces in the order that they play.
pub fn conform(db: State, list: EditList) -> List<Piece> {
  var placings = List<Placing>(), faults = copy list.faults
  for i, event in list.events {
    placing = place(db, event, list.events.get(i - 1)) catch fault {
      faults.push(fault)
      continue
    }

    placings.push(placing)
  }

  if not faults.is_empty() { fail FaultyList { faults: first_of_each_line(faults) } }
  lay_out(placings)
}

fn first_of_each_line(faults: [Fault]) -> List<Fault> {
  var lines = Set<Int>(), kept = List<Fault>()
  for fault in faults {
    if lines.add(fault.line) { kept.push(fault) }
  }

  kept.sorted_by(fault => fault.line)
}

// What one event puts in the cut, from `start` frames after 00:00:00:00.
data Placing { start: Int, length: Int, own: Shot?, outgoing: Shot? }

fn lay_out(placings: [Placing]) -> List<Piece> {
  var pieces = List<Piece>(), end = placings.first()?.start else 0
  for Placing { start, length, own, outgoing } in placings {
    if start > end {
      gap = Span { first: 1, last: start - end }
      pieces.push(Piece { take_id: none, frames: gap, position: pieces.size })
    }

    if length > 0 {
      frames = own?.frames else Span { first: 1, last: length }
      pieces.push(Piece { take_id: own?.take_id, frames, position: pieces.size, outgoing })
    }

    end = start + length
  }

  pieces
}

fn place(db: State, event: Event, previous: Event?) -> Placing {
  if event.transition is :other {
    fail event.fault("Only cuts and dissolves can be imported, and not a wipe or a key.")
  }

  (source_in, source_out) =
    (elapsed(db, event, event.source_in), elapsed(db, event, event.source_out))
  (start, end) = (elapsed(db, event, event.record_in), elapsed(db, event, event.record_out))
  if source_out < source_in or end < start { fail event.fault("An out comes before its in.") }

  (length, source_length) = (end - start, source_out - source_in)
  if source_length != length {
    fail event.fault("The source and record lengths differ: {source_length} and {length} frames.")
  }

  if previous?.record_out.elapsed(db.video.frame_rate) is some(ended) and start < ended {
    fail event.fault("This overlaps the event before.")
  }

  own = shot(db, event, source_in, length, needed_by: event)
  Placing { start, length, own, outgoing: play_on(db, event, previous, length) }
}

// Returns the frames that play on over the start of an event's piece.
fn play_on(db: State, event: Event, previous: Event?, piece_length: Int) -> Shot? {
  :dissolve(length) = event.transition else return none
  if previous is some(first)
      and first.transition is :cut
      and first.number == event.number
      and first.record_out == event.record_in {
    if length > piece_length {
      fail event.fault("The dissolve is longer than its incoming piece.")
    }

    return shot(db, first, elapsed(db, first, first.source_out), length, needed_by: event)
  }

  fail event.fault("A dissolve has to follow a C with the same number, which ends where it starts.")
}

// Returns `length` frames of an event's take, from `source` frames after 00:00:00:00. That's none
// if it's black, or if there are no frames.
fn shot(db: State, event: Event, source: Int, length: Int, needed_by: Event) -> Shot? {
  (take_id, filmed) = find_take(db, event, try event.take_name)
  (name, rate) = (filmed.shown_name(), db.video.frame_rate)
  start = filmed.start.elapsed(rate) else fail event.fault(
    "“{name}” starts at {filmed.start.label()}, which is impossible at {rate} fps."
  )
  if length == 0 { return none }

  first = filmed.frames.first + source - start
  frames = Span { first, last: first + length - 1 }
  if frames.first < filmed.frames.first {
    fail needed_by.fault("“{name}” only starts at {filmed.start.label()}.")
  }

  if frames.last > filmed.frames.last {
    missing = max(frames.first, filmed.frames.last + 1)
    fail needed_by.fault("“{name}” has no frame {missing}.")
  }

  Shot { take_id, frames }
}

fn find_take(db: State, event: Event, name: Str) -> (Text, Take) {
  var found = takes_called(db, name)
  if found.is_empty() { found = takes_called(db, name.cut_last('.').0) }

  match found {
    [only] => only
    [] => fail event.fault("There's no take called “{without_direction(name)}”.")
    // Older data may have two that are shown alike.
    else => fail event.fault("Two takes are called “{found[0].1.shown_name()}”. Rename one.")
  }
}

fn takes_called(db: State, name: Str) -> List<(Text, Take)> {
  db.takes.all_with_key(it => it.shown_name, unicode.name_key(without_direction(name))).to_list()
}

// How many frames one of the event's timecodes is after 00:00:00:00.
fn elapsed(db: State, event: Event, timecode: Timecode) -> Int {
  rate = db.video.frame_rate
  timecode.elapsed(rate) else fail event.fault("{timecode.label()} is impossible at {rate} fps.")
}
