// The log of filmed takes, which editors keep.
import calls { Edit, Seen }
import unicode
import server/backend { Staff, Tx }
import ../share/frames { possible_frames, Span }
import ../share/start_question { needs_start_answer, StartAnswer, StartQuestion }
import ../share/timecode { Timecode }
import ./access
import ./appearances { LoggedAppearance }
import ./direction { without_direction }
import ./footage { Take, TakeName }
import ./meaning { frames_to, is_logged_at, keeps_the_log, saves_its_removals }
import ./removals
import ./state { State }

// What an editor types about a take.
pub data TakeDetails { name: TakeName, frames: Span, start: Text = "00:00:00:00" }
  where frames.is_within(possible_frames), "Frame numbers go from 0 to 9,999,999."

pub data LoggedTake { key id: Text, details: TakeDetails, appearances: List<LoggedAppearance> }

fn TakeDetails.new(saved: Take) -> TakeDetails {
  TakeDetails { name: saved.shown_name(), frames: saved.frames, start: saved.start.label() }
}

fn describe(db: State, editor: Staff, id: Str) -> LoggedTake {
  details = TakeDetails(access.filmed(db, editor, id))
  logged = access.appearances_in(db, editor, id).map(((key, saved)) => LoggedAppearance(key, saved))
  LoggedTake { id, details, appearances: logged.sorted_by(it => it.frames.first) }
}

export query list(editor: Staff, db: State) -> List<LoggedTake> {
  access.take_ids(db, editor).map(id => describe(db, editor, id))
}

export query one(editor: Staff, db: State, id: Text) -> LoggedTake { describe(db, editor, id) }

// Returns the new take's id.
export mutation add(_editor: Staff, edit db: State, edit tx: Tx, details: TakeDetails) -> Text {
  id = tx.new_id()
  check_name(db, id, details.name)
  db.takes.insert(id, Take(details.name, details.frames, start: read_start(db, details.start)))
  id
}

// An edit that changes the first frame and gives no new start is refused until it has an `answer`.
export mutation update(
  editor: Staff,
  edit db: State,
  id: Text,
  answer: StartAnswer?,
  change: Edit<TakeDetails>,
) -> TakeDetails {
  claim keeps_the_log(old db, db)
  claim identical(db, State { ..old db, takes: db.takes })
  claim if succeeds {
    (old db).takes.row(id) is some(before)
      and db.takes.row(id) is some(after)
      and starts_as_chosen(db, before, after, change.over(TakeDetails(before)).start, answer)
  }

  was = access.filmed(db, editor, id)
  details = change.over(TakeDetails(was))
  check_name(db, id, details.name)
  if db.frames_in_use(id).first_where(it => not it.is_within(details.frames)) is some(used) {
    fail calls.invalid(
      "The take has to keep frames {used.label()}, which are logged or in the cut."
    )
  }

  start = match new_start(db, was, details.start) {
    some(given) => given
    none if details.frames.first == was.frames.first => was.start
    none => answered_start(question_for(db, was, details), answer)
  }

  saved = Take(details.name, details.frames, start: start)
  db.takes.put(id, saved)
  TakeDetails(saved)
}

// Returns none if the editor has left the start alone, or has typed the same one again.
fn new_start(db: State, was: Take, typed: Str) -> Timecode? {
  // A new frame rate may have made the old start impossible, which mustn't stop other edits.
  if typed == was.start.label() { return none }

  start = read_start(db, typed)
  if start == was.start { none } else { start }
}

// What to ask an editor whose edit needs an answer.
export query ask_about_start(
  editor: Staff,
  db: State,
  id: Text,
  details: TakeDetails,
) -> StartQuestion {
  question_for(db, access.filmed(db, editor, id), details)
}

fn question_for(db: State, was: Take, details: TakeDetails) -> StartQuestion {
  dropped = details.frames.first - was.frames.first
  StartQuestion { kept: was.start, moved: was.start.shifted(dropped, db.video.frame_rate) }
}

// A move that was offered at another frame rate no longer counts.
fn answered_start(question: StartQuestion, answer: StartAnswer?) -> Timecode {
  match answer {
    some(:keep) => question.kept
    some(:move(shown)) if shown == question.moved => shown
    else => fail calls.invalid("Choose whether the start timecode moves with the first frame.")
      .with_code(needs_start_answer)
  }
}

// Deletes the take's appearances too.
export mutation delete(editor: Staff, edit db: State, edit tx: Tx, seen: Seen<LoggedTake>) {
  // Nobody is taken out of a take that the cut uses, or out of any other.
  claim if succeeds {
    every key: Text {
      piece = (old db).pieces.row(key)
      piece?.take_id != seen.value.id and piece?.outgoing?.take_id != seen.value.id
    }
  }

  claim every key: Text {
    was = (old db).appearances.row(key)
    was?.take_id == seen.value.id or db.appearances.row(key) == was
  }

  claim if succeeds { saves_its_removals(old db, db, tx.now, tx.user_id, none) }

  id = seen.value.id
  seen.check_unchanged(describe(db, editor, id))
  if db.is_in_cut(id) {
    fail calls.invalid("This take is in the cut. Remove its pieces first.")
  }

  logged = access.appearances_in(db, editor, id)
  was = logged.map(row => row.1)
  for (key, _) in logged { db.appearances.remove(key) }
  prove every take_id: Text, person_id: Text, frame: Int {
    removals.is_lost(db, was, take_id, person_id, frame)
      == (is_logged_at(old db, take_id, person_id, frame)
        and not is_logged_at(db, take_id, person_id, frame))
  }

  removals.record(edit db, editor, tx, was)
  if db.is_in_use(id) { panic("nothing refers to the take by now") }
  db.takes.remove(id)
}

fn read_start(db: State, typed: Str) -> Timecode {
  if typed.is_blank() { return Timecode {} }

  start = Timecode.read(typed.trim())
    else fail calls.invalid("Enter a timecode such as 10:00:00:00.", field: "start")
  rate = db.video.frame_rate
  if start.elapsed(rate) is none {
    fail calls.invalid("{start.label()} is impossible at {rate} fps.", field: "start")
  }

  start
}

// This goes by the name as it will be shown.
fn check_name(db: State, id: Str, typed: Str) {
  if unicode.name_key(without_direction(typed)).is_empty() {
    fail calls.invalid("Name the take.", field: "name")
  }

  for (other_id, other) in access.takes_called(db, typed) {
    if other_id != id {
      fail calls.invalid("There's already a take called “{other.shown_name()}”.", field: "name")
    }
  }
}

// ## What the claims mean

// Whether a take has the new start that was typed. With none, an edit list has to find each frame
// at the same timecode as before, unless the editor has chosen to keep the start.
spec fn starts_as_chosen(
  db: State,
  before: Take,
  after: Take,
  typed: Str,
  answer: StartAnswer?,
) -> Bool {
  entered: Timecode? = if typed.is_blank() { Timecode {} } else { Timecode.read(typed.trim()) }
  if typed != before.start.label() and entered != before.start { return after.start == entered }
  if answer is some(:keep) { return after.start == before.start }

  every frame in after.frames.first..=after.frames.last {
    frames_to(db, after.start) + frame - after.frames.first
      == frames_to(db, before.start) + frame - before.frames.first
  }
}
