// These tests break each rule on purpose. The mutations never do, so nothing else would notice if a
// rule were weakened or removed.
import ../share/frames { span }
import ../share/permission { Permission, Use }
import ../share/pieces { Shot }
import ./edit_records { ImportStatus, Named }

const dance = Appearance { take_id: "roof", person_id: "ann", frames: span(10, 20) }
const opening = Piece { take_id: "street", frames: span(1, 50), position: 1 }

fn sample_state() -> State {
  var sample = State {}
  sample.takes.insert("roof", Take("Roof", span(1, 100)))
  sample.decisions.insert(("ann", 0), said_no("ann"))
  sample.decisions.insert(("flo", 998), said_no("flo"))
  sample.decisions.insert(("gus", 999), said_no("gus"))
  set_name(edit sample, "ann", "Ann")
  sample.appearances.insert("dance", dance)
  sample.takes.insert("street", Take("Street", span(1, 50)))
  sample.pieces.insert("opening", opening)
  sample.takes.insert("sky", Take("Sky", span(1, 50)))
  sample.pieces.insert("ending", fade_out("sky", span(41, 50)))
  sample.removals.insert(("ann", 0), lost(span(21, 30)))
  sample
}

fn fade_out(take_id: Str, frames: Span) -> Piece {
  Piece { take_id: none, frames: span(1, 900), position: 2, outgoing: Shot { take_id, frames } }
}

fn lost(frames: Span) -> Private<Removal> {
  Private("ann", Removal {
    at: Moment.epoch(),
    person: Named { id: "ann", name: "Ann" },
    take_id: "roof",
    take_name: "Roof",
    frames: [frames],
    editor: Named { id: "eve", name: "Eve" },
    identified_as: none,
  })
}

fn said_no(owner: Str, at: Moment = Moment.epoch()) -> Private<Decision> {
  Private(owner, Decision { at, use: :online, permission: Permission { online: :refused } })
}

fn set_name(edit db: State, id: Str, name: UserName) {
  db.profiles.put(id, Private(id, Profile { name, email: "{id}@example.com" }))
}

// Returns whether the rules let this user make this edit to the sample. Eve is an editor, Max is an
// admin, and everyone else is a performer.
fn is_allowed(user_id: Str, before: State = sample_state(), make_edit: fn(edit State)) -> Bool {
  role: Role = match user_id {
    "eve" => :editor
    "max" => :admin
    else => :performer
  }

  var after = copy before, tx = saved_state.fake_tx(user_id, Moment.epoch(), role.rank())
  make_edit(edit after)
  saved_state.run_rules(before, after, edit tx)
  tx.broken_rule is none
}

test "only an editor can set someone else's name" {
  expect is_allowed(each("cy", "eve"), db => set_name(edit db, "cy", "Cy"))
  expect not is_allowed("bo", db => set_name(edit db, "cy", "Cy"))
}

test "nobody in the cast is renamed" {
  expect not is_allowed(each("ann", "bo", "eve", "max"), db => set_name(edit db, "ann", "Annie"))
  untraced = Private("ann", Profile { name: "Ann", email: none })
  expect is_allowed("eve", db => db.profiles.put("ann", untraced))
  expect not is_allowed("bo", db => db.profiles.put("ann", untraced))
}

test "only an editor changes the takes" {
  stoop = Take("Stoop", span(1, 100))
  id = each("roof", "stoop")
  expect is_allowed("eve", db => db.takes.put(id, stoop))
  expect not is_allowed("ann", db => db.takes.put(id, stoop))
}

test "only a performer changes their permission" {
  expect is_allowed("ann", db => db.decisions.put(("ann", 1), said_no("ann")))
  other = each("bo", "eve", "max", "")
  expect not is_allowed(other, db => db.decisions.put(("ann", 1), said_no("ann")))
  expect not is_allowed(other, db => db.decisions.put(("ann", 1), said_no(other)))
}

fn may_answer(number: Int, use: Use, given: Permission, id: Str = "ann") -> Bool {
  decision = Private(id, Decision { at: Moment.epoch(), use, permission: given })
  is_allowed(id, db => db.decisions.put((id, number), decision))
}

test "an answer follows the last, and is for one use" {
  and_broadcast = Permission { online: :refused, broadcast: :allowed }
  expect may_answer(1, :broadcast, and_broadcast)
  expect not may_answer(1, :online, and_broadcast)
  expect not may_answer(1, :broadcast, Permission { online: :refused })

  only_broadcast = Permission { broadcast: :allowed }
  expect may_answer(0, :broadcast, only_broadcast, id: "bo")
  expect not may_answer(0, :broadcast, and_broadcast, id: "bo")
  expect not may_answer(each(-1, 1, 2), :broadcast, only_broadcast)
}

test "past the limit on answers, only a new no is saved" {
  yes_or_same_no = Permission { online: each(:allowed, :refused) }
  expect may_answer(999, :online, yes_or_same_no, id: "flo")
  expect not may_answer(1000, :online, yes_or_same_no, id: "gus")
  new_no = Permission { online: :refused, broadcast: :refused }
  expect may_answer(1000, :broadcast, new_no, id: "gus")
}

test "an answer is never altered or erased" {
  anyone = each("ann", "max")
  expect not is_allowed(anyone, db => db.decisions.remove(("ann", 0)))
  expect not is_allowed(
    anyone,
    db => db.decisions.put(("ann", 0), said_no("ann", at: Moment.epoch() + 1h)),
  )
}

test "only an editor logs someone, who has to be in the cast and within the take" {
  expect is_allowed("eve", db => db.appearances.put("new", dance))
  expect not is_allowed("ann", db => db.appearances.put("new", dance))
  expect not is_allowed("ann", db => db.appearances.remove("dance"))
  wrong = each(
    Appearance { ..dance, take_id: "stoop" },
    Appearance { ..dance, person_id: "nobody" },
    Appearance { ..dance, frames: span(0, 20) },
    Appearance { ..dance, frames: span(10, 101) },
  )
  expect not is_allowed("eve", db => db.appearances.put(each("new", "dance"), wrong))
}

test "an appearance doesn't lose its person, its take or its frames" {
  expect not is_allowed("eve", db => db.profiles.remove("ann"))
  expect not is_allowed("eve", db => db.takes.remove("roof"))
  expect not is_allowed("eve", db => db.takes.put("roof", Take("Roof", span(11, 100))))
}

test "only an editor changes the cut, and each piece stays within its take" {
  expect is_allowed("eve", db => db.pieces.put("new", opening))
  expect not is_allowed("ann", db => db.pieces.put("new", opening))
  expect not is_allowed("ann", db => db.pieces.remove("opening"))
  expect not is_allowed("eve", db => db.pieces.put("new", Piece { ..opening, frames: span(1, 51) }))
  expect not is_allowed("eve", db => db.takes.remove("street"))
  expect not is_allowed("eve", db => db.takes.put("street", Take("Street", span(1, 49))))
}

test "the frames that play on in a dissolve stay within their take" {
  expect is_allowed("eve", db => db.pieces.put("new", fade_out("street", span(41, 50))))
  wrong = each(fade_out("street", span(41, 51)), fade_out("stoop", span(41, 50)))
  expect not is_allowed("eve", db => db.pieces.put(each("new", "ending"), wrong))
  expect not is_allowed("eve", db => db.takes.remove("sky"))
  expect not is_allowed("eve", db => db.takes.put("sky", Take("Sky", span(42, 50))))
  expect is_allowed("eve", db => db.takes.put("sky", Take("Sky", span(41, 50))))
}

test "only an editor changes the video's settings" {
  expect is_allowed("eve", db => { db.video.frame_rate = 30 })
  expect not is_allowed("ann", db => { db.video.frame_rate = 30 })
}

test "only an editor saves a removal, and nobody alters or erases one" {
  expect is_allowed("eve", db => db.removals.put(("ann", 1), lost(span(5, 9))))
  expect not is_allowed("ann", db => db.removals.put(("ann", 1), lost(span(5, 9))))
  anyone = each("ann", "eve", "max")
  expect not is_allowed(anyone, db => db.removals.remove(("ann", 0)))
  expect not is_allowed(anyone, db => db.removals.put(("ann", 0), lost(span(21, 29))))
}

fn an_import(number: Int, status: ImportStatus) -> Import {
  Import { number, at: Moment.epoch(), status }
}

fn after_import(status: ImportStatus) -> State {
  var sample = sample_state()
  sample.last_import = an_import(2, status)
  sample.replaced_pieces.insert("earlier", opening)
  sample
}

test "only an editor changes what can be undone" {
  expect is_allowed("eve", db => { db.last_import = an_import(1, :undoable) })
  expect not is_allowed("ann", db => { db.last_import = an_import(1, :undoable) })
  expect not is_allowed("ann", db => db.replaced_pieces.put("earlier", opening))
}

test "an import can only be undone while nothing has changed" {
  (fresh, over) = (after_import(:undoable), after_import(each(:undone, :edited)))
  expect not is_allowed("eve", before: fresh, db => db.replaced_pieces.remove("earlier"))

  // `add_to_change` ends the undo when just the cut changes, so only the second breaks the rule.
  expect is_allowed("eve", before: fresh, db => db.pieces.remove("opening"))
  expect not is_allowed("eve", before: fresh, db => {
    db.pieces.remove("opening")
    db.last_import = Import { ..an_import(2, :undoable), at: Moment.epoch() + 1h }
  })

  expect is_allowed("eve", before: over, db => { db.last_import = an_import(3, :undoable) })
  reused = each(some(an_import(2, :undoable)), some(an_import(1, :undone)), none)
  expect not is_allowed("eve", before: over, db => { db.last_import = reused })
}
