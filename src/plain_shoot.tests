// Makes generated calls to the server, and compares what everyone is then told with a plain model
// that plays the cut a frame at a time. Unlike the proofs, this goes through the real store, the
// sign-in and the wire.
import calls { Edit, Seen }
import server/scenarios { TestClient, kill, start }
import ../share/frames { span, Span }
import ../share/permission { Use }
import ../share/pieces { PlacedPiece }
import ../share/timecode { timecode }
import ./account { joined, signed_in }
import ./appearances { log }
import ./cast { cast_member, identify_as }
import ./cut { add_piece, piece_at }
import ./importing { previewed, Totals }
import ./main { play }
import ./overview { Overview }
import ./release { say_yes }
import ./removals
import ./screen_time
import ./takes { add_take, delete_take }
import ./undoing

type Performer = ann | bo
type Person = ann | bo | jogger
type Scene = roof | stoop | outtake
type Small = Int where 0 <= it <= 7

type Step =
  | appear(Person, Scene, Small, Small)
  | amend(Scene, Small, LogChange)
  | identify_jogger(Performer)
  | reshoot(Scene)
  | answer(Performer, Use, Bool)
  | add(Scene, Small, Small)
  | change(Small, PieceChange)
  | recut(Cue, Cue?, Cue?)
  | undo
  | restart

type LogChange = correct(Small, Small) | delete
type PieceChange = trim(Small, Small) | move_before(Small) | split_after(Small) | remove
type Steps = List<Step> where it.size <= 16

// One piece of an edit list, after `gap` frames of nothing. It's black if it has no scene.
data Cue { gap: Small?, scene: Scene?, ends: (Small, Small), dissolve: Small?, is_by_reel: Bool }

data Crew { editor: TestClient, performers: List<TestClient> }

fn Crew.take_id(self, scene: Scene) -> Text {
  @editor.send(Server.takes.list()).filter(it => it.details.name == scene.name)[0].id
}

fn Performer.person(self) -> Person {
  if self is :ann { :ann } else { :bo }
}

// A removal's person, take and frames, and whom they were identified as.
type Loss = (Text, Text, List<Span>, Text?)

// The frames of takes that one frame of the cut shows, with any that's playing on first.
type Picture = List<(Scene, Int)>

// Its frames, one by one.
data ModelPiece { pictures: List<Picture>, stays_whole: Bool = false }

fn plain_piece(scene: Scene, a: Int, b: Int) -> ModelPiece {
  ModelPiece { pictures: between(scene, a, b).map(frame => [frame]) }
}

fn black_piece(length: Int) -> ModelPiece {
  ModelPiece { pictures: List.filled(length, Picture()), stays_whole: true }
}

fn ModelPiece.scenes(self) -> List<Scene> { @pictures[0].map(frame => frame.0) }

data Model {
  pieces: List<ModelPiece> = [],
  // The cut from before the last import, while that's offered, and the takes deleted since.
  replaced: List<ModelPiece>? = none,
  deleted: List<Scene> = [],
  // A frame is here once for each appearance that has it.
  logged: List<(Person, Scene, Int)> = [],
  // Newest first, with those of one step together.
  losses: List<List<Loss>> = [],
  allowed: List<(Person, Use)> = [],
}

fn between(scene: Scene, a: Int, b: Int) -> List<(Scene, Int)> {
  List.filled_by((a - b).abs() + 1, i => (scene, min(a, b) + i))
}

fn take_step(crew: Crew, edit model: Model, step: Step) {
  match step {
    :appear(who, scene, a, b) => {
      log(crew.editor, crew.take_id(scene), who.name, min(a, b), max(a, b))
      for (_, frame) in between(scene, a, b) { model.logged.push((who, scene, frame)) }
    }
    :amend(scene, choice, change) => amend(crew, edit model, scene, choice, change)
    :identify_jogger(who) => {
      editor = crew.editor
      identify_as(editor, cast_member(editor, "jogger").id, cast_member(editor, who.name).id)
      _ = editor.send(Server.cast.add_untraced("jogger"))
      for edit entry in model.logged {
        if entry.0 is :jogger { entry.0 = who.person() }
      }
    }
    :reshoot(scene) => if model.pieces.any(piece => piece.scenes().has(scene)) {
      expect delete_take(crew.editor, crew.take_id(scene)) fails e and e.kind is :invalid
    } else {
      delete_take(crew.editor, crew.take_id(scene))
      _ = add_take(crew.editor, scene.name, 0, 7)
      model.logged.retain(entry => entry.1 != scene)
      model.deleted.push(scene)
    }
    :answer(who, use, true) => {
      say_yes(crew.performers[Int(who)], use)
      model.allowed.push((who.person(), use))
    }
    :answer(who, use, false) => {
      crew.performers[Int(who)].send(Server.release.refuse(use))
      model.allowed.retain(yes => yes != (who.person(), use))
    }
    :add(scene, a, b) => {
      add_piece(crew.editor, crew.take_id(scene), min(a, b), max(a, b))
      model.pieces.push(plain_piece(scene, a, b))
      model.replaced = none
    }
    :change(choice, change) => if not model.pieces.is_empty() {
      index = choice % model.pieces.size
      before = copy model.pieces
      change_piece(crew.editor, edit model, index, change)
      if model.pieces != before { model.replaced = none }
    }
    :recut(first, second, third) =>
      recut(crew.editor, edit model, [some(first), second, third].filter_map(cue => cue))
    :undo => undo(crew.editor, edit model)
    :restart => {
      kill()
      start([])
    }
  }
}

// Writes the cues as an edit list, and plays them by hand.
fn recut(editor: TestClient, edit model: Model, cues: [Cue]) {
  var list = "", pieces = List<ModelPiece>(), record = 90_020, has_fault = false
  for i, cue in cues {
    if i > 0 and cue.gap is some(gap) and gap > 0 {
      pieces.push(black_piece(gap))
      record += gap
    }

    (first, out) = (min(cue.ends.0, cue.ends.1), max(cue.ends.0, cue.ends.1) + 1)
    var piece = if cue.scene is some(scene) {
      plain_piece(scene, first, out - 1)
    } else {
      black_piece(out - first)
    }

    if i > 0 and cue.dissolve is some(length) {
      last = cues[i - 1]
      next = max(last.ends.0, last.ends.1) + 1
      list += event_line(i, last, "C", next, next, record)
        + event_line(i, cue, "D {length}", first, out, record)
      list += name_line("FROM", last) + name_line("TO", cue)
      for offset in 0..length {
        if offset >= piece.pictures.size {
          has_fault = true
        } else if last.scene is some(scene) {
          has_fault = has_fault or next + offset > 7
          piece.pictures[offset].insert(0, (scene, next + offset))
          piece.stays_whole = true
        }
      }
    } else {
      list += event_line(i, cue, "C", first, out, record) + name_line("FROM", cue)
    }

    pieces.push(piece)
    record += out - first
  }

  if has_fault {
    expect editor.send(Server.importing.preview(list)) is :faulty(_)
  } else {
    preview = previewed(editor, list)
    compare_totals(preview.now, model)
    model.replaced = replace(edit model.pieces, pieces)
    model.deleted.clear()
    compare_totals(preview.after, model)
    editor.send(Server.importing.confirm(list, preview.plan))
  }
}

fn undo(editor: TestClient, edit model: Model) {
  if model.replaced is some(earlier)
      and not earlier.any(piece => piece.scenes().any(scene => model.deleted.has(scene))) {
    asked = editor.send(Server.undoing.preview())
    expect asked.pieces == earlier.size and asked.length == earlier.sum(it => it.pictures.size)
    editor.send(Server.undoing.confirm(asked))
    model.pieces = earlier
    model.replaced = none
  } else {
    expect editor.send(Server.undoing.preview()) fails e and e.kind is :invalid
  }
}

fn compare_totals(totals: Totals, model: Model) {
  expect totals.pieces == model.pieces.size
  expect totals.length == model.pieces.sum(piece => piece.pictures.size)
  expect totals.uncleared.map(it => (it.use, it.frames))
    == Use.all.map(use => (use, model.runs_uncleared(use).sum(run => run.last - run.first + 1)))
}

fn event_line(number: Int, cue: Cue, transition: Str, first: Int, out: Int, record: Int) -> Text {
  reel: Text = match cue.scene {
    some(scene) => if cue.is_by_reel { scene.name.upper_ascii() } else { "AX" }
    none => "BL"
  }

  times = [first, out, record, record + out - first].map(elapsed => timecode(elapsed + 1, 25))
  "{number} {reel} V {transition} {times.join(" ")}\n"
}

fn name_line(side: Str, cue: Cue) -> Text {
  scene = cue.scene else return ""
  if cue.is_by_reel { "" } else { "* {side} CLIP NAME: {scene.name}.mov\n" }
}

fn amend(crew: Crew, edit model: Model, scene: Scene, choice: Int, change: LogChange) {
  editor = crew.editor
  in_take = editor.send(Server.takes.one(crew.take_id(scene))).appearances
  if in_take.is_empty() { return }

  saved = in_take[choice % in_take.size]
  who = Person.all.filter(it => cast_member(editor, it.name).id == saved.person_id)[0]
  for frame in saved.frames.first..=saved.frames.last {
    _ = model.logged.remove(model.logged.find((who, scene, frame)) else panic("it's logged"))
  }

  match change {
    :correct(a, b) => {
      frames = span(min(a, b), max(a, b))
      _ = editor.send(Server.appearances.update(saved.id, Edit.of(saved.frames, frames)))
      for (_, frame) in between(scene, a, b) { model.logged.push((who, scene, frame)) }
    }
    :delete => editor.send(Server.appearances.delete(Seen.of(saved)))
  }
}

// Whatever the step was, each person loses the frames that they had before it and don't have now.
fn Model.note_losses(edit self, before: [(Person, Scene, Int)], step: Step) {
  found: Text? = if step is :identify_jogger(who) { who.name } else { none }
  var losses = List<Loss>()
  for who in Person.all {
    for scene in Scene.all {
      var runs = List<Span>()
      for frame in 0..=7 {
        entry = (who, scene, frame)
        if before.has(entry) and not @logged.has(entry) { add_to_runs(edit runs, frame) }
      }

      if not runs.is_empty() { losses.push((who.name, scene.name, runs, found)) }
    }
  }

  @losses.insert(0, losses)
}

fn add_to_runs(edit runs: List<Span>, frame: Int) {
  if runs.last() is some(run) and run.last == frame - 1 {
    runs[runs.size - 1] = span(run.first, frame)
  } else {
    runs.push(span(frame, frame))
  }
}

fn change_piece(editor: TestClient, edit model: Model, index: Int, change: PieceChange) {
  saved = piece_at(editor, index)
  piece = model.pieces.remove(index)
  match change {
    :trim(a, b) => {
      trimming = Server.cut.trim(saved.id, Edit.of(saved.frames, span(min(a, b), max(a, b))))
      if piece.stays_whole {
        expect editor.send(trimming) fails e and e.kind is :invalid
        model.pieces.insert(index, piece)
      } else {
        _ = editor.send(trimming)
        model.pieces.insert(index, plain_piece(piece.scenes()[0], a, b))
      }
    }
    :move_before(choice) => {
      others = editor.send(Server.cut.pieces()).filter(it => it.piece.id != saved.id)
      place = choice % (others.size + 1)
      editor.send(Server.cut.move(saved.id, others.get(place)?.piece.id))
      model.pieces.insert(place, piece)
      if place != index { model.replaced = none }  // even past a piece that's just like it
    }
    :split_after(count) => {
      splitting = Server.cut.split(Seen.of(saved), (piece.pictures[0].last()?.1 else 1) + count)
      if not piece.stays_whole and 0 < count < piece.pictures.size {
        editor.send(splitting)
        model.pieces.insert(index, ModelPiece { pictures: piece.pictures[count..] })
        model.pieces.insert(index, ModelPiece { pictures: piece.pictures[..count] })
      } else {
        expect editor.send(splitting) fails e and e.kind is :invalid
        model.pieces.insert(index, piece)
      }
    }
    :remove => editor.send(Server.cut.remove(Seen.of(saved)))
  }
}

// The runs of the cut's frames that show any of these people.
fn Model.runs_showing(self, people: [Person]) -> List<Span> {
  var runs = List<Span>(), frame = 0
  for piece in @pieces {
    for picture in piece.pictures {
      frame += 1
      if people.any(who => picture.any(it => @logged.has((who, it.0, it.1)))) {
        add_to_runs(edit runs, frame)
      }
    }
  }

  runs
}

fn Model.runs_uncleared(self, use: Use) -> List<Span> {
  @runs_showing(Person.all.filter(who => not @allowed.has((who, use))))
}

fn pictures_of(placed: PlacedPiece) -> List<Picture> {
  List.filled_by(placed.place.length(), offset => {
    placed.shots().filter(it => it.place.has(placed.place.first + offset)).map(it => {
      (Scene.from_name(it.take_name) else panic("it's a scene"), it.shot.frames.first + offset)
    })
  })
}

fn compare(crew: Crew, model: Model) {
  Overview { pieces, timelines, unlogged, .. } = crew.editor.send(Server.overview.get())
  expect pieces.map(pictures_of) == model.pieces.map(piece => piece.pictures)
  expect crew.editor.send(Server.undoing.is_offered()) == (model.replaced is not none)
  for use in Use.all {
    expect timelines[Int(use)].stretches.map(it => it.frames) == model.runs_uncleared(use)
  }

  scenes = model.pieces.flat_map(piece => piece.scenes())
  expect unlogged.map(it => it.take_name)
    == scenes
      .filter(scene => not model.logged.any(entry => entry.1 == scene))
      .map(it => Text(it.name))

  for who in Performer.all {
    told = crew.performers[Int(who)].send(Server.screen_time.mine())
    expect told.in_cut == model.runs_showing([who.person()])
  }
}

fn compare_removals(crew: Crew, model: Model) {
  listed = crew.editor.send(Server.removals.list())

  // Each jogger after the first is numbered.
  var left: List<Loss> =
    listed.map(it => (it.person.cut(' ').0, it.lost.take_name, it.lost.frames, it.identified_as))
  for losses in model.losses {
    expect left.size >= losses.size and losses.all(loss => left[..losses.size].has(loss))
    left.remove_range(0, losses.size)
  }

  expect left.is_empty()
  for who in Performer.all {
    expect crew.performers[Int(who)].send(Server.removals.mine())
      == listed.filter(it => it.person == who.name).map(it => it.lost)
  }
}

// So that even the first generated step has something to change.
const opening: List<Step> = [
  :appear(:ann, :roof, 2, 5),
  :appear(:bo, :stoop, 0, 2),
  :appear(:jogger, :outtake, 1, 4),
  :appear(:ann, :outtake, 3, 6),
  :recut(
    Cue { gap: none, scene: :stoop, ends: (0, 0), dissolve: none, is_by_reel: true },
    Cue { gap: none, scene: :stoop, ends: (1, 3), dissolve: 3, is_by_reel: false },
    none,
  ),
  :add(:roof, 0, 5),
  :add(:stoop, 1, 6),
  :add(:roof, 4, 7),
  :answer(:ann, :online, true),
]

// Generated steps seldom undo an import in time, so each run ends by trying that, two steps later.
fn closing(steps: [Step]) -> List<Step> {
  black = Cue { gap: none, scene: none, ends: (0, 3), dissolve: none, is_by_reel: true }
  var ending: List<Step> = [:undo, :recut(black, none, none)]
  ending.extend(steps[..min(2, steps.size)])
  ending + [:undo]
}

test "the server agrees with a plain model of the shoot" (steps: Steps) with scenarios {
  set_time_limit(5m)
  play(() => {
    editor = signed_in("admin")
    for scene in Scene.all { _ = add_take(editor, scene.name, 0, 7) }
    _ = editor.send(Server.cast.add_untraced("jogger"))
    crew = Crew { editor, performers: Performer.all.map(who => joined(who.name)) }
    var model = Model {}
    for step in opening + steps + closing(steps) {
      before = copy model.logged
      take_step(crew, edit model, step)
      model.note_losses(before, step)
      compare(crew, model)
      compare_removals(crew, model)
    }
  })
}
