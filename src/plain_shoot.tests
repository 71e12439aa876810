// Makes generated calls to the server, and compares what everyone is then told with a plain model
// that plays the cut a frame at a time. Unlike the proofs, this goes through the real store, the
// sign-in and the wire.
import calls { Edit, Seen }
import server/scenarios { TestClient, kill, start }
import ../share/frames { span, Span }
import ../share/permission { Use }
import ./account { joined, signed_in }
import ./appearances { log }
import ./cast { cast_member }
import ./cut { add_piece, piece_at }
import ./main { play }
import ./overview { Overview }
import ./release { say_yes }
import ./removals { delete_take, identify }
import ./screen_time
import ./takes { add_take }

type Performer = ann | bo
type Person = ann | bo | jogger
type Scene = roof | stoop | outtake
type Small = Int where 0 <= it <= 7

type Step =
  | appear(Person, Scene, Small, Small)
  | amend(Scene, Small, LogChange)
  | identify_jogger(Performer)
  | reshoot(Scene)
  | answer(Performer, Use, Bool)
  | add(Scene, Small, Small)
  | change(Small, PieceChange)
  | restart

type LogChange = correct(Small, Small) | delete
type PieceChange = trim(Small, Small) | move_before(Small) | split_after(Small) | remove
type Steps = List<Step> where it.size <= 16

data Crew { editor: TestClient, performers: List<TestClient> }

fn Crew.take_id(self, scene: Scene) -> Text {
  @editor.send(Server.takes.list()).filter(it => it.details.name == scene.name)[0].id
}

fn Performer.person(self) -> Person {
  if self is :ann { :ann } else { :bo }
}

// A removal's person, take and frames, and whom they were identified as.
type Loss = (Text, Text, List<Span>, Text?)

data Model {
  // Each piece's frames, one by one.
  pieces: List<List<(Scene, Int)>> = [],
  // A frame is here once for each appearance that has it.
  logged: List<(Person, Scene, Int)> = [],
  // Newest first, with those of one step together.
  losses: List<List<Loss>> = [],
  allowed: List<(Person, Use)> = [],
}

fn between(scene: Scene, a: Int, b: Int) -> List<(Scene, Int)> {
  List.filled_by((a - b).abs() + 1, i => (scene, min(a, b) + i))
}

fn take_step(crew: Crew, edit model: Model, step: Step) {
  match step {
    :appear(who, scene, a, b) => {
      log(crew.editor, crew.take_id(scene), who.name, min(a, b), max(a, b))
      for (_, frame) in between(scene, a, b) { model.logged.push((who, scene, frame)) }
    }
    :amend(scene, choice, change) => amend(crew, edit model, scene, choice, change)
    :identify_jogger(who) => {
      editor = crew.editor
      identify(editor, cast_member(editor, "jogger").id, cast_member(editor, who.name).id)
      _ = editor.send(Server.cast.add_untraced("jogger"))
      for edit entry in model.logged {
        if entry.0 is :jogger { entry.0 = who.person() }
      }
    }
    :reshoot(scene) => if model.pieces.any(piece => piece[0].0 == scene) {
      expect delete_take(crew.editor, crew.take_id(scene)) fails e and e.kind is :invalid
    } else {
      delete_take(crew.editor, crew.take_id(scene))
      _ = add_take(crew.editor, scene.name, 0, 7)
      model.logged.retain(entry => entry.1 != scene)
    }
    :answer(who, use, true) => {
      say_yes(crew.performers[Int(who)], use)
      model.allowed.push((who.person(), use))
    }
    :answer(who, use, false) => {
      crew.performers[Int(who)].send(Server.release.refuse(use))
      model.allowed.retain(yes => yes != (who.person(), use))
    }
    :add(scene, a, b) => {
      add_piece(crew.editor, crew.take_id(scene), min(a, b), max(a, b))
      model.pieces.push(between(scene, a, b))
    }
    :change(choice, change) => if not model.pieces.is_empty() {
      index = choice % model.pieces.size
      change_piece(crew.editor, edit model, index, change)
    }
    :restart => {
      kill()
      start([])
    }
  }
}

fn amend(crew: Crew, edit model: Model, scene: Scene, choice: Int, change: LogChange) {
  editor = crew.editor
  in_take = editor.send(Server.takes.one(crew.take_id(scene))).appearances
  if in_take.is_empty() { return }

  saved = in_take[choice % in_take.size]
  who = Person.all.filter(it => cast_member(editor, it.name).id == saved.person_id)[0]
  for frame in saved.frames.first..=saved.frames.last {
    _ = model.logged.remove(model.logged.find((who, scene, frame)) else panic("it's logged"))
  }

  match change {
    :correct(a, b) => {
      frames = span(min(a, b), max(a, b))
      _ = editor.send(Server.appearances.update(saved.id, Edit.of(saved.frames, frames)))
      for (_, frame) in between(scene, a, b) { model.logged.push((who, scene, frame)) }
    }
    :delete => editor.send(Server.appearances.delete(Seen.of(saved)))
  }
}

// Whatever the step was, each person loses the frames that they had before it and don't have now.
fn Model.note_losses(edit self, before: [(Person, Scene, Int)], step: Step) {
  found: Text? = if step is :identify_jogger(who) { who.name } else { none }
  var losses = List<Loss>()
  for who in Person.all {
    for scene in Scene.all {
      var runs = List<Span>()
      for frame in 0..=7 {
        entry = (who, scene, frame)
        if before.has(entry) and not @logged.has(entry) { add_to_runs(edit runs, frame) }
      }

      if not runs.is_empty() { losses.push((who.name, scene.name, runs, found)) }
    }
  }

  @losses.insert(0, losses)
}

fn add_to_runs(edit runs: List<Span>, frame: Int) {
  if runs.last() is some(run) and run.last == frame - 1 {
    runs[runs.size - 1] = span(run.first, frame)
  } else {
    runs.push(span(frame, frame))
  }
}

fn change_piece(editor: TestClient, edit model: Model, index: Int, change: PieceChange) {
  saved = piece_at(editor, index)
  piece = model.pieces.remove(index)
  match change {
    :trim(a, b) => {
      kept = span(min(a, b), max(a, b))
      _ = editor.send(Server.cut.trim(saved.id, Edit.of(saved.frames, kept)))
      model.pieces.insert(index, between(piece[0].0, a, b))
    }
    :move_before(choice) => {
      others = editor.send(Server.cut.pieces()).filter(it => it.piece.id != saved.id)
      place = choice % (others.size + 1)
      editor.send(Server.cut.move(saved.id, others.get(place)?.piece.id))
      model.pieces.insert(place, piece)
    }
    :split_after(count) => {
      splitting = Server.cut.split(Seen.of(saved), piece[0].1 + count)
      if 0 < count < piece.size {
        editor.send(splitting)
        model.pieces.insert(index, piece[count..])
        model.pieces.insert(index, piece[..count])
      } else {
        expect editor.send(splitting) fails e and e.kind is :invalid
        model.pieces.insert(index, piece)
      }
    }
    :remove => editor.send(Server.cut.remove(Seen.of(saved)))
  }
}

// The runs of the cut's frames that show any of these people.
fn Model.runs_showing(self, people: [Person]) -> List<Span> {
  var runs = List<Span>(), frame = 0
  for piece in @pieces {
    for (scene, take_frame) in piece {
      frame += 1
      if people.any(who => @logged.has((who, scene, take_frame))) { add_to_runs(edit runs, frame) }
    }
  }

  runs
}

fn compare(crew: Crew, model: Model) {
  Overview { timelines, unlogged, .. } = crew.editor.send(Server.overview.get())
  for use in Use.all {
    unwilling = Person.all.filter(who => not model.allowed.has((who, use)))
    expect timelines[Int(use)].stretches.map(it => it.frames) == model.runs_showing(unwilling)
  }

  scenes = model.pieces.map(piece => piece[0].0)
  expect unlogged.map(it => it.take_name)
    == scenes
      .filter(scene => not model.logged.any(entry => entry.1 == scene))
      .map(it => Text(it.name))

  for who in Performer.all {
    told = crew.performers[Int(who)].send(Server.screen_time.mine())
    expect told.in_cut == model.runs_showing([who.person()])
  }
}

fn compare_removals(crew: Crew, model: Model) {
  listed = crew.editor.send(Server.removals.list())

  // Each jogger after the first is numbered.
  var left: List<Loss> =
    listed.map(it => (it.person.cut(' ').0, it.lost.take_name, it.lost.frames, it.identified_as))
  for losses in model.losses {
    expect left.size >= losses.size and losses.all(loss => left[..losses.size].has(loss))
    left.remove_range(0, losses.size)
  }

  expect left.is_empty()
  for who in Performer.all {
    expect crew.performers[Int(who)].send(Server.removals.mine())
      == listed.filter(it => it.person == who.name).map(it => it.lost)
  }
}

// So that even the first generated step has something to change.
const opening: List<Step> = [
  :appear(:ann, :roof, 2, 5),
  :appear(:bo, :stoop, 0, 2),
  :appear(:jogger, :outtake, 1, 4),
  :appear(:ann, :outtake, 3, 6),
  :add(:roof, 0, 5),
  :add(:stoop, 1, 6),
  :add(:roof, 4, 7),
  :answer(:ann, :online, true),
]

test "the server agrees with a plain model of the shoot" (steps: Steps) with scenarios {
  set_time_limit(5m)
  play(() => {
    editor = signed_in("admin")
    for scene in Scene.all { _ = add_take(editor, scene.name, 0, 7) }
    _ = editor.send(Server.cast.add_untraced("jogger"))
    crew = Crew { editor, performers: Performer.all.map(who => joined(who.name)) }
    var model = Model {}
    for step in opening + steps {
      before = copy model.logged
      take_step(crew, edit model, step)
      model.note_losses(before, step)
      compare(crew, model)
      compare_removals(crew, model)
    }
  })
}
