// Makes generated calls to the server, and compares what everyone is then told with a plain model
// that plays the cut a frame at a time. Unlike the proofs, this goes through the real store, the
// sign-in and the wire.
import calls { Edit, Seen }
import server/scenarios { TestClient, kill, start }
import ../share/frames { span, Span }
import ../share/permission { Use }
import ./account { joined, signed_in }
import ./appearances { log }
import ./cut { add_piece, piece_at }
import ./main { play }
import ./overview
import ./release { say_yes }
import ./screen_time
import ./takes { add_take }

type Performer = ann | bo
type Scene = roof | stoop
type Small = Int where 0 <= it <= 7

type Step =
  | appear(Performer, Scene, Small, Small)
  | answer(Performer, Use, Bool)
  | add(Scene, Small, Small)
  | change(Small, PieceChange)
  | restart

type PieceChange = trim(Small, Small) | move_before(Small) | split_after(Small) | remove
type Steps = List<Step> where it.size <= 16

data Crew { editor: TestClient, performers: List<TestClient>, take_ids: List<Text> }

data Model {
  // Each piece's frames, one by one.
  pieces: List<List<(Scene, Int)>> = [],
  logged: List<(Performer, Scene, Int)> = [],
  allowed: List<(Performer, Use)> = [],
}

fn between(scene: Scene, a: Int, b: Int) -> List<(Scene, Int)> {
  List.filled_by((a - b).abs() + 1, i => (scene, min(a, b) + i))
}

fn take_step(crew: Crew, edit model: Model, step: Step) {
  match step {
    :appear(who, scene, a, b) => {
      log(crew.editor, crew.take_ids[Int(scene)], who.name, min(a, b), max(a, b))
      for (_, frame) in between(scene, a, b) { model.logged.push((who, scene, frame)) }
    }
    :answer(who, use, true) => {
      say_yes(crew.performers[Int(who)], use)
      model.allowed.push((who, use))
    }
    :answer(who, use, false) => {
      crew.performers[Int(who)].send(Server.release.refuse(use))
      model.allowed.retain(yes => yes != (who, use))
    }
    :add(scene, a, b) => {
      add_piece(crew.editor, crew.take_ids[Int(scene)], min(a, b), max(a, b))
      model.pieces.push(between(scene, a, b))
    }
    :change(choice, change) => if not model.pieces.is_empty() {
      index = choice % model.pieces.size
      change_piece(crew.editor, edit model, index, change)
    }
    :restart => {
      kill()
      start([])
    }
  }
}

fn change_piece(editor: TestClient, edit model: Model, index: Int, change: PieceChange) {
  saved = piece_at(editor, index)
  piece = model.pieces.remove(index)
  match change {
    :trim(a, b) => {
      kept = span(min(a, b), max(a, b))
      _ = editor.send(Server.cut.trim(saved.id, Edit.of(saved.frames, kept)))
      model.pieces.insert(index, between(piece[0].0, a, b))
    }
    :move_before(choice) => {
      others = editor.send(Server.cut.pieces()).filter(it => it.piece.id != saved.id)
      place = choice % (others.size + 1)
      editor.send(Server.cut.move(saved.id, others.get(place)?.piece.id))
      model.pieces.insert(place, piece)
    }
    :split_after(count) => {
      splitting = Server.cut.split(Seen.of(saved), piece[0].1 + count)
      if 0 < count < piece.size {
        editor.send(splitting)
        model.pieces.insert(index, piece[count..])
        model.pieces.insert(index, piece[..count])
      } else {
        expect editor.send(splitting) fails e and e.kind is :invalid
        model.pieces.insert(index, piece)
      }
    }
    :remove => editor.send(Server.cut.remove(Seen.of(saved)))
  }
}

// The runs of the cut's frames that show any of these people.
fn Model.runs_showing(self, people: [Performer]) -> List<Span> {
  var runs = List<Span>(), frame = 0
  for piece in @pieces {
    for (scene, take_frame) in piece {
      frame += 1
      if not people.any(who => @logged.has((who, scene, take_frame))) { continue }
      if runs.last() is some(run) and run.last == frame - 1 {
        runs[runs.size - 1] = span(run.first, frame)
      } else {
        runs.push(span(frame, frame))
      }
    }
  }

  runs
}

fn compare(crew: Crew, model: Model) {
  timelines = crew.editor.send(Server.overview.get()).timelines
  for use in Use.all {
    unwilling = Performer.all.filter(who => not model.allowed.has((who, use)))
    expect timelines[Int(use)].stretches.map(it => it.frames) == model.runs_showing(unwilling)
  }

  for who in Performer.all {
    told = crew.performers[Int(who)].send(Server.screen_time.mine())
    expect told.in_cut == model.runs_showing([who])
  }
}

// So that even the first generated step has something to change.
const opening: List<Step> = [
  :appear(:ann, :roof, 2, 5),
  :appear(:bo, :stoop, 0, 2),
  :add(:roof, 0, 5),
  :add(:stoop, 1, 6),
  :add(:roof, 4, 7),
  :answer(:ann, :online, true),
]

test "the server agrees with a plain model of the shoot" (steps: Steps) with scenarios {
  set_time_limit(5m)
  play(() => {
    editor = signed_in("admin")
    take_ids = Scene.all.map(scene => add_take(editor, scene.name, 0, 7))
    crew = Crew { editor, performers: Performer.all.map(who => joined(who.name)), take_ids }
    var model = Model {}
    for step in opening + steps {
      take_step(crew, edit model, step)
      compare(crew, model)
    }
  })
}
