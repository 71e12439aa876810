import ./frames { span }

fn seen(id: Str, first: Int, last: Int) -> Sighting {
  Sighting { person_id: id, frames: span(first, last) }
}

fn piece(first: Int, last: Int, logged: [Sighting]) -> Clip {
  Clip { length: last - first + 1, layers: [Layer { frames: span(first, last), logged }] }
}

fn black(length: Int) -> Clip { Clip { length, layers: [] } }

fn dissolve(from: Clip, into: Clip) -> Clip { Clip { ..into, layers: from.layers + into.layers } }

// Writes each stretch as in "1–9: ann 1–4 8–9, bo 5–7".
fn report(cut: [Clip], agreed: [Text] = []) -> List<Text> {
  uncleared(cut, agreed).map(stretch => {
    people = stretch.missing.map(track => {
      "{track.person_id} {track.spans.map(it => it.label()).join(" ")}"
    })

    "{stretch.frames.label()}: {people.join(", ")}"
  })
}

expect report([]).is_empty() and report([piece(1, 10, [])]).is_empty()

test "an appearance counts if one frame of it is kept, and not if none is" {
  logged = [seen("ann", 100, 200)]
  expect report([piece(50, 99, logged), piece(201, 250, logged)]).is_empty()
  expect report([piece(91, 100, logged)]) == ["10: ann 10"]
  expect report([piece(200, 209, logged)]) == ["1: ann 1"]
}

test "stretches that touch are joined, across pieces and across people" {
  cut = [
    piece(11, 20, [seen("ann", 16, 90)]),
    piece(0, 9, [seen("ann", 0, 1), seen("bo", 2, 4), seen("ann", 5, 5), seen("bo", 7, 30)]),
  ]
  expect report(cut) == ["6–16: ann 6–12 16, bo 13–15", "18–20: bo 18–20"]
  expect report(cut, agreed: ["bo"]) == ["6–12: ann 6–12", "16: ann 16"]
  expect report(cut, agreed: ["bo", "ann"]).is_empty()
}

test "frames that are used twice are marked twice, and frames that are logged twice once" {
  logged = [seen("ann", 4, 6), seen("ann", 3, 5)]
  expect report([piece(1, 10, logged), piece(1, 10, logged)])
    == ["3–6: ann 3–6", "13–16: ann 13–16"]
}

test "black shows nobody, and a dissolve shows both of its sides" {
  (ann, bo) = (piece(96, 105, [seen("ann", 100, 200)]), piece(1, 50, [seen("bo", 9, 12)]))
  expect report([black(5), dissolve(ann, bo)]) == ["10–17: ann 10–15, bo 14–17"]
  expect report([dissolve(ann, bo)], agreed: ["ann"]) == ["9–12: bo 9–12"]
  expect report([dissolve(ann, black(20)), black(1), ann]) == ["5–10: ann 5–10", "26–31: ann 26–31"]
}

type SmallFrame = Int where 0 <= it <= 12
type Someone = ann | bo | cy
data DrawnLayer { ends: (SmallFrame, SmallFrame), logged: List<(Someone, SmallFrame, SmallFrame)> }
data DrawnPiece { own: DrawnLayer, is_black: Bool, outgoing: DrawnLayer? }

fn DrawnLayer.clip(self) -> Clip {
  logged = @logged.map(((who, a, b)) => seen(who.name, min(a, b), max(a, b)))
  piece(min(@ends.0, @ends.1), max(@ends.0, @ends.1), logged)
}

fn DrawnPiece.clip(self) -> Clip {
  own = if @is_black { black(@own.clip().length) } else { @own.clip() }
  outgoing = @outgoing?.clip() else return own
  if outgoing.length <= own.length { dissolve(outgoing, own) } else { dissolve(own, outgoing) }
}

// Plays the cut a frame at a time, and notes who is missing in each.
fn play_through(cut: [Clip], agreed: [Text]) -> List<List<Text>> {
  var played = List<List<Text>>()
  for clip in cut {
    for offset in 0..clip.length {
      played.push(Someone.all.map(it => Text(it.name)).filter(id => {
        not agreed.has(id) and clip.layers.any(layer => {
          frame = layer.frames.first + offset
          frame <= layer.frames.last
            and layer.logged.any(
              it => it.person_id == id and it.frames.first <= frame <= it.frames.last
            )
        })
      }))
    }
  }

  played
}

test "the stretches agree with playing the cut" (pieces: List<DrawnPiece>, willing: Someone?) {
  agreed: List<Text> = if willing is some(person) { [person.name] } else { [] }
  cut = pieces.map(drawn => drawn.clip())
  expected = play_through(cut, agreed)
  var marked = List.filled(expected.size, List<Text>())
  for stretch in uncleared(cut, agreed) {
    for frame in stretch.frames.first..=stretch.frames.last {
      here = stretch.missing.filter(track => covers(track.spans, frame))
      expect not here.is_empty()
      marked[frame - 1] = here.map(track => track.person_id).sorted()
    }
  }

  expect marked == expected
}
