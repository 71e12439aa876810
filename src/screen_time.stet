// Where one person appears, in the cut and in the takes.
import server/backend { User }
import ../share/clearance { on_screen }
import ../share/frames { join, Span }
import ./access { PersonalFootage }
import ./state { State }

// `logged` is their frames of a take, and `kept` is those of them that are in the cut.
pub data TakePart { key name: Text, logged: List<Span>, kept: List<Span> }

// `in_cut` is in the cut's frame numbers. Someone who isn't in the cut isn't told its length.
pub data ScreenTime { whole_cut: Span?, in_cut: List<Span>, takes: List<TakePart> }

pub fn ScreenTime.new(footage: PersonalFootage) -> ScreenTime {
  in_cut = join(on_screen(footage.clips).map(sighting => sighting.frames))
  length = footage.clips.sum(clip => clip.frames.length())
  takes = footage.takes.map(filmed => TakePart {
    name: filmed.name,
    logged: join(filmed.logged),
    kept: join(filmed.logged.flat_map(span => filmed.pieces.filter_map(it => it.overlap(span)))),
  })

  whole_cut: Span? = if in_cut.is_empty() { none } else { Span { first: 1, last: length } }
  ScreenTime { whole_cut, in_cut, takes }
}

export query mine(user: User, db: State) -> ScreenTime { ScreenTime(access.own_footage(db, user)) }
