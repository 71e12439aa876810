// The lanes that show the cut and its clearance.
import icons { Icon }
import ../../share/frames { Span }
import ../../src/cast { CastMember }
import ../../src/overview { Overview, Timeline }
import ./answers { UseIcon }
import ./lanes { Bar, Lane }
import ./lookups { name_of }

// A lane for the pieces, and then one for each use.
pub view CutLanes(cut: Overview, shown: Span) {
  <Lane name="Pieces" class="piece-lane">
    view icon() { <Icon name={icons.film}/> }
    for placed in cut.pieces key placed.piece.id {
      tip = "{placed.take_name} {placed.piece.frames.label()}, at {placed.place.label()}"
      <Bar
        frames={placed.place}
        shown={shown}
        tip={tip}
        caption={placed.take_name}
        class="piece-bar"
      />
    }
  </Lane>
  for timeline in cut.timelines {
    <UseLane timeline={timeline} everyone={cut.everyone} shown={shown}/>
  }
}

view UseLane(timeline: Timeline, everyone: [CastMember], shown: Span) {
  <Lane name={timeline.use.title} class="use-lane">
    view icon() { <UseIcon use={timeline.use}/> }
    for stretch in timeline.stretches key stretch.frames.first {
      names = stretch.missing.map(track => name_of(everyone, track.person_id)).join(", ")
      tip = "{timeline.use.title} {stretch.frames.label()}: missing {names}"
      <Bar frames={stretch.frames} shown={shown} tip={tip} caption={names} class="uncleared"/>
    }
  </Lane>
}

pub view Legend() {
  <div class="row legend muted">
    <span><i class="cleared"></i>"Cleared"</span>
    <span><i class="uncleared"></i>"Not cleared"</span>
  </div>
}
