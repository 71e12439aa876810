// The lanes that show a take, or the cut and its clearance.
import icons { Icon }
import ../../share/clearance { Track, tracks }
import ../../share/frames { Span }
import ../../share/pieces { PlacedPiece, PlacedShot }
import ../../src/cast { CastMember }
import ../../src/overview { Overview, Timeline }
import ../../src/takes { LoggedTake }
import ./answers { UseIcon }
import ./lanes { Bar, Lane, Lanes }
import ./lookups { name_of, sightings_in }

// A lane for the pieces, and then one for each use.
pub view CutLanes(cut: Overview, shown: Span) {
  <Lane name="Pieces" class="piece-lane">
    view icon() { <Icon name={icons.film}/> }
    for placed in cut.pieces key placed.piece.id { <PieceBars placed={placed} shown={shown}/> }
  </Lane>
  for timeline in cut.timelines {
    <UseLane timeline={timeline} everyone={cut.everyone} shown={shown}/>
  }
}

view PieceBars(placed: PlacedPiece, shown: Span) {
  if placed.own is some(own) {
    <Bar
      frames={own.place}
      shown={shown}
      tip={shot_tip(own)}
      caption={own.take_name}
      class="piece-bar"
    />
  } else {
    <Bar
      frames={placed.place}
      shown={shown}
      tip="Black, at {placed.place.label()}"
      class="piece-bar black"
    />
  }
  if placed.outgoing is some(outgoing) {
    <Bar
      frames={outgoing.place}
      shown={shown}
      tip="Dissolve from {shot_tip(outgoing)}"
      class="dissolve-bar"
    />
  }
}

fn shot_tip(placed: PlacedShot) -> Text {
  "{placed.take_name} {placed.shot.frames.label()}, at {placed.place.label()}"
}

view UseLane(timeline: Timeline, everyone: [CastMember], shown: Span) {
  <Lane name={timeline.use.title} class="use-lane">
    view icon() { <UseIcon use={timeline.use}/> }
    for stretch in timeline.stretches key stretch.frames.first {
      names = stretch.missing.map(track => name_of(everyone, track.person_id)).join(", ")
      tip = "{timeline.use.title} {stretch.frames.label()}: missing {names}"
      <Bar frames={stretch.frames} shown={shown} tip={tip} caption={names} class="uncleared"/>
    }
  </Lane>
}

pub view PeopleLanes(people: [Track], everyone: [CastMember], shown: Span) {
  for track in people {
    name = name_of(everyone, track.person_id)
    <Lane name={name}>
      for span in track.spans key span.first {
        <Bar frames={span} shown={shown} tip="{name}: {span.label()}" caption={span.label()}/>
      }
    </Lane>
  }
}

// A lane for each person in a take, and then any lanes in `children`.
pub view TakeLanes(logged: LoggedTake, everyone: [CastMember], children: view()) {
  <Lanes shown={logged.details.frames} aria-label="Who appears in {logged.details.name}">
    <PeopleLanes
      people={tracks(sightings_in(logged))}
      everyone={everyone}
      shown={logged.details.frames}
    />
    children()
  </Lanes>
}

pub view Legend() {
  <div class="row legend muted">
    <span><i class="cleared"></i>"Cleared"</span>
    <span><i class="uncleared"></i>"Not cleared"</span>
  </div>
}
