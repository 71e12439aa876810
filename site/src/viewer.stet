// The timelines with a playhead, to step through the cut and zoom in as far as single frames.
import icons { Icon }
import page
import widgets/shortcuts { Command }
import ../../share/frames { Span }
import ../../src/overview { Overview }
import ./frame_details { FrameDetails }
import ./lanes { Lanes, Marker }
import ./playhead { Playhead }
import ./timeline { CutLanes, Legend, PeopleLanes }

type Move = previous_edge | back | forward | next_edge | zoom_out | zoom_in | show_all

const commands: List<Command<Move>> = [
  Command { id: Move.previous_edge, label: "Previous edge of a stretch", keys: "shift+left" },
  Command { id: Move.back, label: "Back a frame", keys: "left" },
  Command { id: Move.forward, label: "Forward a frame", keys: "right" },
  Command { id: Move.next_edge, label: "Next edge of a stretch", keys: "shift+right" },
  Command { id: Move.zoom_out, label: "Zoom out", keys: "-" },
  Command { id: Move.zoom_in, label: "Zoom in", keys: "=" },
  Command { id: Move.show_all, label: "Show the whole cut", keys: "0" },
]

pub view Viewer(cut: Overview, whole: Span, edit playhead: Playhead) {
  live frame = @playhead.frame(whole)
  live shown = @playhead.shown(whole)
  var listener = shortcuts.Listener()
  var shows_people = false

  fn go_to(target: Int) { @playhead.go_to(target, whole) }

  fn run(move: Move) {
    match move {
      :previous_edge => go_to(edges(cut).filter(it => it < @frame).max() else whole.first)
      :back => go_to(@frame - 1)
      :forward => go_to(@frame + 1)
      :next_edge => go_to(edges(cut).filter(it => it > @frame).min() else whole.last)
      :zoom_out => @playhead.zoom(@shown.length() * 2, whole)
      :zoom_in => @playhead.zoom(@shown.length() / 2, whole)
      :show_all => @playhead.zoom(whole.length(), whole)
    }
  }

  <div
    id="viewer"
    class="card stack dark suite"
    tabindex="-1"
    on.keydown={if @listener.press(event, commands) is some(move) { run(move) }}
  >
    <div class="row toolbar">
      <label class="row frame-field">
        "Frame" <input inputmode="numeric" value={@frame} on.change={go_to(value)}/>
      </label>
      <div class="moves">
        for command in commands key command.id {
          <MoveButton command={command} on.click={run(command.id)}/>
        }
      </div>
      <label class="end">
        <input type="checkbox" role="switch" checked={edit @shows_people}/>"Show each person"
      </label>
    </div>
    <Scrubber shown={@shown} on.scrub={go_to(value)}>
      <CutLanes cut={cut} shown={@shown}/>
      if @shows_people {
        <PeopleLanes people={cut.on_screen} everyone={cut.everyone} shown={@shown}/>
      }
      <Marker frame={@frame} shown={@shown}/>
    </Scrubber>
    <div class="row">
      <Legend/>
      if @shown != whole {
        <div class="row end position">
          <small>"Showing {@shown.label()} of {whole.last}"</small>
          <input
            type="range"
            aria-label="Position in the cut"
            min="1"
            max={whole.last}
            value={@frame}
            on.input={go_to(value)}
          />
        </div>
      }
    </div>
    <FrameDetails cut={cut} frame={@frame}/>
  </div>
}

// The first and the last frame of every uncleared stretch.
fn edges(cut: Overview) -> List<Int> {
  stretches = cut.timelines.flat_map(timeline => timeline.stretches)
  stretches.map(it => it.frames.first) + stretches.map(it => it.frames.last)
}

view MoveButton(command: Command<Move>, ...button) {
  <button
    class="ghost icon"
    aria-label={command.label}
    data-tip={command.label}
    data-tip-keys={command.keys}
    ...
  >
    <Icon
      name={match command.id {
        :previous_edge => icons.chevron_first
        :back => icons.chevron_left
        :forward => icons.chevron_right
        :next_edge => icons.chevron_last
        :zoom_out => icons.zoom_out
        :zoom_in => icons.zoom_in
        :show_all => icons.maximize
      }}
    />
  </button>
}

// Lanes that report the frame under the pointer for as long as it's held down.
view Scrubber(shown: Span, children: view(), on.scrub: Int) {
  var is_held = false

  fn follow(pointer: PointerEvent) {
    track = page.rect("#viewer .ruler .track") else return
    offset = (pointer.client_x - track.x) / track.width * F64(shown.length())
    on.scrub(shown.first + offset.floor().to_int_clamped(0, shown.length() - 1))
  }

  <Lanes
    class="scrubber"
    shown={shown}
    aria-label="Timelines"
    on.pointerdown={
      @is_held = event.button == 0
      if @is_held { follow(event) }
    }
    on.pointermove={if @is_held { follow(event) }}
    on.pointerup={@is_held = false}
    on.pointercancel={@is_held = false}
  >
    children()
  </Lanes>
}
