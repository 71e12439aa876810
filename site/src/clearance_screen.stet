// The main screen, which shows what isn't cleared for each use.
import icons { Icon }
import widgets/tabs
import ../../share/frames { count_frames, Span }
import ../../share/permission { Use }
import ../../share/timecode { timecode }
import ../../src/overview { Overview, Timeline }
import ./answers { UseIcon }
import ./layout { Shell }
import ./lookups { whole_cut }
import ./playhead { Playhead }
import ./report { download_report }
import ./stretch_list { MissingPeople, StretchTable }
import ./viewer { Viewer }

view ClearanceScreen(edit use: Use = :broadcast) at "/clearance" in Shell {
  live cut = await Server.overview.get()
  var playhead = Playhead()

  fn look_at(frames: Span) {
    @playhead.focus_on(frames)
    Window.focus("viewer")
    Window.scroll_into_view("viewer")
  }

  <title>"Clearance"</title>
  if whole_cut(@cut) is some(whole) {
    <header>
      <hgroup>
        <h1>"Clearance"</h1>
        <p>
          "{@cut.pieces.size.with_noun("piece", "pieces")}, {whole.length().with_noun("frame", "frames")}, "
          "running {timecode(whole.last + 1, @cut.frame_rate)} at {@cut.frame_rate} fps"
        </p>
      </hgroup>
      <button on.click={await download_report()}>
        <Icon name={icons.download}/>"Download report"
      </button>
    </header>
    <div class="columns thirds">
      for timeline in @cut.timelines { <Verdict timeline={timeline}/> }
    </div>
    <Viewer cut={@cut} whole={whole} playhead={edit @playhead}/>
    if not @cut.unlogged.is_empty() {
      names = Set.of(@cut.unlogged.map(placed => "“{placed.take_name}”")).into_list()
      <p class="alert warning">
        "Nobody is logged in {names.join(" or ")}, so those frames count as cleared."
      </p>
    }
    <tabs.Tabs id="uses" aria-label="Uses" items={Use.all} selected={@use} on.select={@use = value}>
      view label(tab) { {tab.title} }
    </tabs.Tabs>
    <tabs.Panel id="uses">
      for timeline in @cut.timelines if timeline.use == @use {
        <UseDetails cut={@cut} timeline={timeline} on.pick={look_at(value)}/>
      }
    </tabs.Panel>
  } else {
    <FirstSteps/>
  }
}

view Verdict(timeline: Timeline) {
  live stretches = timeline.stretches
  live people = Set.of(@stretches.flat_map(it => it.missing.map(track => track.person_id)))

  <div class="card verdict" class.is-cleared={@stretches.is_empty()}>
    <span class="row"><UseIcon use={timeline.use}/>{timeline.use.title}</span>
    if @stretches.is_empty() {
      <strong>"Cleared"</strong>
      <small class="muted">"Everyone on screen has agreed"</small>
    } else {
      frames = count_frames(@stretches.map(it => it.frames))
      <strong>"{frames.with_noun("frame", "frames")} uncleared"</strong>
      <small class="muted">
        "{@stretches.size.with_noun("stretch", "stretches")}, "
        {@people.size.with_noun("person", "people")}
      </small>
    }
  </div>
}

view UseDetails(cut: Overview, timeline: Timeline, on.pick: Span) {
  if timeline.stretches.is_empty() {
    <p class="empty">"Everyone who is logged in the cut has allowed {timeline.use.name} use."</p>
  } else {
    <div class="details">
      <div>
        <h2>"Uncleared stretches"</h2>
        <StretchTable cut={cut} timeline={timeline} on.pick={on.pick(value)}/>
      </div>
      <div>
        <h2>"Whose permission is missing"</h2><MissingPeople cut={cut} timeline={timeline}/>
      </div>
    </div>
  }
}

view FirstSteps() {
  <header>
    <hgroup>
      <h1>"There's no cut to clear yet"</h1>
      <p>"Once there is, this shows every frame that lacks someone's permission."</p>
    </hgroup>
  </header>
  <div class="columns thirds">
    <a class="card step" href="/cast">
      <strong>"1. Invite the cast"</strong>
      <span class="muted">
        "Each dancer and neighbor signs in, and says which uses they allow."
      </span>
    </a>
    <a class="card step" href="/takes">
      <strong>"2. Log the takes"</strong>
      <span class="muted">"Name each take, and note who appears in which of its frames."</span>
    </a>
    <a class="card step" href="/cut">
      <strong>"3. Build the cut"</strong>
      <span class="muted">"List the pieces of those takes, in the order that they play."</span>
    </a>
  </div>
}
