// Which frame of the cut an editor is looking at, and how closely.
import ../../share/frames { Span }

// Most methods are given `whole`, the cut's frames, since another editor may change its length at
// any time. `zoomed_to` is none while all of it is shown.
pub type Playhead { position: Int = 1, zoomed_to: Span? = none }

const fewest_shown = 12

pub fn Playhead.new() -> Playhead { Playhead {} }

pub fn Playhead.frame(self, whole: Span) -> Int { @position.clamp(whole.first, whole.last) }

pub fn Playhead.shown(self, whole: Span) -> Span { @zoomed_to?.overlap(whole) else whole }

// Scrolls only if the frame is out of view.
pub fn Playhead.go_to(edit self, frame: Int, whole: Span) {
  @position = frame.clamp(whole.first, whole.last)
  if @zoomed_to?.has(@position) == false { @zoom(@shown(whole).length(), whole) }
}

// Shows this many frames, around the current one.
pub fn Playhead.zoom(edit self, count: Int, whole: Span) {
  @position = @frame(whole)
  length = min(max(count, fewest_shown), whole.length())
  first = (@position - length / 2).clamp(whole.first, whole.last - length + 1)
  @zoomed_to = if length == whole.length() {
    none
  } else {
    Span { first, last: first + length - 1 }
  }
}

// Goes to the start of these frames, and shows them with a margin on each side.
pub fn Playhead.focus_on(edit self, frames: Span) {
  margin = max(frames.length() / 2, fewest_shown)
  @position = frames.first
  @zoomed_to = Span { first: frames.first - margin, last: frames.last + margin }
}
