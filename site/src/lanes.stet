// The parts of a timeline. Each is given `shown`, the frames that its width stands for.
import ../../share/frames { Span }

// Put `Lane`s in this.
pub view Lanes(shown: Span, children: view(), ...div) {
  <div class="lanes" role="group" ...>
    <div class="lane ruler" aria-hidden="true">
      <span class="lane-name">"Frame"</span>
      <div class="track">
        for frame in ticks(shown) {
          <span class="tick" style.left="{percent(frame - shown.first, shown)}%">{frame}</span>
        }
      </div>
    </div>
    children()
  </div>
}

// Put `Bar`s in this.
pub view Lane(name: Str, icon: view(), children: view(), ...div) {
  <div class="lane" ...>
    <span class="lane-name">icon()<span>{name}</span></span>
    <div class="track">children()</div>
  </div>
}

// `tip` says in words what the bar stands for.
pub view Bar(frames: Span, shown: Span, tip: Str, caption: Str = "", ...div) {
  visible = frames.overlap(shown) else return
  <div
    class="bar"
    class.short={is_short(visible, shown)}
    role="img"
    aria-label={tip}
    data-tip={tip}
    style.--left="{percent(visible.first - shown.first, shown)}%"
    style.width="{percent(visible.length(), shown)}%"
    ...
  >
    <span>{caption}</span>
  </div>
}

// Whether the marker could hide most of a bar. That covers one frame and two pixels, and a fiftieth
// of the narrowest lane is about six.
fn is_short(frames: Span, shown: Span) -> Bool { frames.length() <= 1 + shown.length() / 50 }

// Marks one frame across all the lanes.
pub view Marker(frame: Int, shown: Span) {
  <div class="over-tracks">
    <div
      class="marker"
      style.left="{percent(frame - shown.first, shown)}%"
      style.width="{percent(1, shown)}%"
    ></div>
  </div>
}

// How much of a lane's width this many frames take.
fn percent(count: Int, shown: Span) -> F64 { F64(count) * 100.0 / F64(shown.length()) }

const most_ticks = 10

// The round frame numbers to mark on a ruler. One too near the end would be cut off.
fn ticks(shown: Span) -> List<Int> {
  step = round_up(shown.length().ceil_div(most_ticks))
  var marked = List<Int>(), frame = shown.first.ceil_div(step) * step
  while frame <= shown.last - shown.length() / 20 {
    marked.push(frame)
    frame += step
  }

  marked
}

// Rounds up to 1, 2 or 5 times a power of ten.
fn round_up(count: Int) -> Int {
  var power = 1
  loop {
    for digit in [1, 2, 5] {
      if digit * power >= count { return digit * power }
    }

    power *= 10
  }
}

expect ticks(Span { first: 7, last: 7 }) == [7]
expect ticks(Span { first: 1001, last: 1250 }) == [1050, 1100, 1150, 1200]
