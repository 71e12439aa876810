// Places in the cut as an editing program shows them.

pub type FrameRate = Int where 1 <= it <= 100, "Enter a whole number from 1 to 100."

// Gives hours, minutes, seconds and frames. The cut's first frame is 1, and is at 00:00:00:00.
pub fn timecode(frame: Int, rate: FrameRate) -> Text {
  elapsed = frame - 1
  seconds = elapsed / rate
  parts = [seconds / 3600, seconds / 60 % 60, seconds % 60, elapsed % rate]
  parts.map(part => part.zero_pad(2)).join(":")
}

expect timecode(1, 25) == "00:00:00:00"
expect timecode(25, 25) == "00:00:00:24" and timecode(25, 24) == "00:00:01:00"
expect timecode(93_080, 25) == "01:02:03:04"

pub type TwoDigits = Int where 0 <= it <= 99

// A timecode as it was written. Which frame it stands for depends on the rate.
pub data Timecode {
  hours: TwoDigits = 0,
  minutes: TwoDigits = 0,
  seconds: TwoDigits = 0,
  frames: TwoDigits = 0,
}

pub fn Timecode.read(text: Str) -> Timecode? {
  [hours, minutes, seconds, frames] = text.split(':').list() else return none
  Timecode {
    hours: try two_digits(hours),
    minutes: try two_digits(minutes),
    seconds: try two_digits(seconds),
    frames: try two_digits(frames),
  }
}

fn two_digits(text: Str) -> TwoDigits? {
  if text.size == 2 { TwoDigits.of(try text.parse_digits(10)) } else { none }
}

pub fn Timecode.label(self) -> Text {
  "{@hours.zero_pad(2)}:{@minutes.zero_pad(2)}:{@seconds.zero_pad(2)}:{@frames.zero_pad(2)}"
}

// How many frames this is after 00:00:00:00, or none if it's impossible at that rate.
pub fn Timecode.elapsed(self, rate: FrameRate) -> Int? {
  if @minutes >= 60 or @seconds >= 60 or @frames >= rate { return none }
  ((@hours * 60 + @minutes) * 60 + @seconds) * rate + @frames
}

// Returns the timecode that's `count` frames later, or earlier if that's negative. It's none unless
// both are possible at that rate.
pub fn Timecode.shifted(self, count: Int, rate: FrameRate) -> Timecode? {
  claim if result is some(moved) {
    @elapsed(rate) is some(was) and moved.elapsed(rate) == was + count
  }

  elapsed = (try @elapsed(rate)) + count
  if elapsed < 0 { return none }

  (seconds, frames) = (elapsed / rate, elapsed % rate)
  minutes = seconds / 60
  Timecode {
    hours: try TwoDigits.of(minutes / 60),
    minutes: minutes % 60,
    seconds: seconds % 60,
    frames,
  }
}
