// Places in the cut as an editing program shows them.

pub type FrameRate = Int where 1 <= it <= 100, "Enter a whole number from 1 to 100."

// Gives hours, minutes, seconds and frames. The cut's first frame is 1, and is at 00:00:00:00.
pub fn timecode(frame: Int, rate: FrameRate) -> Text {
  elapsed = frame - 1
  seconds = elapsed / rate
  parts = [seconds / 3600, seconds / 60 % 60, seconds % 60, elapsed % rate]
  parts.map(part => part.zero_pad(2)).join(":")
}

expect timecode(1, 25) == "00:00:00:00"
expect timecode(25, 25) == "00:00:00:24" and timecode(25, 24) == "00:00:01:00"
expect timecode(93_080, 25) == "01:02:03:04"
