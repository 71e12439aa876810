expect Timecode.read("01:02:03:04") == Timecode { hours: 1, minutes: 2, seconds: 3, frames: 4 }

test "only four pairs of digits are read as a timecode" {
  text = each("", "01:02:03", "01:02:03:04:05", "1:02:03:04", "01:02:03;04", "01:02:03:+4")
  expect Timecode.read(text) is none
}

test "a timecode's minutes, seconds and frames each have a limit" {
  expect Timecode.read("00:59:59:24")?.elapsed(25) == 89_999
  expect Timecode.read(each("00:60:00:00", "00:00:60:00", "00:00:00:25"))?.elapsed(25) is none
  expect Timecode.read("00:00:00:25")?.elapsed(30) == 25
}

test "a frame's timecode reads back as that frame" (elapsed: u32, rate: FrameRate) {
  frame = Int(elapsed) % (360_000 * rate) + 1
  written = timecode(frame, rate)
  expect Timecode.read(written) is some(code)
    and code.elapsed(rate) == frame - 1
    and code.label() == written
}

test "a timecode shifts to any other that's possible" (from: u32, to: u32, rate: FrameRate) {
  (first, second) = (Int(from) % (360_000 * rate), Int(to) % (360_000 * rate))
  expect Timecode.read(timecode(first + 1, rate))?.shifted(second - first, rate)?.label()
    == timecode(second + 1, rate)
}

test "a timecode doesn't shift past either end, or from one that's impossible" {
  expect Timecode { frames: 1 }.shifted(-1, 25) == Timecode {}
  expect Timecode { frames: 1 }.shifted(-2, 25) is none
  last_second = Timecode { hours: 99, minutes: 59, seconds: 59 }
  expect last_second.shifted(24, 25) == Timecode { ..last_second, frames: 24 }
  expect last_second.shifted(25, 25) is none
  expect Timecode { frames: 24 }.shifted(1, 24) is none
}
