expect Timecode.read("01:02:03:04") == Timecode { hours: 1, minutes: 2, seconds: 3, frames: 4 }

test "only four pairs of digits are read as a timecode" {
  text = each("", "01:02:03", "01:02:03:04:05", "1:02:03:04", "01:02:03;04", "01:02:03:+4")
  expect Timecode.read(text) is none
}

test "a timecode's minutes, seconds and frames each have a limit" {
  expect Timecode.read("00:59:59:24")?.elapsed(25) == 89_999
  expect Timecode.read(each("00:60:00:00", "00:00:60:00", "00:00:00:25"))?.elapsed(25) is none
  expect Timecode.read("00:00:00:25")?.elapsed(30) == 25
}

test "a frame's timecode reads back as that frame" (elapsed: u32, rate: FrameRate) {
  frame = Int(elapsed) % (360_000 * rate) + 1
  written = timecode(frame, rate)
  expect Timecode.read(written) is some(code)
    and code.elapsed(rate) == frame - 1
    and code.label() == written
}
