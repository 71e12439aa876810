pub fn span(first: Int, last: Int) -> Span { Span { first, last } }

expect span(10, 12).length() == 3 and span(7, 7).length() == 1
expect span(10, 12).label() == "10–12" and span(7, 7).label() == "7"

expect span(1, 10).overlap(span(10, 20)) == span(10, 10)
expect span(1, 10).overlap(span(11, 20)) is none

test "spans are joined if they touch, and not if a frame lies between them" {
  expect join([]).is_empty()
  expect join([span(11, 20), span(1, 10)]) == [span(1, 20)]
  expect join([span(12, 20), span(1, 10)]) == [span(1, 10), span(12, 20)]
  expect join([span(1, 30), span(1, 2), span(5, 6), span(31, 31)]) == [span(1, 31)]
}

test "taking frames away leaves the rest, in order and joined" {
  expect without([span(100, 200)], [span(120, 180)]) == [span(100, 119), span(181, 200)]
  expect without([span(100, 200)], [span(300, 400), span(150, 260)]) == [span(100, 149)]
  expect without([span(71, 80), span(60, 70)], []) == [span(60, 80)]
  expect without([span(5, 9)], [span(7, 9), span(1, 6), span(2, 3)]).is_empty()
}

test "a frame is counted once" (ends: List<(u8, u8)>) {
  spans = ends.map(((a, b)) => span(min(a, b), max(a, b)))
  var count = 0
  for frame in 0..256 {
    if ends.any(((a, b)) => a <= frame <= b or b <= frame <= a) { count += 1 }
  }

  expect count_frames(spans) == count
}
