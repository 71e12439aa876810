// Runs of frames, in a take or in the cut.

// The frames from `first` to `last`, including both.
pub data Span { first: Int, last: Int }
  where first <= last, "The last frame can't come before the first."

// The numbers that a take's frames may have. That's enough to count a whole day at 100 a second.
pub const possible_frames = Span { first: 0, last: 9_999_999 }

pub fn Span.is_within(self, outer: Span) -> Bool { outer.first <= @first and @last <= outer.last }

pub fn Span.length(self) -> Int { @last - @first + 1 }

pub fn Span.label(self) -> Text {
  if @first == @last { "{@first}" } else { "{@first}–{@last}" }
}

pub fn Span.has(self, frame: Int) -> Bool { @first <= frame <= @last }

pub fn Span.shifted(self, offset: Int) -> Span {
  Span { first: @first + offset, last: @last + offset }
}

// Returns the frames that are in both, if there are any.
pub fn Span.overlap(self, other: Span) -> Span? {
  claim every frame: Int {
    (result is some(both) and both.has(frame)) == (@has(frame) and other.has(frame))
  }

  (first, last) = (max(@first, other.first), min(@last, other.last))
  if first <= last { Span { first, last } } else { none }
}

pub fn covers(spans: [Span], frame: Int) -> Bool { spans.any(span => span.has(frame)) }

// Puts spans in order, and makes one of any that touch or overlap.
pub fn join(spans: [Span]) -> List<Span> {
  claim every frame: Int { covers(result, frame) == covers(spans, frame) }
  claim are_joined(result)

  in_order = spans.sorted_by(span => span.first)
  var joined = List<Span>()
  for done, span in in_order {
    invariant every frame: Int { covers(joined, frame) == covers(in_order[..done], frame) }
    invariant if joined.last() is some(open) { done > 0 and open.first <= in_order[done - 1].first }

    if joined.last() is some(latest) and span.first <= latest.last + 1 {
      joined[joined.size - 1] = Span { first: latest.first, last: max(latest.last, span.last) }
    } else {
      joined.push(span)
    }
  }

  joined
}

// Returns the frames that both lists have, joined.
pub fn in_both(spans: [Span], others: [Span]) -> List<Span> {
  claim every frame: Int {
    covers(result, frame) == (covers(spans, frame) and covers(others, frame))
  }

  claim are_joined(result)

  join(spans.flat_map(span => others.filter_map(other => other.overlap(span))))
}

// Counts each frame once, however many of the spans have it.
pub fn count_frames(spans: [Span]) -> Int { join(spans).sum(span => span.length()) }

// Whether the spans are in order, with at least one frame between each two.
pub spec fn are_joined(spans: [Span]) -> Bool {
  every i in 1..spans.size { spans[i - 1].last + 1 < spans[i].first }
}
