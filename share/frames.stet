// Runs of frames, in a take or in the cut.

// The frames from `first` to `last`, including both.
pub data Span { first: Int, last: Int }
  where first <= last, "The last frame can't come before the first."

// The numbers that a take's frames may have. That's enough to count a whole day at 100 a second.
pub const possible_frames = Span { first: 0, last: 9_999_999 }

pub fn Span.is_within(self, outer: Span) -> Bool { outer.first <= @first and @last <= outer.last }

pub fn Span.length(self) -> Int { @last - @first + 1 }

pub fn Span.label(self) -> Text {
  if @first == @last { "{@first}" } else { "{@first}–{@last}" }
}

pub fn Span.has(self, frame: Int) -> Bool { @first <= frame <= @last }

pub fn Span.shifted(self, offset: Int) -> Span {
  Span { first: @first + offset, last: @last + offset }
}

// Returns the frames that are in both, if there are any.
pub fn Span.overlap(self, other: Span) -> Span? {
  claim every frame: Int {
    (result is some(both) and both.has(frame)) == (@has(frame) and other.has(frame))
  }

  (first, last) = (max(@first, other.first), min(@last, other.last))
  if first <= last { Span { first, last } } else { none }
}

pub fn covers(spans: [Span], frame: Int) -> Bool { spans.any(span => span.has(frame)) }

// Puts spans in order, and makes one of any that touch or overlap.
pub fn join(spans: [Span]) -> List<Span> {
  claim every frame: Int { covers(result, frame) == covers(spans, frame) }
  claim are_joined(result)

  in_order = spans.sorted_by(span => span.first)
  var joined = List<Span>()
  for done, span in in_order {
    invariant every frame: Int { covers(joined, frame) == covers(in_order[..done], frame) }
    invariant if joined.last() is some(open) { done > 0 and open.first <= in_order[done - 1].first }

    if joined.last() is some(latest) and span.first <= latest.last + 1 {
      joined[joined.size - 1] = Span { first: latest.first, last: max(latest.last, span.last) }
    } else {
      joined.push(span)
    }
  }

  joined
}

// Returns the frames that both lists have, joined.
pub fn in_both(spans: [Span], others: [Span]) -> List<Span> {
  claim every frame: Int {
    covers(result, frame) == (covers(spans, frame) and covers(others, frame))
  }

  claim are_joined(result)

  join(spans.flat_map(span => others.filter_map(other => other.overlap(span))))
}

// Returns the frames that are in `spans` but not in `others`, joined.
pub fn without(spans: [Span], others: [Span]) -> List<Span> {
  claim every frame: Int {
    covers(result, frame) == (covers(spans, frame) and not covers(others, frame))
  }

  claim are_joined(result)

  in_order = others.sorted_by(other => other.first)
  join(spans.flat_map(span => gaps(span, in_order)))
}

// Returns the parts of `whole` that none of the spans has.
fn gaps(whole: Span, in_order: [Span]) -> List<Span> {
  proved require every i in 0..in_order.size {
    every j in 0..i { in_order[j].first <= in_order[i].first }
  }

  claim every frame: Int {
    covers(result, frame) == (whole.has(frame) and not covers(in_order, frame))
  }

  var found = List<Span>(), next = whole.first
  for done, span in in_order {
    invariant every frame: Int {
      (covers(found, frame) or next <= frame <= whole.last)
        == (whole.has(frame) and not covers(in_order[..done], frame))
    }

    invariant every gap in found {
      every later in in_order[done..] { gap.last < later.first }
    }

    if next <= whole.last and next < span.first {
      found.push(Span { first: next, last: min(span.first - 1, whole.last) })
    }

    next = max(next, span.last + 1)
  }

  if next <= whole.last { found.push(Span { first: next, last: whole.last }) }
  found
}

// Counts each frame once, however many of the spans have it.
pub fn count_frames(spans: [Span]) -> Int { join(spans).sum(span => span.length()) }

// Whether the spans are in order, with at least one frame between each two.
pub spec fn are_joined(spans: [Span]) -> Bool {
  every i in 1..spans.size { spans[i - 1].last + 1 < spans[i].first }
}
