// Runs of frames, in a take or in the cut.

// The frames from `first` to `last`, including both.
pub data Span { first: Int, last: Int }
  where first <= last, "The last frame can't come before the first."

// The numbers that a take's frames may have. That's enough to count a whole day at 100 a second.
pub const possible_frames = Span { first: 0, last: 9_999_999 }

pub fn Span.is_within(self, outer: Span) -> Bool { outer.first <= @first and @last <= outer.last }

pub fn Span.length(self) -> Int { @last - @first + 1 }

pub fn Span.label(self) -> Text {
  if @first == @last { "{@first}" } else { "{@first}–{@last}" }
}
