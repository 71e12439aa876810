// The invisible characters that set text's direction. One of them in a name could turn the frames
// or the names after it backward.

pub fn sets_direction(c: Char) -> Bool {
  Int(c) is 0x61c | 0x200e..=0x200f | 0x202a..=0x202e | 0x2066..=0x2069
}

pub fn without_direction(text: Str) -> Text {
  claim not has_direction(result)

  var kept = ""
  for c in text.chars {
    if not sets_direction(c) { kept.push_char(c) }
  }

  kept
}

pub spec fn has_direction(text: Str) -> Bool {
  any c in text.chars { sets_direction(c) }
}
