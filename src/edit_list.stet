// Reads the text of a CMX 3600 edit list. Whether it suits the takes is left to conform.stet.
import unicode
import ../share/timecode { Timecode }

pub type Length = Int where it >= 0
pub type Transition = cut | dissolve(Length) | other

// One event of the picture. It has no `take_name` if it's black.
pub data Event {
  line: Int,
  number: Int,
  take_name: Text?,
  transition: Transition,
  source_in: Timecode,
  source_out: Timecode,
  record_in: Timecode,
  record_out: Timecode,
}

pub data Fault { line: Int, reason: Text }

pub fn Event.fault(self, reason: Str) -> Fault { Fault { line: @line, reason } }

pub data EditList { events: List<Event>, faults: List<Fault> }

// A line that's meant as an event, with plain spaces, and the names in the lines under it.
data Entry { line: Int, text: Text, from_name: Str? = none, to_name: Str? = none }

pub fn EditList.read(text: Str) -> EditList {
  with_newlines = text.replace("\r\n", "\n").replace("\r", "\n")
  var entries = List<Entry>(), faults = List<Fault>()
  for index, written in with_newlines.lines() {
    line = with_plain_spaces(written)
    if unsupported(line) is some(reason) {
      faults.push(Fault { line: index + 1, reason })
    } else if is_meant_as_event(line) {
      entries.push(Entry { line: index + 1, text: line })
    } else if not entries.is_empty() {
      entries[entries.size - 1].note_name(line, written)
    }
  }

  entries.retain(entry => not entry.is_plainly_sound())
  var events = List<Event>()
  for i, entry in entries {
    if read_event(entry, clip_name(entries, i)) is some(event) {
      events.push(event)
    } else {
      faults.push(Fault { line: entry.line, reason: "This event can't be read." })
    }
  }

  EditList { events, faults }
}

// Returns the line's words with one ordinary space between each two, and no invisible marks.
fn with_plain_spaces(line: Str) -> Text {
  var plain = "", is_after_space = false
  for c in unicode.trim_where(line, is_spacing).chars {
    if c.is_space() {
      is_after_space = true
    } else if not is_ignored(c) {
      if is_after_space { plain.push(' ') }
      plain.push_char(c)
      is_after_space = false
    }
  }

  plain
}

// A zero-width space, or a byte order mark.
fn is_ignored(c: Char) -> Bool { c is '\u{200b}' | '\u{feff}' }

fn is_spacing(c: Char) -> Bool { c.is_space() or is_ignored(c) }

fn is_meant_as_event(line: Str) -> Bool {
  starts_with_digit(line) or (not line.starts_with("*") and has_four_timecodes(line))
}

fn starts_with_digit(line: Str) -> Bool { not line.is_empty() and line[0].is_digit() }

// They count even if they're drop-frame, or have something such as a quotation mark against them.
fn has_four_timecodes(line: Str) -> Bool {
  shape = line.bytes.map(c => if c.is_digit() { '0' } else if c == ';' { ':' } else { c })
  shape.contains("00:00:00:00 00:00:00:00 00:00:00:00 00:00:00:00")
}

fn unsupported(line: Str) -> Str? {
  if begins_with(line, ["M2"]) { return "A speed change can't be imported." }
  if begins_with(line, ["SPLIT:"]) { return "A split edit can't be imported." }
  if begins_with(line, ["FCM:", "DROP", "FRAME"]) {
    return "Drop-frame timecodes can't be imported."
  }

  none
}

// Whether a line begins with these words, whatever their capitals and spacing.
fn begins_with(line: Str, words: [Str]) -> Bool {
  var rest = line
  for word in words {
    start = rest.first_bytes(word.size)
    if not start.equals_no_case_ascii(word) { return false }
    rest = rest[start.size..].trim()
  }

  true
}

fn Entry.note_name(edit self, line: Str, written: Str) {
  from written

  if @from_name is none { @from_name = name_in(line, written, "FROM") }
  if @to_name is none { @to_name = name_in(line, written, "TO") }
}

// The name is kept as it was written, since its take's name may have the same odd space in it.
fn name_in(line: Str, written: Str, side: Str) -> Str? {
  from written

  if not begins_with(line, ["*", side, "CLIP", "NAME:"]) { return none }
  name = unicode.trim_where(try written.cut(':').1, is_spacing)
  if name.is_empty() { none } else { name }
}

// A picture that was passed over would become black, and so look cleared. So nothing is passed over
// but sound, and not even that if a later word may be its real track, as in `001 CAM A V C`.
fn Entry.is_plainly_sound(self) -> Bool {
  words = @text.upper_ascii().words().list()
  track = words.get(2) else return false
  starts_with_digit(@text) and is_sound(track) and not words[3..].any(is_picture)
}

fn is_sound(track: Str) -> Bool {
  track == "NONE" or (track.starts_with("A") and not track.has('V'))
}

fn is_picture(track: Str) -> Bool { track == "B" or track.has('V') }

// The two lines of a dissolve share the names that are under either.
fn clip_name(entries: [Entry], i: Size) -> Str? {
  entry = entries[i]
  if i > 0 and are_one_event(entries[i - 1], entry) {
    return entry.to_name else try entries[i - 1].to_name
  }

  if entries.get(i + 1) is some(next) and are_one_event(entry, next) {
    return entry.from_name else try next.from_name
  }

  entry.from_name
}

fn are_one_event(first: Entry, second: Entry) -> Bool {
  [number, _, _, transition, ..] = first.text.words().list() else return false
  [next_number, _, _, next_transition, ..] = second.text.words().list() else return false
  number.parse_digits(10) == next_number.parse_digits(10)
    and transition.equals_no_case_ascii("C")
    and not next_transition.equals_no_case_ascii("C")
}

fn read_event(entry: Entry, name: Str?) -> Event? {
  words = entry.text.words().list()
  if words.size < 8 { return none }

  (reel, track, times) = (words[1], words[2].upper_ascii(), words[words.size - 4..])
  if not is_picture(track) and not is_sound(track) { return none }

  Event {
    line: entry.line,
    number: try words[0].parse_digits(10),
    take_name: if reel.equals_no_case_ascii("BL") { none } else { Text(name else reel) },
    transition: try read_transition(words[3..words.size - 4].map(word => word.upper_ascii())),
    source_in: try Timecode.read(times[0]),
    source_out: try Timecode.read(times[1]),
    record_in: try Timecode.read(times[2]),
    record_out: try Timecode.read(times[3]),
  }
}

fn read_transition(words: [Text]) -> Transition? {
  match words {
    ["C"] => :cut
    ["D", length] => :dissolve(try length.parse_digits(10))
    ["C", ..] | ["D", ..] => none
    // A key may have a second letter, as in `K B` or `K O 030`.
    ["K", ..] | [_] => :other
    [_, length] if length.parse_digits(10) is not none => :other
    else => none
  }
}
