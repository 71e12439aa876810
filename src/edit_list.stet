// Reads the text of a CMX 3600 edit list. Whether it suits the takes is left to conform.stet.
import ../share/timecode { Timecode }

pub type Length = Int where it >= 0
pub type Transition = cut | dissolve(Length) | other

// One event of the picture. It has no `take_name` if it's black.
pub data Event {
  line: Int,
  number: Int,
  take_name: Text?,
  transition: Transition,
  source_in: Timecode,
  source_out: Timecode,
  record_in: Timecode,
  record_out: Timecode,
}

pub data Fault { line: Int, reason: Text }

pub fn Event.fault(self, reason: Str) -> Fault { Fault { line: @line, reason } }

pub data EditList { events: List<Event>, faults: List<Fault> }

// A line that begins with a digit, and the names in the lines under it.
data Entry { line: Int, text: Str, from_name: Str? = none, to_name: Str? = none }

pub fn EditList.read(text: Str) -> EditList {
  with_newlines = text.replace("\r\n", "\n").replace("\r", "\n")
  var entries = List<Entry>(), faults = List<Fault>()
  for index, untrimmed in with_newlines.lines() {
    line = untrimmed.trim()
    if line.is_empty() { continue }

    if line[0].is_digit() {
      entries.push(Entry { line: index + 1, text: line })
    } else if unsupported(line) is some(reason) {
      faults.push(Fault { line: index + 1, reason })
    } else if not entries.is_empty() {
      entries[entries.size - 1].note_name(line)
    }
  }

  entries.retain(entry => not entry.is_plainly_sound())
  var events = List<Event>()
  for i, entry in entries {
    if read_event(entry, clip_name(entries, i)) is some(event) {
      events.push(event)
    } else {
      faults.push(Fault { line: entry.line, reason: "This event can't be read." })
    }
  }

  EditList { events, faults }
}

fn unsupported(line: Str) -> Str? {
  if after_words(line, ["M2"]) is not none { return "A speed change can't be imported." }
  if after_words(line, ["SPLIT:"]) is not none { return "A split edit can't be imported." }
  if after_words(line, ["FCM:", "DROP", "FRAME"]) is not none {
    return "Drop-frame timecodes can't be imported."
  }

  none
}

// Returns the rest of a line that begins with these words, whatever their capitals and spacing.
fn after_words(line: Str, words: [Str]) -> Str? {
  from line

  var rest = line
  for word in words {
    start = rest.first_bytes(word.size)
    if not start.equals_no_case_ascii(word) { return none }
    rest = rest[start.size..].trim()
  }

  rest
}

fn Entry.note_name(edit self, line: Str) {
  from line

  if @from_name is none { @from_name = name_in(line, "FROM") }
  if @to_name is none { @to_name = name_in(line, "TO") }
}

fn name_in(line: Str, side: Str) -> Str? {
  from line

  name = try after_words(line, ["*", side, "CLIP", "NAME:"])
  if name.is_empty() { none } else { name }
}

// A picture that was passed over would become black, and so look cleared. So nothing is passed over
// but sound, and not even that if a later word may be its real track, as in `001 CAM A V C`.
fn Entry.is_plainly_sound(self) -> Bool {
  words = @text.upper_ascii().words().list()
  track = words.get(2) else return false
  is_sound(track) and not words[3..].any(is_picture)
}

fn is_sound(track: Str) -> Bool {
  track == "NONE" or (track.starts_with("A") and not track.has('V'))
}

fn is_picture(track: Str) -> Bool { track == "B" or track.has('V') }

// The two lines of a dissolve share the names that are under either.
fn clip_name(entries: [Entry], i: Size) -> Str? {
  entry = entries[i]
  if i > 0 and are_one_event(entries[i - 1], entry) {
    return entry.to_name else try entries[i - 1].to_name
  }

  if entries.get(i + 1) is some(next) and are_one_event(entry, next) {
    return entry.from_name else try next.from_name
  }

  entry.from_name
}

fn are_one_event(first: Entry, second: Entry) -> Bool {
  [number, _, _, transition, ..] = first.text.words().list() else return false
  [next_number, _, _, next_transition, ..] = second.text.words().list() else return false
  number.parse_digits(10) == next_number.parse_digits(10)
    and transition.equals_no_case_ascii("C")
    and not next_transition.equals_no_case_ascii("C")
}

fn read_event(entry: Entry, name: Str?) -> Event? {
  words = entry.text.words().list()
  if words.size < 8 { return none }

  (reel, track, times) = (words[1], words[2].upper_ascii(), words[words.size - 4..])
  if not is_picture(track) and not is_sound(track) { return none }

  Event {
    line: entry.line,
    number: try words[0].parse_digits(10),
    take_name: if reel.equals_no_case_ascii("BL") { none } else { Text(name else reel) },
    transition: try read_transition(words[3..words.size - 4].map(word => word.upper_ascii())),
    source_in: try Timecode.read(times[0]),
    source_out: try Timecode.read(times[1]),
    record_in: try Timecode.read(times[2]),
    record_out: try Timecode.read(times[3]),
  }
}

fn read_transition(words: [Text]) -> Transition? {
  match words {
    ["C"] => :cut
    ["D", length] => :dissolve(try length.parse_digits(10))
    ["C", ..] | ["D", ..] => none
    // A key may have a second letter, as in `K B` or `K O 030`.
    ["K", ..] | [_] => :other
    [_, length] if length.parse_digits(10) is not none => :other
    else => none
  }
}
