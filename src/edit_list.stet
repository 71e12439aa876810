// Reads the text of a CMX 3600 edit list. Whether it suits the takes is left to conform.stet.
// `line` is always a line's number, counting from 1.
import unicode
import ../share/timecode { Timecode }

pub type Length = Int where it >= 0
pub type Transition = cut | dissolve(Length) | other

// An event that isn't plainly sound. Every cut and dissolve among these is picture, and has no
// `take_name` if it's black.
pub data Event {
  line: Int,
  number: Int,
  take_name: Text?,
  transition: Transition,
  source_in: Timecode,
  source_out: Timecode,
  record_in: Timecode,
  record_out: Timecode,
}

pub data Fault { line: Int, reason: Text }

pub fn Event.fault(self, reason: Str) -> Fault { Fault { line: @line, reason } }

pub data EditList { events: List<Event>, faults: List<Fault> }

pub fn EditList.read(file: Str) -> EditList {
  with_newlines = file.replace("\r\n", "\n").replace("\r", "\n")
  var entries = List<Entry>(), faults = List<Fault>()
  for index, written in with_newlines.lines() {
    (line, text) = (index + 1, LineText { written, plain: with_plain_spaces(written) })
    if text.why_unsupported() is some(reason) {
      faults.push(Fault { line, reason })
    } else if text.is_meant_as_event() {
      entries.push(Entry(line, text))
    } else if not entries.is_empty() {
      entries[entries.size - 1].note_name(text)
    }
  }

  // Sound is only dropped now, so that it takes the names under it along.
  entries.retain(entry => entry.track is not :sound)
  var events = List<Event>()
  for i, entry in entries {
    if read_event(entry, clip_name(entries, i)) is some(event) {
      events.push(event)
    } else {
      faults.push(Fault { line: entry.line, reason: "This event can't be read." })
    }
  }

  EditList { events, faults }
}

// ## Telling what a line is

// Everything goes by the `plain` text, apart from a clip's name.
data LineText { written: Str, plain: Text }

// Returns the words with one ordinary space between each two, and no invisible marks.
fn with_plain_spaces(written: Str) -> Text {
  var plain = "", is_after_space = false
  for c in unicode.trim_where(written, is_spacing).chars {
    if c.is_space() {
      is_after_space = true
    } else if not is_ignored(c) {
      if is_after_space { plain.push(' ') }
      plain.push_char(c)
      is_after_space = false
    }
  }

  plain
}

// A zero-width space, or a byte order mark.
fn is_ignored(c: Char) -> Bool { c is '\u{200b}' | '\u{feff}' }

fn is_spacing(c: Char) -> Bool { c.is_space() or is_ignored(c) }

fn LineText.is_meant_as_event(self) -> Bool {
  @starts_with_digit() or (not @plain.starts_with("*") and @has_four_timecodes())
}

fn LineText.starts_with_digit(self) -> Bool { not @plain.is_empty() and @plain[0].is_digit() }

// They count even if they're drop-frame, or have something such as a quotation mark against them.
fn LineText.has_four_timecodes(self) -> Bool {
  shape = @plain.bytes.map(c => if c.is_digit() { '0' } else if c == ';' { ':' } else { c })
  shape.contains("00:00:00:00 00:00:00:00 00:00:00:00 00:00:00:00")
}

fn LineText.why_unsupported(self) -> Literal? {
  if @begins_with(["M2"]) { return "A speed change can't be imported." }
  if @begins_with(["SPLIT:"]) { return "A split edit can't be imported." }
  if @begins_with(["FCM:", "DROP", "FRAME"]) { return "Drop-frame timecodes can't be imported." }
  none
}

// Whether it begins with these words, whatever their capitals and spacing.
fn LineText.begins_with(self, words: [Str]) -> Bool {
  var rest: Str = @plain
  for word in words {
    start = rest.first_bytes(word.size)
    if not start.equals_no_case_ascii(word) { return false }
    rest = rest[start.size..].trim()
  }

  true
}

// The name is kept as it was written, since its take's name may have the same odd space in it.
fn LineText.name_for(self, side: Str) -> Text? {
  if not @begins_with(["*", side, "CLIP", "NAME:"]) { return none }
  name = unicode.trim_where(try @written.cut(':').1, is_spacing)
  if name.is_empty() { none } else { Text(name) }
}

// ## Splitting an event into its columns

// A line that's meant as an event, however damaged, and the names in the lines under it.
//
//   number   reel     track   rest
//   002      Street   V       D 010 10:00:04:00 10:00:05:00 01:00:01:00 01:00:02:00
data Entry {
  line: Int,
  number: Int? = none,
  reel: Text = "",
  track: TrackKind = :unknown,
  // The transition's words and then the timecodes, in capitals.
  rest: List<Text> = [],
  from_name: Text? = none,
  to_name: Text? = none,
}

// A picture that was passed over would become black, and so look cleared. So a track that looks
// like sound is `doubtful` if the columns may have slipped, as in `001 CAM A V C`.
type TrackKind = picture | sound | doubtful | unknown

fn Entry.new(line: Int, text: LineText) -> Entry {
  words = text.plain.words().list()
  [number, reel, third, ..] = words else return Entry { line }
  (letters, rest) = (third.upper_ascii(), words[3..].map(word => word.upper_ascii()))
  track: TrackKind = if is_picture(letters) {
    :picture
  } else if not is_sound(letters) {
    :unknown
  } else if text.starts_with_digit() and not rest.any(word => is_picture(word)) {
    :sound
  } else {
    :doubtful
  }

  Entry { line, number: number.parse_digits(10), reel, track, rest }
}

fn is_picture(letters: Str) -> Bool { letters == "B" or letters.has('V') }

fn is_sound(letters: Str) -> Bool {
  letters == "NONE" or (letters.starts_with("A") and not letters.has('V'))
}

fn Entry.note_name(edit self, under: LineText) {
  if @from_name is none { @from_name = under.name_for("FROM") }
  if @to_name is none { @to_name = under.name_for("TO") }
}

// ## Reading the columns

// The two lines of a dissolve share the names that are under either.
fn clip_name(entries: [Entry], i: Size) -> Text? {
  entry = entries[i]
  if i > 0 and are_one_event(entries[i - 1], entry) {
    return entry.to_name else try entries[i - 1].to_name
  }

  if entries.get(i + 1) is some(next) and are_one_event(entry, next) {
    return entry.from_name else try next.from_name
  }

  entry.from_name
}

fn are_one_event(first: Entry, second: Entry) -> Bool {
  first.number == second.number
    and first.rest.first() == "C"
    and second.rest.first() is some(transition)
    and transition != "C"
}

// A doubtful track is read too, so that a key on a sound track (`AA K B`) is refused as a key. It
// never gives a piece, since the word that raised the doubt fits neither a cut nor a dissolve.
fn read_event(entry: Entry, name: Text?) -> Event? {
  if entry.track is :unknown or entry.rest.size < 4 { return none }

  (transition, times) = (entry.rest[..entry.rest.size - 4], entry.rest[entry.rest.size - 4..])
  Event {
    line: entry.line,
    number: try entry.number,
    take_name: if entry.reel.equals_no_case_ascii("BL") { none } else { name else entry.reel },
    transition: try read_transition(transition),
    source_in: try Timecode.read(times[0]),
    source_out: try Timecode.read(times[1]),
    record_in: try Timecode.read(times[2]),
    record_out: try Timecode.read(times[3]),
  }
}

fn read_transition(words: [Text]) -> Transition? {
  match words {
    ["C"] => :cut
    ["D", length] => :dissolve(try length.parse_digits(10))
    ["C", ..] | ["D", ..] => none
    // A key may have a second letter, as in `K B` or `K O 030`.
    ["K", ..] | [_] => :other
    [_, length] if length.parse_digits(10) is not none => :other
    else => none
  }
}
