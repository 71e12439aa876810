import random

const times = "00:00:01:00 00:00:02:00 01:00:00:00 01:00:01:00"

fn names(lines: [Text]) -> List<Text> {
  list = EditList.read(lines.join("\n"))
  expect list.faults.is_empty()
  list.events.map(event => event.take_name else "(black)")
}

fn faults(lines: [Text]) -> List<Text> {
  EditList.read(lines.join("\n")).faults.map(fault => "{fault.line}: {fault.reason}")
}

test "an event is read whatever the line endings and spacing" {
  end = each("\n", "\r\n", "\r", " \t\n  ")
  list = EditList.read("\u{feff}TITLE: 1{end}{end}012  Roof\tV   D 010 {times}{end}")
  expect list.faults.is_empty()
    and list.events == [
      Event {
        line: 3,
        number: 12,
        take_name: "Roof",
        transition: :dissolve(10),
        source_in: Timecode { seconds: 1 },
        source_out: Timecode { seconds: 2 },
        record_in: Timecode { hours: 1 },
        record_out: Timecode { hours: 1, seconds: 1 },
      },
    ]
}

test "only an event whose track is B or has a V counts" {
  expect names(["001 ROOF {each("V", "B", "A/V", "AA/V", "V2", "v")} C {times}"]) == ["ROOF"]
  expect names(["001 ROOF {each("A", "AA", "A2", "NONE")} C {times}"]).is_empty()
  expect faults(["001 ROOF {each("BB", "X")} C {times}"]) == ["1: This event can't be read."]
  expect names(["001 ROOF AA W001 010 {times}", "002 SONG A C 00:00:00;99"]).is_empty()
}

test "a name belongs to the event just above it, even if that's sound" {
  expect names([
    "* FROM CLIP NAME: Nothing",
    "001 ROOF V C {times}",
    "* TO CLIP NAME: Nothing",
    "002 AX AA C {times}",
    "* FROM CLIP NAME: Song.wav",
    "003 AX V C {times}",
    "* COMMENT: FROM CLIP NAME: Nothing",
    "*From clip name:  Café  wide: 2.mov ",
    "004 SKY V C {times}",
    "* FROM CLIP NAME:",
    "005 BL V C {times}",
    "* FROM CLIP NAME: Black Video",
  ]) == ["ROOF", "Café  wide: 2.mov", "SKY", "(black)"]
}

test "a dissolve's names go to its two sides, and a side with none goes by its reel" {
  (first, second) = ("002 ONE V C {times}", "002 TWO V D 010 {times}")
  (from_name, to_name) = ("* FROM CLIP NAME: Street", "* TO CLIP NAME: Roof")
  expect names([first, second, from_name, to_name]) == ["Street", "Roof"]
  expect names([first, from_name, second, to_name]) == ["Street", "Roof"]
  expect names([first, from_name, to_name, second]) == ["Street", "Roof"]
  expect names([first, second, from_name]) == ["Street", "TWO"]
  expect names([first, second, to_name]) == ["ONE", "Roof"]
  expect names([first, "002 TWO V C {times}", from_name]) == ["ONE", "Street"]
}

test "a line that may be picture is never passed over" {
  line = each(
    "7",
    "001 is not an event",
    "001 ROOF C {times}",
    "001 CAM A V C {times}",
    "001 ROOF TOP V C {times}",
    "001 ROOF V {times}",
    "001 ROOF V C 010 {times}",
    "001 ROOF V D {times}",
    "001 ROOF V D -5 {times}",
    "001 ROOF V D 99999999999999999999 {times}",
    "001x ROOF V C {times}",
    "001 ROOF V C {times} more",
    "001 ROOF V C 00:00:01:00 00:00:02:00 01:00:00:00 01:00:01;00",
  )
  expect faults(["TITLE: Night Bus", line]) == ["2: This event can't be read."]
}

test "wipes and keys are read as other transitions" {
  list = EditList.read("001 ROOF V {each("W001 010", "K", "K B", "K O 030")} {times}")
  expect list.events.map(event => event.transition) == [:other]
}

test "speed changes, split edits and dropped frames are faults" {
  expect faults([
    "FCM: NON-DROP FRAME",
    "FCM: DROP FRAME",
    "M2   SKY    012.5      00:00:00:00",
    "SPLIT:    AUDIO DELAY=  00:00:01:00",
    "* M2 is only a comment here",
  ])
    == [
      "2: Drop-frame timecodes can't be imported.",
      "3: A speed change can't be imported.",
      "4: A split edit can't be imported.",
    ]
}

test "no text makes reading panic" (text: Text) {
  _ = EditList.read("{text}\n1{text}\n* FROM {text}")
}

// ## No event is lost

type Outcome = picture | passed_over | refused

// What becomes of a line that's between two good events. A wipe or a key is read, and refused
// later.
fn outcome_of(line: Str) -> Outcome {
  list = EditList.read("001 ROOF V C {times}\n{line}\n003 ROOF V C {times}")
  match (list.events.map(it => it.line), list.faults.map(it => it.line)) {
    ([1, 2, 3], []) => if list.events[1].transition is :other { :refused } else { :picture }
    ([1, 3], []) => :passed_over
    ([1, 3], [2]) => :refused
    else => panic("a line has one outcome, and spoils no other line")
  }
}

table Reel  | word: Str {
  street    | "STREET"
  auxiliary | "AX"
  black     | "BL"
  numbered  | "007"
}

table Track       | word: Str | is_picture: Bool | is_sound: Bool {
  video           | "V"       | true             | false
  both            | "b"       | true             | false
  sound_and_video | "AA/V"    | true             | false
  stereo          | "AA"      | false            | true
  second_sound    | "a2"      | false            | true
  silent          | "NONE"    | false            | true
  unknown         | "X"       | false            | false
  doubled         | "BB"      | false            | false
}

table Effect | words: Str {
  cut        | "C"
  dissolve   | "D 010"
  wipe       | "W001 010"
  key        | "K B"
  key_out    | "K O 030"
}

type Place = Int where 0 <= it <= 9
type Damage = drop(Place) | join_to_next(Place) | repeat(Place) | insert(Place, Track)
type Damages = List<Damage> where it.size <= 3

fn damaged_words(reel: Reel, track: Track, effect: Effect, damages: [Damage]) -> List<Text> {
  whole: Text = "002 {reel.word} {track.word} {effect.words} {times}"
  var words = whole.words().list().map(word => Text(word))
  for damage in damages {
    // The number is left where it is, so the line still begins with a digit.
    match damage {
      :drop(place) => _ = words.remove(1 + place % (words.size - 1))
      :join_to_next(place) => {
        at = place % (words.size - 1)
        next = words.remove(at + 1)
        words[at] += next
      }
      :repeat(place) => words.insert(place % words.size, copy words[place % words.size])
      :insert(place, stray) => words.insert(1 + place % words.size, stray.word)
    }
  }

  words
}

test "an event is read as picture, passed over as sound or refused, however it's damaged" (
  reel: Reel,
  damages: Damages,
) {
  for track in Track.all {
    for effect in Effect.all {
      words = damaged_words(reel, track, effect, damages)
      third = words[2].upper_ascii()
      match outcome_of(words.join(" ")) {
        :passed_over => expect third == "NONE" or (third.starts_with("A") and not third.has('V'))
        :picture => expect third == "B" or third.has('V')
        :refused => {}
      }
    }
  }
}

test "an event that isn't damaged goes by its track" {
  (reel, track, effect) = (each(Reel.all), each(Track.all), each(Effect.all))
  outcome = outcome_of(damaged_words(reel, track, effect, []).join(" "))

  // The B of a key may be a picture's track that's out of place.
  expect outcome
    == if track.is_picture and effect is :cut | :dissolve {
      :picture
    } else if track.is_sound and effect is not :key {
      :passed_over
    } else {
      :refused
    }
}

// ## Odd characters

// Unicode's White_Space, apart from the two that end a line.
const spaces = "\t\u{b}\u{c} \u{85}\u{a0}\u{1680}\u{2000}\u{2001}\u{2002}\u{2003}\u{2004}\u{2005}"
  + "\u{2006}\u{2007}\u{2008}\u{2009}\u{200a}\u{2028}\u{2029}\u{202f}\u{205f}\u{3000}"

// Each # stands for a clip's name.
const every_kind_of_line = """
  TITLE: Night Bus
  FCM: DROP FRAME

  001 AX V C {times}
  * FROM CLIP NAME: #
  002 SONG AA C {times}
  003 ROOF V C {times}
  003 AX B D 010 {times}
  * TO CLIP NAME: #
  004 SKY V C {times}
  * FROM CLIP NAME:
  * 005 SKY V C {times}
  006 BL V W001 010 {times}
  007 V D 010 {times}
  M2 ROOF 050.0 00:00:05:00
  SPLIT: AUDIO DELAY= 00:00:01:00
  """

// Puts some of `spaces` for each space and at the ends of each line, and invisible marks anywhere.
fn respaced(text: Str, seed: Int) -> Text {
  var rng = random.new(seed), written = ""
  choices = spaces.chars.list()
  for c in " {text.replace("\n", " \n ")} ".chars {
    if rng.below(4) == 0 { written += ["\u{200b}", "\u{feff}"][rng.below(2)] }
    if c == ' ' {
      for _ in 0..=rng.below(2) { written.push_char(choices[rng.below(choices.size)]) }
    } else {
      written.push_char(c)
    }
  }

  written
}

test "a list reads the same with any spaces and invisible marks, but a name keeps its own" (
  seed: Int,
) {
  name = "Café\u{a0} wide\u{200b}:\u{3000}2\u{feff}.mov"
  read = EditList.read(respaced(every_kind_of_line, seed).replace("#", name))
  expect read == EditList.read(every_kind_of_line.replace("#", name))
  expect read.events.map(it => it.take_name else "(black)")
    == [name, "ROOF", name, "SKY", "(black)"]
  expect read.faults.map(it => it.line).sorted() == [2, 14, 15, 16]
}

test "whatever is put around an event, only a * can hide it" (before: Text, after: Text) {
  line = "{before}002 STREET V C {times}{after}".replace("\n", "").replace("\r", "")
  first = line.chars.list().first_where(c => not "{spaces}\u{200b}\u{feff}".contains("{c}"))
  expect (outcome_of(line) is :passed_over) == (first == '*')
}

test "a line with four timecodes in a row is refused if it doesn't begin with a number" {
  line = each(
    "> 002 SONG AA C {times}",
    "\"002 STREET V C {times}\"",
    "> 002 STREET V C 00:00:01;00 00:00:02;00 01:00:00;00 01:00:01;00",
    "\u{ff12} STREET V C {times}",
    times,
  )
  expect faults([line]) == ["1: This event can't be read."]
}

test "a line with fewer timecodes in a row isn't an event" {
  expect outcome_of("AUD 00:00:01:00 00:00:02:00 01:00:00:00 to 01:00:01:00") is :passed_over
}

test "a name under an unreadable event isn't given to the event before" {
  list = EditList.read("001 ROOF V C {times}\n> 002 AX V C {times}\n* FROM CLIP NAME: Street")
  expect list.events.map(it => it.take_name else "(black)") == ["ROOF"]
}
