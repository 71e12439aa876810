import ../share/frames { span }
import ./cut { piece_in_words }
import ./footage { TakeName }
import ./sample_lists {
  fade_in_and_out, night_bus_list, roof_street_roof, seven_faults, sky_into_street,
  street_into_roof, third_line_beginning,
}

// The takes of `three_takes`, with no server. Each one's id is its name.
fn shoot() -> State {
  var db = State {}
  db.takes.insert("Street", Take("Street", span(1, 500), start: Timecode { hours: 10 }))
  db.takes.insert("Roof", Take("Roof", span(1001, 1400)))
  db.takes.insert("Sky", Take("Sky", span(1, 100)))
  db
}

// Gives the pieces in words, or else the faults.
fn outcome(text: Str, db: State = shoot()) -> List<Text> {
  pieces = conform(db, EditList.read(text)) catch refusal {
    return refusal.faults.map(fault => "{fault.line}: {fault.reason}")
  }

  pieces.map(piece => {
    piece_in_words(piece.take_id, piece.frames, piece.outgoing.map(it => (it.take_id, it.frames)))
  })
}

expect outcome(night_bus_list) == ["Street 51–150", "black 1–25", "Roof 1001–1050"]
expect outcome(street_into_roof) == ["Street 1–95", "Street 96–105 over Roof 1101–1150"]
expect outcome(fade_in_and_out) == ["Sky 1–25", "Sky 26–35 over black 1–20"]
expect outcome(sky_into_street) == ["Sky 71–95", "Sky 96–100 over Street 101–125"]
expect outcome(sky_into_street.replace("D 005", "D 006")) == ["2: “Sky” has no frame 101."]
expect outcome(sky_into_street.replace("D 005", "D 000")) == ["Sky 71–95", "Street 101–125"]

test "every faulty line is given, and no other" {
  expect outcome(seven_faults) == [
    "1: There's no take called “ALLEY”.",
    "2: “Sky” has no frame 101.",
    "3: The source and record lengths differ: 25 and 50 frames.",
    "4: A speed change can't be imported.",
    "5: This overlaps the event before.",
    "7: Only cuts and dissolves can be imported, and not a wipe or a key.",
    "8: 00:00:00:25 is impossible at 25 fps.",
  ]
}

test "an event can't run backward, or begin before its take" {
  backward = each(
    "00:00:01:00 00:00:00:00 01:00:01:00 01:00:00:00",
    "00:00:00:00 00:00:01:00 01:00:01:00 01:00:00:00",
    "00:00:01:00 00:00:00:00 01:00:00:00 01:00:01:00",
  )
  expect outcome("1 BL V C {backward}") == ["1: An out comes before its in."]
  expect outcome("1 STREET V C 09:59:59:24 10:00:00:01 01:00:00:00 01:00:00:02")
    == ["1: “Street” only starts at 10:00:00:00."]
}

test "a dissolve needs its C, and has to fit its incoming piece" {
  no_cut = "A dissolve has to follow a C with the same number, which ends where it starts."
  (first, second) = (sky_into_street.lines()[0], sky_into_street.lines()[1])
  expect outcome(second) == ["1: {no_cut}"]
  expect outcome(sky_into_street.replace("001  SKY", "000  SKY")) == ["2: {no_cut}"]
  expect outcome("{first}\n{second.replace(" 01:00:0", " 01:00:1")}") == ["2: {no_cut}"]
  expect outcome("{sky_into_street}\n1 BL V D 1 00:00:00:00 00:00:01:00 01:00:02:00 01:00:03:00")
    == ["3: {no_cut}"]

  expect outcome(fade_in_and_out.replace("D 010", "D 020"))[1] == "Sky 26–45 over black 1–20"
  expect outcome(fade_in_and_out.replace("D 005", "D 026").replace("D 010", "D 021")) == [
    "2: The dissolve is longer than its incoming piece.",
    "4: The dissolve is longer than its incoming piece.",
  ]
}

test "a dissolve isn't blamed for a fault in its C, nor let off by one" {
  expect outcome(sky_into_street.replace("SKY", "SEA")) == ["1: There's no take called “SEA”."]
  expect outcome(sky_into_street.replace("00:00:03:20", "00:00:03:30"))
    == ["1: 00:00:03:30 is impossible at 25 fps."]
  expect outcome(sky_into_street.replace("02:20", "02:21").replace("D 005", "D 006"))
    == ["1: The source and record lengths differ: 24 and 25 frames.", "2: “Sky” has no frame 101."]
}

test "timecodes are counted at the video's rate, a take's included" {
  var db = shoot()
  db.takes.put("Sky", Take("Sky", span(0, 99), start: Timecode { seconds: 1, frames: 27 }))
  list = "1 SKY V C 00:00:02:00 00:00:03:00 01:00:00:00 01:00:01:00"
  expect outcome(list, db: db) == ["1: “Sky” starts at 00:00:01:27, which is impossible at 25 fps."]
  db.video.frame_rate = 30
  expect outcome(list, db: db) == ["Sky 3–32"]
}

test "a name is tried whole, and then without its last dot and what follows" {
  var db = shoot()
  for name in ["Sky.mov", "Café 1.2", "Twin", "Twin\u{202e}"] {
    db.takes.insert(name, Take(TakeName.of(name) else panic("it's a name"), span(1, 9)))
  }

  (name, expected) = each(
    ("SKY.MOV", "Sky.mov 1"),
    ("sky.mp4", "Sky 1"),
    ("CAFÉ 1.2.mov", "Café 1.2 1"),
    ("Roof.a\u{202e}.mov", "1: There's no take called “Roof.a.mov”."),
    ("twin.mov", "1: Two takes are called “Twin”. Rename one."),
  )
  event = "1 ROOF V C 00:00:00:00 00:00:00:01 01:00:00:00 01:00:00:01"
  expect outcome("{event}\n* FROM CLIP NAME: {name}", db: db) == [expected]
}

test "an event with no frames gives no piece, but a gap beside it is still black" {
  expect outcome("""
    1 SKY V C 00:00:00:00 00:00:00:00 01:00:00:00 01:00:00:00
    2 BL  V C 00:00:00:00 00:00:00:03 01:00:00:02 01:00:00:05
    3 SKY V C 00:00:09:00 00:00:09:00 01:00:00:09 01:00:00:09
    """)
    == ["black 1–2", "black 1–3", "black 1–4"]
}

test "a dissolve's lines find their names in any capitals, even with sound between them" {
  expect outcome("""
    1    ax  v  c      00:00:04:00 00:00:05:00 01:00:00:00 01:00:01:00
    * to clip name: street.MOV
    002  ax  a  c      00:00:00:00 00:00:02:00 01:00:00:00 01:00:02:00
    001  ax  b  d 010  10:00:04:00 10:00:05:00 01:00:01:00 01:00:02:00
    * from clip name: roof
    003  bl  v  c      00:00:00:00 00:00:00:05 01:00:02:00 01:00:02:05
    """)
    == ["Roof 1101–1125", "Roof 1126–1135 over Street 101–125", "black 1–5"]
}

// ## Damaged lists

test "sound is refused if a later word could be a picture's track, and only then" {
  expect outcome("""
    001  ROOF   V   C         00:00:04:00 00:00:05:00 01:00:00:00 01:00:01:00
    002  SONG   AA  K B       00:00:00:00 00:00:01:00 01:00:01:00 01:00:02:00
    003  CAM A  V   C         00:00:00:00 00:00:01:00 01:00:02:00 01:00:03:00
    004  SONG   AA  W001 010  00:00:00:00 00:00:01:00 01:00:03:00 01:00:04:00
    m2   ROOF   050.0         00:00:04:00
    fcm:drop frame
    """)
    == [
      "2: Only cuts and dissolves can be imported, and not a wipe or a key.",
      "3: This event can't be read.",
      "5: A speed change can't be imported.",
      "6: Drop-frame timecodes can't be imported.",
    ]
}

test "a dissolve, a wipe or a key that lacks its reel or its track is refused" {
  start = each(
    "002         V  D 010",
    "002 STREET D 010",
    "002 STREETV D 010",
    "002 V W001 010",
    "002 V K B",
    "002 STREET X D 010",
  )
  expect outcome(third_line_beginning(start)) == ["3: This event can't be read."]
}

expect outcome(third_line_beginning("002 STREET V D 010"))
  == ["Roof 1101–1125", "Roof 1126–1135 over Street 101–125", "Roof 1126–1150"]

const with_street: List<Text> = ["Roof 1101–1125", "Street 101–125", "Roof 1126–1150"]
const with_black: List<Text> = ["Roof 1101–1125", "black 1–25", "Roof 1126–1150"]

test "an odd space at either end of an event, or between its words, changes nothing" {
  (odd, line) = (
    each("", "\u{a0}", "\u{2003}", "\u{3000}", "\u{200b}", "\u{feff}"),
    roof_street_roof.lines()[1],
  )
  expect outcome(roof_street_roof.replace(line, "{odd}{line}")) == with_street
  expect outcome(roof_street_roof.replace(line, "{line}{odd}")) == with_street
  expect outcome(roof_street_roof.replace(" ", "\u{a0}")) == with_street
}

test "sound and a comment leave black" {
  expect outcome(roof_street_roof.replace("STREET V", "STREET {each("AA", "A2", "NONE")}"))
    == with_black
  expect outcome(roof_street_roof.replace("002", "* 002")) == with_black
}

test "an event that doesn't begin with its number is refused" {
  start = each("> 002", "\u{2060}002", "")
  expect outcome(roof_street_roof.replace("002", start)) == ["2: This event can't be read."]
}

test "an odd space doesn't hide a speed change or a clip's name" {
  expect outcome("{roof_street_roof}\n\u{a0}M2 ROOF 050.0 00:00:05:00")
    == ["4: A speed change can't be imported."]
  named =
    roof_street_roof.replace("STREET", "AX").replace("003", "*\u{a0}FROM CLIP NAME: Street\n003")
  expect outcome(named) == with_street
}
