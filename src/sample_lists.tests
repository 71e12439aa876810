// Edit lists for the takes of `three_takes`, in shoots.tests.

pub const night_bus_list = """
  TITLE: Night Bus
  FCM: NON-DROP FRAME

  001  AX     V   C      10:00:02:00 10:00:06:00 01:00:00:00 01:00:04:00
  * FROM CLIP NAME: street.mov
  002  AX     AA  C      00:00:00:00 00:00:10:00 01:00:00:00 01:00:10:00
  * FROM CLIP NAME: Song.wav
  003  ROOF   V   C      00:00:00:00 00:00:02:00 01:00:05:00 01:00:07:00
  """

pub const street_into_roof = """
  001  STREET V   C      10:00:00:00 10:00:03:20 01:00:00:00 01:00:03:20
  002  AX     V   C      10:00:03:20 10:00:03:20 01:00:03:20 01:00:03:20
  002  AX     V   D 010  00:00:04:00 00:00:06:00 01:00:03:20 01:00:05:20
  EFFECTS NAME IS CROSS DISSOLVE
  * FROM CLIP NAME: Street
  * TO CLIP NAME: Roof
  """

pub const fade_in_and_out = """
  001  BL     V   C      00:00:00:00 00:00:00:00 01:00:00:00 01:00:00:00
  001  SKY    V   D 005  00:00:00:00 00:00:01:00 01:00:00:00 01:00:01:00
  002  SKY    V   C      00:00:01:00 00:00:01:00 01:00:01:00 01:00:01:00
  002  BL     V   D 010  00:00:00:00 00:00:00:20 01:00:01:00 01:00:01:20
  """

pub const sky_into_street = """
  001  SKY    V   C      00:00:02:20 00:00:03:20 01:00:00:00 01:00:01:00
  001  STREET B   D 005  10:00:04:00 10:00:05:00 01:00:01:00 01:00:02:00
  """

pub const street_into_itself = """
  001  STREET V  C      10:00:07:00 10:00:07:20 01:00:00:00 01:00:00:20
  001  STREET V  D 010  10:00:03:16 10:00:04:11 01:00:00:20 01:00:01:15
  """

pub const roof_street_roof = """
  001  ROOF   V  C  00:00:04:00 00:00:05:00 01:00:00:00 01:00:01:00
  002  STREET V  C  10:00:04:00 10:00:05:00 01:00:01:00 01:00:02:00
  003  ROOF   V  C  00:00:05:00 00:00:06:00 01:00:02:00 01:00:03:00
  """

pub const street_roof_black = """
  001  STREET V   C      10:00:00:00 10:00:03:20 01:00:00:00 01:00:03:20
  001  ROOF   V   D 010  00:00:04:00 00:00:06:00 01:00:03:20 01:00:05:20
  002  BL     V   C      00:00:00:00 00:00:01:00 01:00:05:20 01:00:06:20
  """

pub const only_roof = "001  ROOF   V   C      00:00:00:00 00:00:02:00 01:00:00:00 01:00:02:00"

pub const only_street = "001  STREET V  C  10:00:06:10 10:00:08:00 01:00:00:00 01:00:01:15"

// ## Faulty lists

pub const seven_faults = """
  001  ALLEY  V   C      00:00:00:00 00:00:01:00 01:00:00:00 01:00:01:00
  002  SKY    V   C      00:00:03:00 00:00:04:01 01:00:01:00 01:00:02:01
  003  SKY    V   C      00:00:00:00 00:00:01:00 01:00:02:01 01:00:04:01
  M2   SKY    012.5      00:00:00:00
  004  ROOF   V   C      00:00:00:00 00:00:01:00 01:00:04:00 01:00:05:00
  005  ROOF   V   C      00:00:01:00 00:00:01:00 01:00:05:00 01:00:05:00
  005  SKY    V   W001 010 00:00:00:00 00:00:01:00 01:00:05:00 01:00:06:00
  006  ROOF   V   C      00:00:00:00 00:00:00:25 01:00:06:00 01:00:07:00
  """

// The fault is in its third line, which is a dissolve into Street.
pub const blank_reel = """
  001  ROOF   V  C      00:00:04:00 00:00:05:00 01:00:00:00 01:00:01:00
  002  ROOF   V  C      00:00:05:00 00:00:05:00 01:00:01:00 01:00:01:00
  002         V  D 010  10:00:04:00 10:00:05:00 01:00:01:00 01:00:02:00
  003  ROOF   V  C      00:00:05:00 00:00:06:00 01:00:02:00 01:00:03:00
  """

// The same list, with these words before that line's timecodes.
pub fn third_line_beginning(start: Str) -> Text {
  blank_reel.replace("002         V  D 010", start)
}
