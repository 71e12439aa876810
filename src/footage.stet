// The saved rows that describe the video: its settings, its takes, who is in them, and the cut.
import calls
import unicode
import server/store
import ../share/clearance { Clip, Layer, Sighting }
import ../share/frames { covers, possible_frames, Span }
import ../share/pieces { Shot }
import ../share/timecode { FrameRate, Timecode }
import ./direction { has_direction, without_direction }
import ./meaning { keeps }

pub type VideoTitle = Text
  where not unicode.trim(it).is_empty() and it.char_count() <= 80,
    "Enter a title of up to 80 characters."

pub data Video { title: VideoTitle = "Untitled video", frame_rate: FrameRate = 25 }

pub type TakeName = Text
  where not unicode.trim(it).is_empty() and it.char_count() <= 80,
    "Name the take, in up to 80 characters."

// `name` is as it was typed. It's private so that other code can only get it by `shown_name`.
// `start` is the timecode of its first frame.
pub type Take { name: TakeName, pub frames: Span, pub start: Timecode = Timecode {} }
  where frames.is_within(possible_frames)

pub Take is store.Row

pub fn Take.new(name: TakeName, frames: Span, start: Timecode = Timecode {}) -> Take {
  Take { name, frames, start }
}

pub fn Take.shown_name(self) -> TakeName {
  claim not has_direction(result)

  // Older data may have a name with nothing else in it.
  TakeName.of(without_direction(@name)) else "Unnamed take"
}

pub fn Take.check_has(self, frames: Span) {
  // Just the frames that lie outside the take are refused.
  claim succeeds == (@frames.first <= frames.first and frames.last <= @frames.last)

  if not frames.is_within(@frames) {
    fail calls.invalid("“{@shown_name()}” only has frames {@frames.label()}.")
  }
}

// `shown_name` isn't unique, since older data may have names that differ only in what isn't shown.
pub data TakeIndexes { name: store.Index<Text>, shown_name: store.Index<Text> }

pub TakeIndexes is store.Indexes<Text, Take> {
  fn add_keys(edit self, _id: Text, row: Take) {
    @name.add_unique(unicode.name_key(row.name))
    @shown_name.add(unicode.name_key(row.shown_name()))
  }
}

// Someone who is on screen in these frames of a take.
pub data Appearance { take_id: Text, person_id: Text, frames: Span }

pub data AppearanceIndexes { take_id: store.Index<Text>, person_id: store.Index<Text> }

pub AppearanceIndexes is store.Indexes<Text, Appearance> {
  fn add_keys(edit self, _id: Text, row: Appearance) {
    @take_id.add(row.take_id)
    @person_id.add(row.person_id)
  }
}

// Frames of a take that are in the cut. The cut plays its pieces from the lowest `position` up.
// A piece with no take is black, and its frames only give its length. If it begins with a dissolve,
// `outgoing` is the frames that play on over its start.
pub data Piece { take_id: Text?, frames: Span, position: Int, outgoing: Shot? = none }
  where if outgoing is some(shot) { shot.frames.length() <= frames.length() } else { true }

// It's none if the piece is black.
pub fn Piece.own_shot(self) -> Shot? { @take_id.map(take_id => Shot { take_id, frames: @frames }) }

// All that the piece shows. Each begins at the piece's first frame.
pub fn Piece.shots(self) -> List<Shot> {
  var shots = List<Shot>()
  if @outgoing is some(shot) { shots.push(shot) }
  if @own_shot() is some(shot) { shots.push(shot) }
  shots
}

// `logged_in` is given a take's id, and returns the appearances in it that count.
pub fn Piece.clip(self, logged_in: fn(Text) -> List<Sighting>) -> Clip {
  Clip {
    length: @frames.length(),
    layers: @shots().map(shot => Layer { frames: shot.frames, logged: logged_in(shot.take_id) }),
  }
}

pub fn Piece.frames_from(self, take_id: Str) -> List<Span> {
  claim every frame: Int { covers(result, frame) == keeps(self, take_id, frame) }

  @shots().filter(shot => shot.take_id == take_id).map(shot => shot.frames)
}

pub data PieceIndexes { take_id: store.Index<Text> }

pub PieceIndexes is store.Indexes<Text, Piece> {
  fn add_keys(edit self, _id: Text, row: Piece) {
    if row.take_id is some(take_id) { @take_id.add(take_id) }
    if row.outgoing is some(shot) { @take_id.add(shot.take_id) }
  }
}
