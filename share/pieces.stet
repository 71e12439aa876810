// The pieces of the cut, as editors are shown them.
import ./frames { Span }

// Frames of one take, numbered as in that take.
pub data Shot { take_id: Text, frames: Span }

// A piece with no take is black. If it begins with a dissolve, `outgoing` plays on over its start.
pub data CutPiece { key id: Text, take_id: Text?, frames: Span, outgoing: Shot? }

pub fn CutPiece.must_stay_whole(self) -> Bool { @take_id is none or @outgoing is not none }

// In these two, `place` is the frames of the cut that are filled.
pub data PlacedShot { shot: Shot, take_name: Text, place: Span }
pub data PlacedPiece { piece: CutPiece, place: Span, outgoing: PlacedShot?, own: PlacedShot? }

// The frames that play on come just before the piece's own.
pub fn PlacedPiece.shots(self) -> List<PlacedShot> {
  var shots = List<PlacedShot>()
  if @outgoing is some(outgoing) { shots.push(outgoing) }
  if @own is some(own) { shots.push(own) }
  shots
}
