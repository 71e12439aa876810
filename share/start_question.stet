// When a take's first frame changes, only the editor knows whether frames were dropped or added, so
// that its start timecode should move, or were just renumbered.
import ./timecode { Timecode }

// `moved` is the start that leaves every frame at its timecode, if there's a possible one.
pub data StartQuestion { kept: Timecode, moved: Timecode? }

// `move` has the timecode that the editor was shown.
pub type StartAnswer = keep | move(Timecode)

// The code of an edit that's refused until the question is answered.
pub const needs_start_answer = "needs_start_answer"
