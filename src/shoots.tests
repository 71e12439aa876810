// The shoots that scenes begin from. Their figures have been worked out by hand.
import server/scenarios { TestClient }
import ./account { joined, signed_in }
import ./appearances { log }
import ./cut { add_piece }
import ./people { invited }
import ./release { performer_who_says, say_yes }
import ./takes { add_take, set_start }

// Ed is an editor. The last three are the takes' ids.
pub data Shoot {
  ed: TestClient,
  rosa: TestClient,
  maya: TestClient,
  street: Text,
  roof: Text,
  sky: Text,
}

// The cut is empty.
//
//   Take     Frames      Starts at     Logged           Who allows
//   Street   1–500       10:00:00:00   Rosa 100–200     online and advertising
//   Roof     1001–1400   00:00:00:00   Maya 1001–1060   broadcast and online
//   Sky      1–100       00:00:00:00
pub fn three_takes() -> Shoot {
  (ed, _) = invited("Ed", :editor)
  rosa = performer_who_says("Rosa", yes: [:online, :advertising], no: [:broadcast])
  maya = performer_who_says("Maya", yes: [:broadcast, :online])
  street = add_take(ed, "Street", 1, 500)
  (roof, sky) = (add_take(ed, "Roof", 1001, 1400), add_take(ed, "Sky", 1, 100))
  set_start(ed, street, "10:00:00:00")
  log(ed, street, "Rosa", 100, 200)
  log(ed, roof, "Maya", 1001, 1060)
  Shoot { ed, rosa, maya, street, roof, sky }
}

// The three takes, with Sky 1–100 as the cut.
pub fn only_sky() -> Shoot {
  shoot = three_takes()
  add_piece(shoot.ed, shoot.sky, 1, 100)
  shoot
}

// The three takes, with this cut.
//
//   Cut frames   Piece           Rosa
//   1–40         Sky 11–50
//   41–240       Street 51–250   90–190
//   241–250      Sky 1–10
pub fn street_and_sky() -> Shoot {
  shoot = three_takes()
  add_piece(shoot.ed, shoot.sky, 11, 50)
  add_piece(shoot.ed, shoot.street, 51, 250)
  add_piece(shoot.ed, shoot.sky, 1, 10)
  shoot
}

pub const street_and_sky_report: List<Text> = [
  "Broadcast,90,190,00:00:03:14,00:00:07:14,Rosa (90–190),Street: 100–200",
  "All,1,40,00:00:00:00,00:00:01:14,Nobody is logged in this take,Sky: 11–50",
  "All,241,250,00:00:09:15,00:00:09:24,Nobody is logged in this take,Sky: 1–10",
]

// Makes a cut of 200 frames, and returns the editor, Ann and Bo. Ann allows broadcast and online.
// Bo allows online, and refuses broadcast. Cy hasn't answered, but is trimmed out by one frame.
//
//   Cut frames   Piece           Ann       Bo
//   1–50         Roof 101–150    21–50
//   51–150       Stoop 1–100     51–60     61–80, 82
//   151–200      Roof 141–190    151–170
pub fn sample_video() -> (TestClient, TestClient, TestClient) {
  (editor, ann, bo, _) = (signed_in("admin"), joined("ann"), joined("bo"), joined("cy"))
  (roof, stoop) = (add_take(editor, "Roof", 1, 300), add_take(editor, "Stoop", 1, 100))
  log(editor, roof, "ann", 121, 160)
  log(editor, roof, "cy", 191, 300)
  log(editor, stoop, "ann", 1, 10)
  log(editor, stoop, "bo", 11, 30)
  log(editor, stoop, "bo", 32, 32)
  add_piece(editor, roof, 101, 150)
  add_piece(editor, stoop, 1, 100)
  add_piece(editor, roof, 141, 190)
  say_yes(ann, :broadcast)
  say_yes(ann, :online)
  say_yes(bo, :online)
  bo.send(Server.release.refuse(:broadcast))
  (editor, ann, bo)
}
