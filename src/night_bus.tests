// A lifelike shoot, for trying the screens and taking pictures of them:
//
//   stet eval src/main.stet 'night_bus().open_tab("/").screenshot("clearance")'
import calls { Edit }
import test_tabs { css }
import server/scenarios { TestClient }
import ./account { signed_in }
import ./appearances { correct, log }
import ./cast { cast_member, identify_as }
import ./cut { add_piece }
import ./main { play }
import ./release { performer_who_says }
import ./takes { add_take }
import ./video { VideoDetails }

// Returns the editor. A performer is `signed_in("maya")`, and so on.
pub fn night_bus() -> TestClient {
  editor = signed_in("admin")
  details = VideoDetails { title: "Night Bus", frame_rate: 24 }
  _ = editor.send(Server.video.update(Edit.of(editor.send(Server.video.details()), details)))
  _ = performer_who_says("Maya Okafor", yes: [:broadcast, :online], no: [:advertising])
  _ = performer_who_says("Luis Ferreira", yes: [:broadcast, :online, :advertising])
  _ = performer_who_says("Jun Watanabe", yes: [:broadcast, :online, :advertising])
  _ = performer_who_says("Rosa Delgado", yes: [:online], no: [:broadcast, :advertising])
  _ = performer_who_says("Walter Pruitt", yes: [:online])
  _ = editor.send(Server.cast.add_untraced("Man with a dog"))
  film_and_cut(editor)
  editor
}

fn film_and_cut(editor: TestClient) {
  street = add_take(editor, "Street wide 3", 1, 1440)
  log(editor, street, "Rosa Delgado", 380, 700)
  correct(editor, street, 410, 655)
  log(editor, street, "Luis Ferreira", 1, 1440)
  log(editor, street, "Jun Watanabe", 200, 1300)
  log(editor, street, "Man with a dog", 700, 820)
  roof = add_take(editor, "Rooftop solo 2", 1001, 2200)
  log(editor, roof, "Maya Okafor", 1040, 1380)
  log(editor, roof, "Maya Okafor", 1900, 2150)
  laundry = add_take(editor, "Laundromat dolly 1", 1, 960)
  log(editor, laundry, "Jun Watanabe", 1, 960)
  neighbor = editor.send(Server.cast.add_untraced("Neighbor in a hat"))
  log(editor, laundry, "Neighbor in a hat", 300, 540)
  identify_as(editor, neighbor, cast_member(editor, "Walter Pruitt").id)
  log(editor, laundry, "Rosa Delgado", 702, 704)
  sky = add_take(editor, "Skyline at dusk", 1, 480)

  add_piece(editor, sky, 49, 288)
  add_piece(editor, street, 121, 600)
  add_piece(editor, roof, 1101, 1580)
  add_piece(editor, laundry, 97, 816)
  add_piece(editor, street, 821, 1300)
  add_piece(editor, roof, 1841, 2200)
}

test "every screen fits a phone" with scenarios, test_tabs {
  play(() => {
    editor = night_bus()
    tab = editor.open_tab("/takes/{editor.send(Server.takes.list())[0].id}")
    tab.resize(360, 740)
    expect not tab.overflows_horizontally(css("html"))
    for address in ["/clearance", "/cut", "/takes", "/cast", "/removals", "/release", "/people"] {
      tab.visit(address)
      expect not tab.overflows_horizontally(css("html"))
    }
  })
}
