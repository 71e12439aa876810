import calls { Edit, Seen }
import tasks
import test_tabs { css }
import server/scenarios { TestClient, becomes_true, kill, start, wait }
import ../share/frames { span }
import ../share/permission { Use }
import ./appearances { log }
import ./cut { add_piece, cut_in_words, piece_at }
import ./importing { choose_list, import_list, previewed }
import ./main { play }
import ./overview { marked }
import ./people { invited }
import ./release { say_yes }
import ./sample_lists { fade_in_and_out, only_roof, seven_faults, street_roof_black }
import ./shoots { only_sky, Shoot }
import ./takes { add_take, delete_take, rename_take, resize_take }
import ./screen_time
import ./removals

const by_hand: List<Text> = ["Sky 1–100", "Street 91–110"]

const street_roof_black_cut: List<Text> = [
  "Street 1–95",
  "Street 96–105 over Roof 1101–1150",
  "black 1–25",
]

const only_roof_cut: List<Text> = ["Roof 1001–1050"]

const no_import = "There's no import to undo."
const undone = "The last import has already been undone."
const edited = "The cut has been changed by hand since the import."
const another_import = "There's been another import since you were asked, so nothing was undone."

fn cut_by_hand() -> Shoot {
  shoot = only_sky()
  add_piece(shoot.ed, shoot.street, 91, 110)
  shoot
}

fn asked(editor: TestClient) -> Undo { editor.send(Server.undoing.preview()) }

fn Undo.figures(self) -> (Int, Int) { (@pieces, @length) }

fn undo(editor: TestClient) { editor.send(Server.undoing.confirm(asked(editor))) }

// Returns the reason, having checked that nothing changed.
fn refusal(editor: TestClient, previewed: Undo) -> Text {
  before = editor.send(Server.overview.get())
  editor.send(Server.undoing.confirm(previewed)) catch error {
    expect editor.send(Server.overview.get()) == before
    return error.message
  }

  "it was accepted"
}

fn expect_nothing_to_undo(editor: TestClient, reason: Str) {
  expect not editor.send(Server.undoing.is_offered())
  expect asked(editor) fails e and e.message == reason
}

test "another editor undoes an import after a restart, and only once" with scenarios {
  play(() => {
    (Shoot { ed, rosa, .. }, (eve, _)) = (cut_by_hand(), invited("Eve", :editor))
    expect_nothing_to_undo(ed, no_import)
    (before, started) = (ed.send(Server.overview.get()), Clock.now())
    import_list(ed, street_roof_black)
    ended = Clock.now()
    kill()
    wait(1h)
    start([])
    offer = asked(eve)
    expect eve.send(Server.undoing.is_offered()) and offer.figures() == (2, 120)
    expect started <= offer.imported_at <= ended and cut_in_words(ed) == street_roof_black_cut

    eve.send(Server.undoing.confirm(offer))
    expect cut_in_words(ed) == by_hand and ed.send(Server.overview.get()) == before
    expect marked(ed, :broadcast) == ["110–120"]
    expect rosa.send(Server.screen_time.mine()).in_cut == [span(110, 120)]
    expect ed.send(Server.removals.list()).is_empty()
    expect_nothing_to_undo(ed, undone)
    expect refusal(eve, offer) == undone
  })
}

test "only the last import is undone, and its black and dissolves come back" with scenarios {
  play(() => {
    ed = cut_by_hand().ed
    for list in [street_roof_black, only_roof] { import_list(ed, list) }
    undo(ed)
    expect cut_in_words(ed) == street_roof_black_cut
      and ed.send(Server.cut.pieces())[2].place.last == 170
    expect Use.all.map(use => marked(ed, use).join(", ")) == ["100–105", "", ""]
    second = piece_at(ed, 1)
    expect ed.send(Server.cut.trim(second.id, Edit.of(second.frames, span(1101, 1140)))) fails e
      and e.message.contains("can't be trimmed")
    expect_nothing_to_undo(ed, undone)
  })
}

test "an undo goes by today's answers and log" with scenarios {
  play(() => {
    Shoot { ed, rosa, sky, .. } = cut_by_hand()
    import_list(ed, only_roof)
    say_yes(rosa, :broadcast)
    log(ed, sky, "Maya", 11, 20)
    undo(ed)
    expect Use.all.map(use => marked(ed, use).join(", ")) == ["", "", "11–20"]
  })
}

test "previews and refusals leave the undo, but a move that's reversed ends it" with scenarios {
  play(() => {
    ed = cut_by_hand().ed
    import_list(ed, street_roof_black)
    (offer, plan, second) = (asked(ed), previewed(ed, only_roof).plan, piece_at(ed, 1))
    expect ed.send(Server.importing.preview("")) fails e and e.kind is :invalid
    for list in ["", seven_faults] {
      expect ed.send(Server.importing.confirm(list, plan)) fails e and e.kind is :invalid
    }

    expect ed.send(Server.cut.trim(second.id, Edit.of(second.frames, span(1101, 1140)))) fails e
      and e.kind is :invalid
    expect asked(ed) == offer and offer.figures() == (2, 120)

    black = piece_at(ed, 2).id
    ed.send(Server.cut.move(black, piece_at(ed, 0).id))
    ed.send(Server.cut.move(black, none))
    kill()
    start([])
    expect cut_in_words(ed) == street_roof_black_cut and refusal(ed, offer) == edited
    expect_nothing_to_undo(ed, edited)
  })
}

test "each kind of edit ends the undo, unless it leaves the cut as it was" with scenarios {
  play(() => {
    Shoot { ed, sky, .. } = cut_by_hand()
    for kind in ["add", "trim", "split", "remove"] {
      import_list(ed, street_roof_black)
      first = piece_at(ed, 0)
      _ = ed.send(Server.cut.trim(first.id, Edit.of(first.frames, first.frames)))
      for next in [first, piece_at(ed, 1)] { ed.send(Server.cut.move(first.id, next.id)) }
      offer = asked(ed)
      match kind {
        "add" => add_piece(ed, sky, 1, 1)
        "trim" => _ = ed.send(Server.cut.trim(first.id, Edit.of(first.frames, span(2, 95))))
        "split" => ed.send(Server.cut.split(Seen.of(first), 50))
        else => ed.send(Server.cut.remove(Seen.of(first)))
      }

      expect refusal(ed, offer) == edited
    }
  })
}

test "an undo is refused after another import, even one that looks the same" with scenarios {
  play(() => {
    (Shoot { ed, rosa, .. }, (eve, _)) = (cut_by_hand(), invited("Eve", :editor))
    import_list(ed, street_roof_black)
    first = asked(ed)
    import_list(eve, only_roof)
    expect refusal(ed, first) == another_import and cut_in_words(ed) == only_roof_cut
    expect asked(rosa) fails e and e.kind is :forbidden
    expect rosa.send(Server.undoing.confirm(asked(ed))) fails e and e.kind is :forbidden
    second = asked(ed)
    expect second.figures() == (3, 170)
    ed.send(Server.undoing.confirm(second))
    expect cut_in_words(ed) == street_roof_black_cut and refusal(ed, first) == another_import

    // Even the time is the same.
    import_list(eve, only_roof)
    expect refusal(ed, Undo { ..asked(ed), number: second.number }) == another_import
  })
}

test "an empty cut comes back empty" with scenarios {
  play(() => {
    ed = cut_by_hand().ed
    for _ in 0..2 { ed.send(Server.cut.remove(Seen.of(piece_at(ed, 0)))) }
    import_list(ed, only_roof)
    expect asked(ed).figures() == (0, 0)
    undo(ed)
    expect cut_in_words(ed).is_empty()
  })
}

test "an undo is refused while a take lacks the earlier cut's frames, even in a dissolve"
    with scenarios {
  play(() => {
    Shoot { ed, sky, .. } = cut_by_hand()
    for list in [fade_in_and_out, only_roof] { import_list(ed, list) }
    offer = asked(ed)
    resize_take(ed, sky, 1, 34)
    expect refusal(ed, offer)
      == "The earlier cut uses “Sky” 26–35, but that take now only has frames 1–34."
    resize_take(ed, sky, 1, 35)
    rename_take(ed, sky, "Dusk")
    ed.send(Server.undoing.confirm(offer))
    expect cut_in_words(ed) == ["Dusk 1–25", "Dusk 26–35 over black 1–20"]

    import_list(ed, only_roof)
    later = asked(ed)
    delete_take(ed, sky)
    _ = add_take(ed, "Dusk", 1, 100)
    expect refusal(ed, later) == "The earlier cut uses a take that has since been deleted."
  })
}

test "a preview from before an import can be confirmed once that's undone" with scenarios {
  play(() => {
    ed = cut_by_hand().ed
    plan = previewed(ed, only_roof).plan
    import_list(ed, street_roof_black)
    undo(ed)
    ed.send(Server.importing.confirm(only_roof, plan))
    expect cut_in_words(ed) == only_roof_cut and asked(ed).figures() == (2, 120)
  })
}

test "of two undos, an import and an edit at once, none is lost unseen" with scenarios {
  play(() => {
    (Shoot { ed, sky, .. }, (eve, _)) = (cut_by_hand(), invited("Eve", :editor))
    import_list(ed, street_roof_black)
    (undoing, plan) = (Server.undoing.confirm(asked(ed)), previewed(eve, only_roof).plan)
    statuses = simulate(only: [], () => tasks.map_index(4, i => match i {
      0 => ed.post_call(undoing).status()
      1 => eve.post_call(undoing).status()
      2 => eve.post_call(Server.importing.confirm(only_roof, plan)).status()
      else => ed.post_call(Server.cut.add(sky, span(7, 8))).status()
    }))

    kept: List<Text> = match statuses {
      [200, 400, 400, 200] | [400, 200, 400, 200] => by_hand
      [400, 400, 200, 200] => only_roof_cut
      [400, 400, 400, 200] => street_roof_black_cut
      else => panic("at most one undo or import is accepted, and so is the edit")
    }

    expect cut_in_words(ed) == kept + ["Sky 7–8"] and not ed.send(Server.undoing.is_offered())
  })
}

test "an undo is all or nothing, even if the server crashes or its disk fails" with scenarios {
  play(() => {
    ed = cut_by_hand().ed
    import_list(ed, street_roof_black)
    undoing = Server.undoing.confirm(asked(ed))
    same_call = ed.with_header("idempotency-key", "first-undo")
    _ = simulate(() => same_call.post_call(undoing))
    expect cut_in_words(ed)
      == if ed.send(Server.undoing.is_offered()) { street_roof_black_cut } else { by_hand }
    same_call.send(undoing)
    expect cut_in_words(ed) == by_hand
  })
}

// ## Through the page

test "an editor is asked before an import is undone, and may cancel" with scenarios, test_tabs {
  play(() => {
    (Shoot { ed, rosa, .. }, (eve, _)) = (cut_by_hand(), invited("Eve", :editor))
    eds = ed.open_tab("/cut")
    expect not eds.is_visible("Undo import")
    eds.click("Import an edit list")
    choose_list(eds, street_roof_black)
    eds.click("Replace the cut")
    expect eds.is_visible("Undo import")
    eds.close()
    kill()
    wait(3h)
    start([])

    tab = eve.open_tab("/cut")
    tab.click("Undo import")
    expect tab.texts(css("dialog :is(h2, p)")) == [
      "Undo the import of Mar 1, 2027, 9:00 AM?",
      "The cut from just before it comes back, with 2 pieces and 120 frames. There's no redo.",
    ]
    tab.click("Cancel")
    expect cut_in_words(ed) == street_roof_black_cut

    tab.click("Undo import")
    tab.set_network(:lost_reply(1))
    tab.click("Undo the import")
    expect becomes_true(20s, () => tab.is_visible("The import has been undone."))
    expect tab.texts(css(".source > *"))
      == ["Sky", "Take frames 1–100", "Street", "Take frames 91–110"]
    expect tab.texts(css(".piece .badge.danger")) == ["Broadcast: 11 uncleared"]
    expect not tab.is_visible("Undo import")
    expect rosa.open_tab("/").texts(css(".moments li")) == ["110–120, from 00:00:04:09"]
  })
}

test "the question doesn't quietly follow another editor's import" with scenarios, test_tabs {
  play(() => {
    (ed, (eve, _)) = (cut_by_hand().ed, invited("Eve", :editor))
    import_list(ed, street_roof_black)
    tab = ed.open_tab("/cut")
    tab.click("Undo import")
    import_list(eve, only_roof)
    expect becomes_true(15s, () => tab.count(css(".piece")) == 1)
    tab.click("Undo the import")
    expect tab.is_visible(another_import) and cut_in_words(ed) == only_roof_cut

    tab.click("Undo import")
    expect tab.screen().contains("with 3 pieces and 170 frames")
    tab.click("Undo the import")
    expect cut_in_words(ed) == street_roof_black_cut
  })
}

test "an editor is told why there's no undo, even once its button has gone"
    with scenarios, test_tabs {
  play(() => {
    Shoot { ed, sky, .. } = cut_by_hand()
    import_list(ed, only_roof)
    tab = ed.open_tab("/cut")
    tab.click("Undo import")
    add_piece(ed, sky, 1, 10)
    expect becomes_true(15s, () => tab.count(css("header button", text: "Undo import")) == 0)
    tab.click("Undo the import")
    expect tab.is_visible(edited)

    import_list(ed, street_roof_black)
    delete_take(ed, sky)
    tab.reload()
    tab.click("Undo import")
    expect tab.is_visible("The earlier cut uses a take that has since been deleted.")
    expect not tab.is_visible("Undo the import")
  })
}

test "the button and the question fit a phone" with scenarios, test_tabs {
  play(() => {
    ed = cut_by_hand().ed
    import_list(ed, street_roof_black)
    tab = ed.open_tab("/cut")
    tab.resize(360, 740)
    expect not tab.overflows_horizontally(css("html"))
    tab.click("Undo import")
    expect not tab.overflows_horizontally(css("dialog"))
  })
}
