import tasks
import test_tabs { css }
import server/scenarios { TestClient, wait }
import ../share/frames { span }
import ./account { signed_in }
import ./appearances { bar_place, log }
import ./main { play }
import ./people { invited }
import ./takes { add_take, delete_take, resize_take }

pub fn add_piece(editor: TestClient, take_id: Str, first: Int, last: Int) {
  editor.send(Server.cut.add(take_id, span(first, last)))
}

pub fn piece_at(editor: TestClient, index: Int) -> CutPiece {
  editor.send(Server.cut.pieces())[index].piece
}

// Writes a piece as in "Sky 96–100 over Street 101–125", or "black 1–25" if it has no take.
pub fn piece_in_words(take_name: Text?, frames: Span, outgoing: (Text, Span)?) -> Text {
  own: Text = "{take_name else "black"} {frames.label()}"
  (name, playing_on) = outgoing else return own
  "{name} {playing_on.label()} over {own}"
}

pub fn cut_in_words(editor: TestClient) -> List<Text> {
  editor.send(Server.cut.pieces()).map(placed => {
    frames = placed.own?.shot.frames else placed.piece.frames
    expect placed.place.length() == frames.length()
    outgoing = placed.outgoing.map(it => (it.take_name, it.shot.frames))
    piece_in_words(placed.own?.take_name, frames, outgoing)
  })
}

// Writes each piece as its frames in the take, and then in the cut.
fn listing(editor: TestClient) -> List<Text> {
  editor.send(Server.cut.pieces()).map(it => "{it.piece.frames.label()} at {it.place.label()}")
}

// Cuts three pieces from one take, and returns its id.
fn three_pieces(editor: TestClient) -> Text {
  roof = add_take(editor, "Roof", 1, 100)
  add_piece(editor, roof, 11, 20)
  add_piece(editor, roof, 50, 50)
  add_piece(editor, roof, 1, 5)
  roof
}

test "pieces follow one another with no gap, through every kind of edit" with scenarios {
  play(() => {
    editor = signed_in("admin")
    roof = three_pieces(editor)
    expect listing(editor) == ["11–20 at 1–10", "50 at 11", "1–5 at 12–16"]
    editor.send(Server.cut.move(piece_at(editor, 2).id, piece_at(editor, 0).id))
    expect listing(editor) == ["1–5 at 1–5", "11–20 at 6–15", "50 at 16"]
    editor.send(Server.cut.split(Seen.of(piece_at(editor, 1)), 20))
    expect listing(editor) == ["1–5 at 1–5", "11–19 at 6–14", "20 at 15", "50 at 16"]
    editor.send(Server.cut.remove(Seen.of(piece_at(editor, 0))))
    editor.send(Server.cut.remove(Seen.of(piece_at(editor, 0))))
    add_piece(editor, roof, 99, 100)
    expect listing(editor) == ["20 at 1", "50 at 2", "99–100 at 3–4"]
    editor.send(Server.cut.move(piece_at(editor, 0).id, none))
    _ = editor.send(Server.cut.trim(piece_at(editor, 0).id, Edit.of(span(50, 50), span(48, 50))))
    expect listing(editor) == ["48–50 at 1–3", "99–100 at 4–5", "20 at 6"]
  })
}

test "the cut only has frames that were filmed" with scenarios {
  play(() => {
    editor = signed_in("admin")
    roof = three_pieces(editor)
    first = piece_at(editor, 0)
    expect add_piece(editor, roof, 90, 101) fails e and e.message == "“Roof” only has frames 1–100."
    expect editor.send(Server.cut.trim(first.id, Edit.of(first.frames, span(0, 20)))) fails e
      and e.message == "“Roof” only has frames 1–100."
    for frame in [11, 21] {
      expect editor.send(Server.cut.split(Seen.of(first), frame)) fails e
        and e.message == "Choose a frame after 11, up to 20."
    }

    expect resize_take(editor, roof, 2, 100, answer: :keep) fails e
      and e.message.contains("keep frames 1–5")
    expect delete_take(editor, roof) fails e
      and e.message == "This take is in the cut. Remove its pieces first."
  })
}

test "a screen that's out of date can't undo another editor's work" with scenarios {
  play(() => {
    (editor, (eve, _)) = (signed_in("admin"), invited("eve", :editor))
    _ = three_pieces(editor)
    (trimmed, removed) = (piece_at(eve, 0), piece_at(eve, 2))
    _ = editor.send(Server.cut.trim(trimmed.id, Edit.of(trimmed.frames, span(11, 15))))
    editor.send(Server.cut.remove(Seen.of(removed)))

    expect eve.send(Server.cut.trim(trimmed.id, Edit.of(trimmed.frames, span(11, 30)))) fails _
    expect eve.send(Server.cut.split(Seen.of(trimmed), 13)) fails e
      and e.code == "changed_elsewhere"
    expect eve.send(Server.cut.remove(Seen.of(trimmed))) fails e and e.code == "changed_elsewhere"
    expect eve.send(Server.cut.move(trimmed.id, removed.id)) fails e
      and e.message.contains("has changed")
    expect eve.send(Server.cut.move(removed.id, none)) fails e and e.kind is :not_found
    expect listing(eve) == ["11–15 at 1–5", "50 at 6"]
  })
}

test "editors who add, move and split at once lose no frames" with scenarios {
  play(() => {
    (editor, (eve, _)) = (signed_in("admin"), invited("eve", :editor))
    roof = three_pieces(editor)
    (first, last) = (piece_at(editor, 0), piece_at(editor, 2))
    simulate(only: [], () => {
      statuses = tasks.map_index(4, i => match i {
        0 => editor.post_call(Server.cut.split(Seen.of(first), 16)).status()
        1 => eve.post_call(Server.cut.split(Seen.of(first), 16)).status()
        2 => editor.post_call(Server.cut.move(last.id, first.id)).status()
        else => eve.post_call(Server.cut.add(roof, span(99, 100))).status()
      })

      expect statuses.count(status => status == 200) == 3
    })

    expect listing(editor)
      == ["1–5 at 1–5", "11–15 at 6–10", "16–20 at 11–15", "50 at 16", "99–100 at 17–18"]
  })
}

test "a piece is added once, even if the server crashes or its disk fails" with scenarios {
  play(() => {
    editor = signed_in("admin")
    adding = Server.cut.add(add_take(editor, "Roof", 1, 100), span(11, 20))
    same_call = editor.with_header("idempotency-key", "first-piece")
    _ = simulate(() => same_call.post_call(adding))
    same_call.send(adding)
    expect listing(editor) == ["11–20 at 1–10"]
  })
}

// ## Through the page

test "an editor cuts around someone, and then splits, trims and removes" with scenarios, test_tabs {
  play(() => {
    editor = signed_in("admin")
    _ = add_take(editor, "Roof", 1, 10)
    log(editor, add_take(editor, "Stoop", 101, 200), "Admin", 151, 160)
    tab = editor.open_tab("/cut")
    tab.click("Add a piece")
    tab.type("From the take", "Stoop")
    expect tab.is_visible("100 frames, showing 1 person:")
    expect tab.texts(css("dialog .lines > *"))
      == ["Admin", "Missing broadcast, online, advertising"]
    expect tab.texts(css("dialog .number")) == ["151–160"]
    tab.type("Last frame", "201")
    tab.click("Add to the cut")
    expect tab.is_visible("“Stoop” only has frames 101–200.")
    tab.type("Last frame", "150")
    expect tab.is_visible("50 frames, showing nobody.")
      and bar_place(tab, "This piece: 101–150") == "0% 50%"
    tab.click("Add to the cut")

    tab.click("Split Stoop at 1–50")
    tab.type("First frame of the second half", "121")
    tab.press("enter")
    tab.click("Trim Stoop at 1–20")
    tab.type("First frame", "116")
    tab.click("Save")
    expect tab.texts(css(".source small")) == ["Take frames 116–120", "Take frames 121–150"]
    expect tab.texts(css(".place > span")) == ["Cut frames 1–5", "Cut frames 6–35"]
    tab.click("Remove Stoop at 1–5")
    tab.click("Remove")
    expect tab.texts(css(".place > span")) == ["Cut frames 1–30"]
  })
}

test "a moved piece stays where it was dropped while that's saved" with scenarios, test_tabs {
  play(() => {
    editor = signed_in("admin")
    _ = three_pieces(editor)
    tab = editor.open_tab("/cut")
    tab.set_network(:late_request(5s))
    tab.focus("Move Roof at 1–10")
    for key in ["space", "down", "space"] { tab.press(key) }
    expect tab.texts(css(".source small"))
      == ["Take frames 50", "Take frames 11–20", "Take frames 1–5"]
    tab.set_network(:ok)
    wait(15s)
    expect listing(editor) == ["50 at 1", "11–20 at 2–11", "1–5 at 12–16"]
  })
}

test "two editors who trim the same piece don't overwrite each other unasked"
    with scenarios, test_tabs {
  play(() => {
    (editor, (eve, _)) = (signed_in("admin"), invited("eve", :editor))
    _ = three_pieces(editor)
    (first, second) = (editor.open_tab("/cut"), eve.open_tab("/cut"))
    for tab in [first, second] { tab.click("Trim Roof at 1–10") }
    first.type("Last frame", "15")
    second.type("Last frame", "30")
    for tab in [first, second] { tab.click("Save") }
    expect listing(editor)[0] == "11–15 at 1–5"
    second.click("Keep mine")
    second.click("Save")
    expect listing(editor)[0] == "11–30 at 1–20"
  })
}
