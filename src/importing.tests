import calls { Edit, Seen }
import tasks
import test_tabs { BrowserTab, css }
import server/scenarios { TestClient, becomes_true, kill, start }
import ../share/frames { span }
import ../share/list_limit { most_list_bytes }
import ./appearances { bar_place }
import ./cast { cast_member }
import ./cut { add_piece, cut_in_words, piece_at }
import ./footage { TakeName }
import ./main { play }
import ./overview { marked, report_rows }
import ./people { invited }
import ./release { say_yes }
import ./sample_lists {
  blank_reel, fade_in_and_out, night_bus_list, roof_street_roof, seven_faults, sky_into_street,
  street_into_itself, street_into_roof, third_line_beginning,
}
import ./screen_time { ScreenTime, TakePart }
import ./shoots { only_sky, Shoot, three_takes }
import ./takes { delete_take, rename_take, resize_take, set_start }
import ./removals

pub fn previewed(editor: TestClient, list: ListText) -> Comparison {
  :ready(comparison) = editor.send(Server.importing.preview(list)) else panic("it has faults")
  comparison
}

pub fn import_list(editor: TestClient, list: ListText) {
  editor.send(Server.importing.confirm(list, previewed(editor, list).plan))
}

// The pieces, the length, and each use's uncleared frames.
fn Totals.figures(self) -> List<Int> { [@pieces, @length] + @uncleared.map(it => it.frames) }

test "a preview changes nothing, and confirming replaces just the cut" with scenarios {
  play(() => {
    ed = only_sky().ed
    (before, takes) = (ed.send(Server.overview.get()), ed.send(Server.takes.list()))
    Comparison { now, after, plan } = previewed(ed, night_bus_list)
    expect now.figures() == [1, 100, 0, 0, 0] and after.figures() == [3, 175, 51, 0, 50]
    expect ed.send(Server.overview.get()) == before

    ed.send(Server.importing.confirm(night_bus_list, plan))
    expect cut_in_words(ed) == ["Street 51–150", "black 1–25", "Roof 1001–1050"]
    expect marked(ed, :broadcast) == ["50–100"] and marked(ed, :advertising) == ["126–175"]
    expect previewed(ed, street_into_roof).now == after
    expect ed.send(Server.takes.list()) == takes and ed.send(Server.cast.list()) == before.everyone
  })
}

test "someone who is only in a dissolve is uncleared, and is told so" with scenarios {
  play(() => {
    Shoot { ed, rosa, .. } = only_sky()
    import_list(ed, street_into_roof)
    kill()
    start([])
    expect cut_in_words(ed) == ["Street 1–95", "Street 96–105 over Roof 1101–1150"]
    expect marked(ed, :broadcast) == ["100–105"]
    expect rosa.send(Server.screen_time.mine()) == ScreenTime {
      whole_cut: span(1, 145),
      in_cut: [span(100, 105)],
      takes: [TakePart { name: "Street", logged: [span(100, 200)], kept: [span(100, 105)] }],
    }

    import_list(ed, sky_into_street)
    expect cut_in_words(ed) == ["Sky 71–95", "Sky 96–100 over Street 101–125"]
    expect marked(ed, :broadcast) == ["26–50"]
  })
}

fn stays_whole(editor: TestClient, index: Int) -> Bool {
  piece = piece_at(editor, index)
  shorter = span(piece.frames.first, piece.frames.last - 1)
  replies = [
    editor.post_call(Server.cut.trim(piece.id, Edit.of(piece.frames, shorter))),
    editor.post_call(Server.cut.split(Seen.of(piece), piece.frames.last)),
  ]
  replies.all(reply => reply.status() == 400 and reply.contains("can't be trimmed or split"))
}

test "the frames that play on stay in the cut when the piece before has gone" with scenarios {
  play(() => {
    Shoot { ed, street, .. } = only_sky()
    import_list(ed, street_into_roof)
    ed.send(Server.cut.remove(Seen.of(piece_at(ed, 0))))
    expect ed.send(Server.cut.pieces()).map(it => it.place) == [span(1, 50)]
    expect marked(ed, :broadcast) == ["5–10"] and stays_whole(ed, 0)
    expect delete_take(ed, street) fails e and e.message.contains("in the cut")
    expect resize_take(ed, street, 97, 500, answer: :keep) fails e
      and e.message.contains("keep frames 96–105")
    resize_take(ed, street, 96, 500, answer: :keep)
    expect marked(ed, :broadcast) == ["5–10"]

    ed.send(Server.cut.remove(Seen.of(piece_at(ed, 0))))
    delete_take(ed, street)
  })
}

test "black and dissolves move whole, and a fade from black is an ordinary piece" with scenarios {
  play(() => {
    ed = only_sky().ed
    import_list(ed, night_bus_list)
    expect stays_whole(ed, 1) and ed.send(Server.overview.get()).unlogged.is_empty()

    import_list(ed, fade_in_and_out)
    expect cut_in_words(ed) == ["Sky 1–25", "Sky 26–35 over black 1–20"] and stays_whole(ed, 1)
    first = piece_at(ed, 0)
    _ = ed.send(Server.cut.trim(first.id, Edit.of(first.frames, span(2, 9))))
    ed.send(Server.cut.move(piece_at(ed, 1).id, first.id))
    expect cut_in_words(ed) == ["Sky 26–35 over black 1–20", "Sky 2–9"]
  })
}

test "a list with faults or with no pieces is refused, whatever is sent with it" with scenarios {
  play(() => {
    ed = only_sky().ed
    expect ed.send(Server.importing.preview(seven_faults)) is :faulty(faults)
      and faults.map(it => it.line) == [1, 2, 3, 4, 5, 7, 8]
    only_sound: ListText = night_bus_list.lines()[5]
    plan = previewed(ed, night_bus_list).plan
    for list in [seven_faults, "", only_sound] {
      for sent in [plan, Plan { ..plan, pieces: [] }] {
        expect ed.send(Server.importing.confirm(list, sent)) fails e and e.kind is :invalid
      }
    }

    for list in ["", only_sound] {
      expect ed.send(Server.importing.preview(list)) fails e
        and e.message == "This list gives no pieces."
    }

    expect cut_in_words(ed) == ["Sky 1–100"]
  })
}

test "a damaged dissolve is refused, and shows Rosa once it's mended" with scenarios {
  play(() => {
    ed = only_sky().ed
    expect ed.send(Server.importing.preview(blank_reel)) is :faulty(faults)
      and faults == [Fault { line: 3, reason: "This event can't be read." }]
    import_list(
      ed,
      ListText.of(third_line_beginning("002 STREET V D 010")) else panic("it's short"),
    )
    expect marked(ed, :broadcast) == ["26–50"]
  })
}

test "a preview goes out of date with the cut or the pieces, but not with an answer"
    with scenarios {
  play(() => {
    (Shoot { ed, rosa, maya, street, sky, .. }, (eve, _)) = (only_sky(), invited("Eve", :editor))
    first = Server.importing.confirm(night_bus_list, previewed(ed, night_bus_list).plan)
    add_piece(eve, sky, 1, 10)
    expect ed.send(first) fails e and e.message == "The cut has changed since the preview."

    second = Server.importing.confirm(night_bus_list, previewed(ed, night_bus_list).plan)
    set_start(eve, street, "10:00:01:00")
    expect ed.send(second) fails e and e.message == "The list would now give different pieces."

    third = Server.importing.confirm(night_bus_list, previewed(ed, night_bus_list).plan)
    rename_take(eve, street, "Alley")
    expect ed.send(third) fails e and e.message == "The list no longer fits the takes."
    rename_take(eve, street, "Street")
    say_yes(maya, :advertising)
    expect rosa.send(Server.importing.preview(night_bus_list)) fails e and e.kind is :forbidden
    expect rosa.send(third) fails e and e.kind is :forbidden
    expect cut_in_words(ed) == ["Sky 1–100", "Sky 1–10"]

    ed.send(third)
    expect cut_in_words(ed) == ["Street 26–125", "black 1–25", "Roof 1001–1050"]
    expect marked(ed, :advertising).is_empty() and ed.send(Server.removals.list()).is_empty()
  })
}

test "of two imports and an edit at once, none is lost unseen or mixed with another"
    with scenarios {
  play(() => {
    (Shoot { ed, sky, .. }, (eve, _)) = (only_sky(), invited("Eve", :editor))
    (eds, eves) = (previewed(ed, night_bus_list).plan, previewed(eve, fade_in_and_out).plan)
    statuses = simulate(only: [], () => tasks.map_index(3, i => match i {
      0 => ed.post_call(Server.importing.confirm(night_bus_list, eds)).status()
      1 => eve.post_call(Server.importing.confirm(fade_in_and_out, eves)).status()
      else => eve.post_call(Server.cut.add(sky, span(7, 8))).status()
    }))

    expect cut_in_words(ed).join(", ") == match statuses {
      [200, 400, 200] => "Street 51–150, black 1–25, Roof 1001–1050, Sky 7–8"
      [400, 200, 200] => "Sky 1–25, Sky 26–35 over black 1–20, Sky 7–8"
      [400, 400, 200] => "Sky 1–100, Sky 7–8"
      else => panic("at most one import is accepted, and so is the edit")
    }
  })
}

test "an import is all or nothing, even if the server crashes or its disk fails" with scenarios {
  play(() => {
    ed = only_sky().ed
    importing = Server.importing.confirm(night_bus_list, previewed(ed, night_bus_list).plan)
    imported: List<Text> = ["Street 51–150", "black 1–25", "Roof 1001–1050"]
    same_call = ed.with_header("idempotency-key", "first-import")
    _ = simulate(() => same_call.post_call(importing))
    expect cut_in_words(ed) == imported or cut_in_words(ed) == ["Sky 1–100"]
    same_call.send(importing)
    expect cut_in_words(ed) == imported
  })
}

// ## Through the page

test "the report lists a dissolve's frames before the incoming piece, and never lists black"
    with scenarios, test_tabs {
  play(() => {
    ed = only_sky().ed
    import_list(ed, night_bus_list)
    expect report_rows(ed) == [
      "Broadcast,50,100,00:00:01:24,00:00:03:24,Rosa (50–100),Street: 100–150",
      "Advertising,126,175,00:00:05:00,00:00:06:24,Maya (126–175),Roof: 1001–1050",
    ]

    import_list(ed, street_into_roof)
    rows: List<Text> = [
      "Broadcast,100,105,00:00:03:24,00:00:04:04,Rosa (100–105),Street: 100–105; Roof: 1105–1110",
    ]
    expect report_rows(ed) == rows
    kill()
    start([])
    expect report_rows(ed) == rows

    import_list(ed, fade_in_and_out)
    expect report_rows(ed) == [
      "All,1,25,00:00:00:00,00:00:00:24,Nobody is logged in this take,Sky: 1–25",
      "All,26,35,00:00:01:00,00:00:01:09,Nobody is logged in this take,Sky: 26–35",
    ]
  })
}

test "one side of a dissolve is shown as unlogged, and the other as uncleared"
    with scenarios, test_tabs {
  play(() => {
    ed = only_sky().ed
    import_list(ed, sky_into_street)
    expect report_rows(ed) == [
      "Broadcast,26,50,00:00:01:00,00:00:01:24,Rosa (26–50),Sky: 96–100; Street: 101–125",
      "All,1,25,00:00:00:00,00:00:00:24,Nobody is logged in this take,Sky: 71–95",
      "All,26,30,00:00:01:00,00:00:01:04,Nobody is logged in this take,Sky: 96–100",
    ]
    expect ed.open_tab("/cut").texts(css(".piece .badge"))
      == ["Nobody logged", "Nobody logged in Sky", "Broadcast: 25 uncleared"]
  })
}

test "a dissolve within one take counts both of its sides" with scenarios, test_tabs {
  play(() => {
    Shoot { ed, rosa, .. } = three_takes()
    import_list(ed, street_into_itself)
    expect cut_in_words(ed) == ["Street 176–195", "Street 196–205 over Street 92–111"]
    expect marked(ed, :broadcast) == ["1–25", "29–40"]
    expect report_rows(ed)[1]
      == "Broadcast,29,40,00:00:01:03,00:00:01:14,Rosa (29–40),Street: 204–205; Street: 100–111"
    for tab in [rosa.open_tab("/"), ed.open_tab("/cast/{cast_member(ed, "Rosa").id}")] {
      expect tab.texts(css("td")) == ["Street", "100–200", "100–111, 176–200"]
    }
  })
}

test "a dissolve is shown on its incoming piece, and a performer sees only their side"
    with scenarios, test_tabs {
  play(() => {
    Shoot { ed, rosa, .. } = only_sky()
    import_list(ed, street_into_roof)
    tab = ed.open_tab("/cut")
    expect tab.texts(css(".source > *")) == [
      "Street",
      "Take frames 1–95",
      "Roof",
      "Take frames 1101–1150",
      "Dissolves from Street 96–105, over cut frames 96–105",
    ]
    expect tab.texts(css(".piece .badge.danger")) == ["Broadcast: 6 uncleared"]
    expect tab.is_disabled("Trim Roof at 96–145") and tab.is_disabled("Split Roof at 96–145")
    expect not tab.is_disabled("Trim Street at 1–95")

    tab.visit("/clearance")
    tab.click("Next edge of a stretch")
    expect tab.texts(css(".frame-details .lines > *"))
      == ["00:00:03:24", "Street: 100; Roof: 1105", "Rosa", "Missing broadcast"]

    own = rosa.open_tab("/")
    expect own.texts(css(".moments li")) == ["100–105, from 00:00:03:24"]
    expect own.texts(css("td")) == ["Street", "100–200", "100–105"]
    expect not own.screen().contains("Roof")
  })
}

test "black is shown as black, even once there are no takes left" with scenarios, test_tabs {
  play(() => {
    ed = only_sky().ed
    import_list(
      ed,
      fade_in_and_out.replace(
        "00:00:00:20 01:00:01:00 01:00:01:20",
        "00:00:01:00 01:00:01:00 01:00:02:00",
      ),
    )
    tab = ed.open_tab("/clearance")
    expect bar_place(tab, "Black, at 26–50") == "50% 50%"
    expect bar_place(tab, "Dissolve from Sky 26–35, at 26–35") == "50% 20%"
    tab.type("Frame", "36")
    tab.press("enter")
    expect tab.texts(css(".frame-details .lines > *")) == ["00:00:01:10", "Black"]

    import_list(ed, "1 BL V C 00:00:00:00 00:00:01:00 01:00:00:00 01:00:01:00")
    for logged in ed.send(Server.takes.list()) { delete_take(ed, logged.id) }
    tab.visit("/cut")
    expect tab.texts(css(".source > *")) == ["Black"] and tab.count(css(".badge.success")) == 3
    expect tab.is_disabled("Trim Black at 1–25") and tab.is_disabled("Split Black at 1–25")
    tab.click("Remove Black at 1–25")
    tab.click("Remove")
    expect cut_in_words(ed).is_empty()
  })
}

pub fn choose_list(tab: BrowserTab, contents: [u8], name: Str = "cut.edl") {
  tab.add_file(name, "application/octet-stream", contents)
  tab.type(css("input[type=file]"), name)
}

test "an editor previews a list, cancels, and then imports it" with scenarios, test_tabs {
  play(() => {
    ed = only_sky().ed
    tab = ed.open_tab("/cut")
    tab.click("Import an edit list")
    choose_list(tab, night_bus_list)
    expect tab.texts(css("dialog tbody tr")) == [
      "Pieces 1 3",
      "Length in frames 100 175",
      "Frames uncleared for broadcast 0 51",
      "Frames uncleared for online 0 0",
      "Frames uncleared for advertising 0 50",
    ]
    tab.click("Cancel")
    expect cut_in_words(ed) == ["Sky 1–100"]

    // This has a title in Latin-1, and its reply is lost.
    tab.click("Import an edit list")
    tab.add_file("old.edl", "", concat(["TITLE: Caf", [0xe9], "\n", night_bus_list]))
    tab.drop_files(css(".drop-zone"), ["old.edl"])
    expect becomes_true(5s, () => tab.is_visible("Replace the cut"))
    tab.set_network(:lost_reply(1))
    tab.click("Replace the cut")
    expect becomes_true(20s, () => tab.is_visible("The cut has been replaced."))
    expect tab.texts(css(".source > :first-child")) == ["Street", "Black", "Roof"]
    expect tab.texts(css(".place > span"))
      == ["Cut frames 1–100", "Cut frames 101–125", "Cut frames 126–175"]
  })
}

test "a list that was pasted from a mail still shows Rosa" with scenarios, test_tabs {
  play(() => {
    ed = only_sky().ed
    tab = ed.open_tab("/cut")
    tab.click("Import an edit list")
    choose_list(tab, roof_street_roof.replace("002", "\u{a0}002"))
    tab.click("Replace the cut")
    expect cut_in_words(ed) == ["Roof 1101–1125", "Street 101–125", "Roof 1126–1150"]
    expect marked(ed, :broadcast) == ["26–50"]
  })
}

test "an editor is told why a file is refused, and has nothing to confirm"
    with scenarios, test_tabs {
  play(() => {
    tab = only_sky().ed.open_tab("/cut")
    tab.click("Import an edit list")
    choose_list(tab, night_bus_list)
    choose_list(tab, seven_faults, name: "faults.edl")
    expect tab.is_visible("This list can't be imported. It has 7 faulty lines.")
    expect tab.texts(css("dialog td:first-child")) == ["1", "2", "3", "4", "5", "7", "8"]
    expect tab.texts(css("dialog td:last-child"))[1] == "“Sky” has no frame 101."
    expect not tab.is_visible("Replace the cut")

    choose_list(tab, "", name: "empty.edl")
    expect tab.is_visible("This list gives no pieces.")
    choose_list(tab, night_bus_list.pad_end(most_list_bytes + 1), name: "large.edl")
    expect tab.is_visible("An edit list can be up to 500 kB.")
      and not tab.is_visible("Replace the cut")
    choose_list(tab, night_bus_list.pad_end(most_list_bytes), name: "largest.edl")
    expect tab.is_visible("Replace the cut")
  })
}

test "a preview doesn't quietly follow another editor's change" with scenarios, test_tabs {
  play(() => {
    (Shoot { ed, sky, .. }, (eve, _)) = (only_sky(), invited("Eve", :editor))
    tab = ed.open_tab("/cut")
    tab.click("Import an edit list")
    choose_list(tab, night_bus_list)
    add_piece(eve, sky, 1, 10)
    expect becomes_true(15s, () => tab.count(css(".piece")) == 2)
    tab.click("Replace the cut")
    expect tab.is_visible("The cut has changed since the preview.")
    expect cut_in_words(ed) == ["Sky 1–100", "Sky 1–10"]

    tab.click("Preview again")
    expect tab.texts(css("dialog tbody tr"))[..2] == ["Pieces 2 3", "Length in frames 110 175"]
    tab.click("Replace the cut")
    expect cut_in_words(ed) == ["Street 51–150", "black 1–25", "Roof 1001–1050"]
  })
}

test "a preview and a dissolve fit a phone, even with a long name" with scenarios, test_tabs {
  play(() => {
    Shoot { ed, sky, .. } = only_sky()
    name: TakeName = "Sky".repeat(26)
    rename_take(ed, sky, name)
    tab = ed.open_tab("/cut")
    tab.resize(360, 740)
    tab.click("Import an edit list")
    for list in [seven_faults, sky_into_street] {
      choose_list(tab, list.replace("SKY", name), name: "{name}{list.size}.edl")
      expect not tab.overflows_horizontally(css("dialog"))
    }

    tab.click("Replace the cut")
    expect tab.is_visible("Nobody logged in {name}") and not tab.overflows_horizontally(css("html"))
  })
}

test "a dissolve's ranges each stay on one line, wherever the take's name ends"
    with scenarios, test_tabs {
  set_time_limit(2m)
  play(() => {
    Shoot { ed, sky, .. } = only_sky()
    import_list(ed, sky_into_street)
    tab = ed.open_tab("/cut")
    for length in 1..=16 {
      name: TakeName = "n".repeat(length)
      rename_take(ed, sky, name)
      tab.reload()
      expect tab.texts(css(".piece .range"))
        == ["71–95", "1–25", "101–125", "96–100", "26–30", "26–50"]
      boxes = tab.bounding_boxes(css(".piece .range"))
      expect boxes.all(box => box.height < 1.5 * boxes[0].height)
    }
  })
}
