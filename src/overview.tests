import test_tabs { css, role }
import server/scenarios { TestClient, becomes_true, kill, start, wait }
import ./account { joined, signed_in, stranger_called }
import ./appearances { bar_place, log }
import ./cut { add_piece, piece_at }
import ./main { play }
import ./release { say_yes }
import ./shoots { sample_video, Shoot, street_and_sky, street_and_sky_report, three_takes }
import ./takes { add_take }

// The rows of the report that an editor downloads, without their quotes.
pub fn report_rows(editor: TestClient) -> List<Text> {
  tab = editor.open_tab("/clearance")
  tab.click("Download report")
  report = copy tab.downloads().last() else panic("nothing was downloaded")
  tab.close()
  report.text().replace("\"", "").lines()[1..].map(row => Text(row))
}

pub fn marked(editor: TestClient, use: Use) -> List<Text> {
  editor.send(Server.overview.get()).timelines[Int(use)].stretches.map(it => it.frames.label())
}

test "stretches join and part as pieces move, and outlast a restart" with scenarios {
  play(() => {
    (editor, _, _) = sample_video()
    expect marked(editor, :advertising) == ["21–80", "82", "151–170"]
    editor.send(Server.cut.move(piece_at(editor, 1).id, none))
    kill()
    start([])
    expect marked(editor, :advertising) == ["21–70", "101–130", "132"]
    expect marked(editor, :broadcast) == ["111–130", "132"] and marked(editor, :online).is_empty()
  })
}

test "each use's timeline marks its stretches, and who is missing" with scenarios, test_tabs {
  play(() => {
    tab = sample_video().0.open_tab("/")
    expect tab.texts(css(".verdict strong"))
      == ["21 frames uncleared", "Cleared", "81 frames uncleared"]
    expect tab.texts(css(".verdict small"))
      == ["2 stretches, 1 person", "Everyone on screen has agreed", "3 stretches, 2 people"]
    expect tab.count(css(".use-lane .bar")) == 5
    expect bar_place(tab, "Stoop 1–100, at 51–150") == "25% 50%"
    expect bar_place(tab, "Broadcast 61–80: missing bo") == "30% 10%"
    expect bar_place(tab, "Broadcast 82: missing bo") == "40.5% 0.5%"
    expect bar_place(tab, "Advertising 21–80: missing ann, bo") == "10% 30%"
    expect bar_place(tab, "Advertising 151–170: missing ann") == "75% 10%"
  })
}

test "narrowing a permission marks each of their pieces on an open screen"
    with scenarios, test_tabs {
  play(() => {
    (editor, ann, _) = sample_video()
    tab = editor.open_tab("/clearance")
    ann.open_tab("/").click("Don't allow online")
    expect becomes_true(15s, () => tab.is_visible("60 frames uncleared"))
    expect bar_place(tab, "Online 21–60: missing ann") == "10% 20%"
    expect marked(editor, :online) == ["21–60", "151–170"]
    expect marked(editor, :broadcast) == ["61–80", "82"]
  })
}

test "an empty cut isn't called cleared, and a performer can't look" with scenarios, test_tabs {
  play(() => {
    tab = signed_in("admin").open_tab("/")
    expect tab.is_visible("There's no cut to clear yet") and not tab.is_visible("Cleared")
    expect joined("ann").send(Server.overview.get()) fails e and e.kind is :forbidden
  })
}

test "each stretch is listed with its timecodes, its people and its takes"
    with scenarios, test_tabs {
  play(() => {
    tab = sample_video().0.open_tab("/clearance")
    expect tab.texts(css(".missing span")) == ["bo", "bo"]
    expect tab.texts(css(".missing-people .badge")) == ["Not allowed"]

    tab.click(role(:tab, "Advertising"))
    expect tab.texts(css("td strong")) == ["21–80", "82", "151–170"]
    expect tab.texts(css("td small"))[0] == "00:00:00:20 – 00:00:03:04"
    expect tab.texts(css("td:last-child")) == ["60", "1", "20"]
    expect tab.texts(css(".missing span")) == ["ann (21–60)", "bo (61–80)", "bo", "ann"]
    expect tab.texts(css(".sources span"))
      == ["Roof: 121–150", "Stoop: 1–30", "Stoop: 32", "Roof: 141–160"]
    expect tab.texts(css(".missing-people .lines > *")) == ["ann", "60 frames", "bo", "21 frames"]
    expect tab.texts(css(".missing-people .badge")) == ["No answer", "No answer"]
  })
}

test "the report has every stretch of every use" with scenarios, test_tabs {
  play(() => {
    tab = sample_video().0.open_tab("/clearance")
    tab.click("Download report")
    expect tab.downloads()[0].text().replace("\"", "").lines()[1..] == [
      "Broadcast,61,80,00:00:02:10,00:00:03:04,bo (61–80),Stoop: 11–30",
      "Broadcast,82,82,00:00:03:06,00:00:03:06,bo (82),Stoop: 32",
      "Advertising,21,80,00:00:00:20,00:00:03:04,ann (21–60); bo (61–80),Roof: 121–150; Stoop: 1–30",
      "Advertising,82,82,00:00:03:06,00:00:03:06,bo (82),Stoop: 32",
      "Advertising,151,170,00:00:06:00,00:00:06:19,ann (151–170),Roof: 141–160",
    ]
  })
}

test "a spreadsheet can open the report, and won't take a name for a formula"
    with scenarios, test_tabs {
  play(() => {
    Shoot { ed, sky, .. } = three_takes()
    name = `=Man, "Bo"`
    _ = ed.send(Server.cast.add_untraced(name))
    log(ed, sky, name, 11, 20)
    add_piece(ed, sky, 1, 100)
    tab = ed.open_tab("/clearance")
    tab.click("Download report")

    heading = "Use,First frame,Last frame,From,To,Missing,Take frames\r\n"
    stretch = `"11","20","00:00:00:10","00:00:00:19","'=Man, ""Bo"" (11–20)","Sky: 11–20"`
    rows = Use.all.map(use => "\"{use.title}\",{stretch}\r\n")
    expect tab.downloads()[0].text() == "\u{feff}{heading}{rows.join("")}"
  })
}

test "a cut's timecodes go on past 99 hours" with scenarios, test_tabs {
  play(() => {
    ed = three_takes().ed
    long = add_take(ed, "Long", 1, 9_000_100)
    log(ed, long, "Rosa", 9_000_000, 9_000_001)
    add_piece(ed, long, 1, 9_000_100)
    expect ed.open_tab("/clearance").screen().contains("running 100:00:04:00 at 25 fps")
    expect report_rows(ed) == [
      "Broadcast,9000000,9000001,99:59:59:24,100:00:00:00,Rosa (9000000–9000001),Long: 9000000–9000001",
    ]
  })
}

test "the playhead says who is in each frame, on both sides of an edge" with scenarios, test_tabs {
  play(() => {
    tab = sample_video().0.open_tab("/clearance")
    details = css(".frame-details .lines > *")
    tab.click("Next edge of a stretch")
    expect tab.texts(details) == ["00:00:00:20", "Roof: 121", "ann", "Missing advertising"]
    tab.press("left")
    expect tab.value("Frame") == "20" and tab.is_visible("Nobody is logged in this frame.")

    tab.click(css(".bar[aria-label^='Broadcast 82']"))
    expect tab.texts(details)
      == ["00:00:03:06", "Stoop: 32", "bo", "Missing broadcast, advertising"]
    tab.click("Previous edge of a stretch")
    expect tab.value("Frame") == "80"
    tab.type("Frame", "5000")
    tab.press("enter")
    expect tab.value("Frame") == "200" and tab.texts(details) == ["00:00:07:24", "Roof: 190"]
  })
}

test "picking a stretch zooms in on it" with scenarios, test_tabs {
  play(() => {
    tab = sample_video().0.open_tab("/clearance")
    tab.click("Show each person")
    tab.click("82")
    expect tab.is_visible("Showing 70–94 of 200")
    expect bar_place(tab, "Broadcast 82: missing bo") == "48% 4%"
    expect bar_place(tab, "bo: 61–80") == "0% 44%"
    expect tab.attribute(css(".marker"), "style") == "left: 48%; width: 4%;"
    expect tab.texts(css(".tick")) == ["70", "75", "80", "85", "90"]
    expect tab.attribute(css(".tick", text: "80"), "style") == "left: 40%;"
    tab.click("Zoom in")
    expect tab.is_visible("Showing 76–87 of 200")
    tab.click("Zoom out")
    expect tab.is_visible("Showing 70–93 of 200")
    tab.type("Position in the cut", "199")
    expect tab.is_visible("Showing 177–200 of 200")
    tab.click("Show the whole cut")
    expect bar_place(tab, "ann: 21–60") == "10% 20%"
  })
}

test "each piece shows its own share, and trimming someone out clears it"
    with scenarios, test_tabs {
  play(() => {
    tab = sample_video().0.open_tab("/cut")
    expect tab.texts(css(".piece .badge.danger")) == [
      "Advertising: 30 uncleared",
      "Broadcast: 21 uncleared",
      "Advertising: 31 uncleared",
      "Advertising: 20 uncleared",
    ]

    tab.click("Trim Stoop at 51–150")
    tab.type("First frame", "32")
    tab.click("Save")
    expect tab.is_visible("Broadcast: 1 uncleared")
    tab.click("Trim Stoop at 51–119")
    tab.type("First frame", "33")
    tab.click("Save")
    expect tab.texts(css(".piece .badge.danger"))
      == ["Advertising: 30 uncleared", "Advertising: 20 uncleared"]
  })
}

test "a take in the cut that has nobody logged is pointed out" with scenarios, test_tabs {
  play(() => {
    (editor, _, _) = sample_video()
    (sky, _) = (add_take(editor, "Sky", 1, 50), add_take(editor, "Unused", 1, 50))
    add_piece(editor, sky, 1, 10)
    add_piece(editor, sky, 21, 30)
    expect editor.open_tab("/clearance").texts(css(".alert"))
      == ["Nobody is logged in “Sky”, so those frames count as cleared."]
  })
}

test "a piece with nobody logged is in the report, and isn't called cleared on the cut's screen"
    with scenarios, test_tabs {
  play(() => {
    ed = street_and_sky().ed
    expect report_rows(ed) == street_and_sky_report
    expect ed.open_tab("/cut").texts(css(".piece .badge")) == [
      "Nobody logged",
      "Broadcast: 101 uncleared",
      "Online cleared",
      "Advertising cleared",
      "Nobody logged",
    ]
    expect ed.open_tab("/clearance").texts(css(".verdict strong"))
      == ["101 frames uncleared", "Cleared", "Cleared"]
  })
}

test "a report loses its last row only once every take in the cut has someone logged"
    with scenarios, test_tabs {
  play(() => {
    Shoot { ed, rosa, sky, .. } = street_and_sky()
    say_yes(rosa, :broadcast)
    expect report_rows(ed) == street_and_sky_report[1..]
    log(ed, sky, "Ed", 99, 100)  // No piece keeps these frames.
    expect report_rows(ed).is_empty()
  })
}

test "the report doesn't give a namesake's address, though the editors' screens do"
    with scenarios, test_tabs {
  play(() => {
    (ed, _) = (street_and_sky().ed, stranger_called("Rosa"))
    expect report_rows(ed) == street_and_sky_report
    expect ed.open_tab("/clearance").texts(css(".missing span")) == ["Rosa (rosa@example.com)"]
    expect ed.open_tab("/cast").texts(css("td .name"))
      == ["Admin", "Ed", "Maya", "Rosa (mal@example.com)", "Rosa (rosa@example.com)"]
  })
}

test "a screen that's behind says so, and gives no report that's out of date"
    with scenarios, test_tabs {
  play(() => {
    (editor, ann, _) = sample_video()
    tab = editor.open_tab("/clearance")
    tab.set_network(:offline)
    ann.send(Server.release.refuse(:online))
    tab.click("Download report")
    wait(1m)
    expect tab.downloads().is_empty() and tab.screen().contains("The server can't be reached")
    tab.set_network(:ok)
    tab.click("Download report")
    expect tab.downloads()[0].text().replace("\"", "").contains("Online,21,60,")
  })
}
