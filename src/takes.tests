import test_tabs { BrowserTab, css }
import server/scenarios { TestClient, anonymous, becomes_true }
import ../share/frames { span }
import ./account { joined, signed_in, stranger_called }
import ./appearances { log }
import ./cast { cast_member }
import ./cut { cut_in_words }
import ./importing { import_list }
import ./main { play }
import ./people { invited }
import ./overview { marked, report_rows }
import ./sample_lists { only_street }
import ./shoots { Shoot, street_and_sky, street_and_sky_report, three_takes }
import ./video { set_frame_rate }

// Logs a take, and returns its id.
pub fn add_take(editor: TestClient, name: TakeName, first: Int, last: Int) -> Text {
  editor.send(Server.takes.add(TakeDetails { name, frames: span(first, last) }))
}

fn edit_take(editor: TestClient, id: Str, answer: StartAnswer?, change: fn(edit TakeDetails)) {
  seen = editor.send(Server.takes.one(id)).details
  var typed = copy seen
  change(edit typed)
  _ = editor.send(Server.takes.update(id, answer, Edit.of(seen, typed)))
}

// A new first frame is refused unless there's an `answer` about the start.
pub fn resize_take(
  editor: TestClient,
  id: Str,
  first: Int,
  last: Int,
  answer: StartAnswer? = none,
) {
  edit_take(editor, id, answer, typed => { typed.frames = span(first, last) })
}

pub fn rename_take(editor: TestClient, id: Str, name: TakeName) {
  edit_take(editor, id, none, typed => { typed.name = name })
}

pub fn set_start(editor: TestClient, id: Str, start: Str) {
  edit_take(editor, id, none, typed => { typed.start = start })
}

pub fn delete_take(editor: TestClient, id: Str) {
  editor.send(Server.takes.delete(Seen.of(editor.send(Server.takes.one(id)))))
}

test "an editor logs a take, and is told of each mistake" with scenarios, test_tabs {
  play(() => {
    editor = signed_in("admin")
    log(editor, add_take(editor, "Rooftop", 1001, 1240), "Admin", 1001, 1002)
    tab = editor.open_tab("/takes")
    tab.click("Log a take")
    tab.type("Name", " ROOFTOP")
    tab.type("First frame", "50")
    tab.type("Last frame", "49")
    tab.click("Add take")
    expect tab.screen().contains("The last frame can't come before the first.")
    tab.type("First frame", "-1")
    tab.click("Add take")
    expect tab.screen().contains("Frame numbers go from 0 to 9,999,999.")
    tab.type("First frame", "0")
    tab.click("Add take")
    expect tab.screen().contains("There's already a take called “Rooftop”.")
    tab.type("Name", "Stoop")
    tab.click("Add take")

    tab.visit("/takes")
    expect tab.texts(css("td"))
      == ["Rooftop", "Admin", "1001–1240", "240", "Stoop", "Nobody is logged", "0–49", "50"]
  })
}

test "only an editor sees the takes or logs one" with scenarios {
  play(() => {
    ann = joined("ann")
    expect ann.send(Server.takes.list()) fails e and e.kind is :forbidden
    expect add_take(ann, "Rooftop", 1, 10) fails e and e.kind is :forbidden
    expect anonymous().send(Server.takes.list()) fails e and e.kind is :signed_out
  })
}

test "a take can be shortened, but not past anyone who is logged in it" with scenarios {
  play(() => {
    editor = signed_in("admin")
    roof = add_take(editor, "Roof", 1, 100)
    log(editor, roof, "Admin", 40, 60)
    resize_take(editor, roof, 40, 60, answer: :keep)
    expect resize_take(editor, roof, 40, 59) fails e and e.message.contains("keep frames 40–60")
  })
}

test "a take isn't deleted if someone has been logged in it since it was seen" with scenarios {
  play(() => {
    editor = signed_in("admin")
    roof = add_take(editor, "Roof", 1, 100)
    unlogged = editor.send(Server.takes.one(roof))
    log(editor, roof, "Admin", 40, 60)
    expect editor.send(Server.takes.delete(Seen.of(unlogged))) fails e
      and e.code == "changed_elsewhere"
    delete_take(editor, roof)
    expect editor.send(Server.takes.list()).is_empty()
  })
}

test "an editor renames a take, and deletes it" with scenarios, test_tabs {
  play(() => {
    editor = signed_in("admin")
    tab = editor.open_tab("/takes/{add_take(editor, "Roof", 0, 99)}")
    tab.click("Edit take")
    tab.type("Name", "ROOF")
    tab.click("Save")
    expect tab.texts(css("hgroup > *")) == ["ROOF", "100 frames, numbered 0–99"]
    tab.click("Delete take")
    tab.click("Delete")
    expect tab.address() == "/takes" and tab.is_visible("No takes have been logged yet.")
  })
}

test "a take's name can't reverse the frames that follow it" with scenarios, test_tabs {
  set_time_limit(2m)
  play(() => {
    (Shoot { ed, rosa, street, .. }, _) = (street_and_sky(), stranger_called("Rosa"))
    rename_take(ed, street, "Street\u{202e}")
    expect report_rows(ed) == street_and_sky_report

    for (person, address) in [
      (ed, "/clearance"),
      (ed, "/cut"),
      (ed, "/takes"),
      (ed, "/takes/{street}"),
      (ed, "/cast/{cast_member(ed, "Rosa (rosa@example.com)").id}"),
      (rosa, "/release"),
    ] {
      tab = person.open_tab(address)
      expect tab.screen().contains("Street") and not tab.screen().contains("\u{202e}")
      tab.close()
    }
  })
}

test "a take's name is refused if it would be shown blank, or as another's" with scenarios {
  play(() => {
    editor = signed_in("admin")
    (roof, stoop) = (add_take(editor, "Ro\u{2067}of", 1, 9), add_take(editor, "Stoop", 1, 9))
    expect add_take(editor, each("roof", "Roof \u{202e}"), 1, 9) fails e
      and e.message == "There's already a take called “Roof”."
    expect rename_take(editor, stoop, "\u{200f}Roof") fails e and e.kind is :invalid
    expect add_take(editor, "\u{202e} ", 1, 9) fails e and e.message == "Name the take."
    expect log(editor, roof, "Admin", 1, 10) fails e and e.message == "“Roof” only has frames 1–9."
    resize_take(editor, roof, 1, 10)
    expect editor.send(Server.takes.list()).map(it => it.details.name) == ["Roof", "Stoop"]
  })
}

test "a take that was saved with only those characters for a name can still be listed" {
  expect TakeDetails(Take("\u{202e}", span(1, 9))).name == "Unnamed take"
}

test "an editor gives a take a start timecode, which moves no piece" with scenarios, test_tabs {
  play(() => {
    Shoot { ed, street, .. } = street_and_sky()
    set_start(ed, street, "00:00:00:00")
    before = ed.send(Server.overview.get())
    tab = ed.open_tab("/takes/{street}")
    tab.click("Edit take")
    expect tab.value("Start timecode") == "00:00:00:00"
    tab.type("Start timecode", "ten")
    tab.click("Save")
    expect tab.is_visible("Enter a timecode such as 10:00:00:00.")
    tab.type("Start timecode", "10:00:00:25")
    tab.click("Save")
    expect tab.is_visible("10:00:00:25 is impossible at 25 fps.")
    tab.type("Start timecode", " 10:00:00:24")
    tab.click("Save")
    expect tab.is_visible("500 frames, numbered 1–500, starting at 10:00:00:24")
    expect ed.send(Server.overview.get()) == before

    tab.click("Edit take")
    tab.type("Start timecode", "")
    tab.click("Save")
    expect tab.is_visible("500 frames, numbered 1–500")
  })
}

test "a take keeps its start through other edits, even once the rate rules it out" with scenarios {
  play(() => {
    editor = signed_in("admin")
    details = TakeDetails { name: "Roof", frames: span(1, 9), start: "01:02:03:24" }
    roof = editor.send(Server.takes.add(details))
    set_frame_rate(editor, 24)
    rename_take(editor, roof, "Attic")
    expect editor.send(Server.takes.one(roof)).details == TakeDetails { ..details, name: "Attic" }
    expect editor.send(Server.takes.add(details)) fails e and e.field == "start"
  })
}

// ## Changing a take's first frame

const question = "[role=alertdialog]"

// Opens a take's form, changes these fields and saves.
fn save_take(tab: BrowserTab, id: Str, fields: [(Str, Str)]) {
  tab.visit("/takes/{id}")
  tab.click("Edit take")
  for (label, text) in fields { tab.type(label, text) }
  tab.click("Save")
}

fn frames_and_start(editor: TestClient, id: Str) -> Text {
  details = editor.send(Server.takes.one(id)).details
  "{details.frames.label()} at {details.start}"
}

test "an editor who drops a take's first frames can move its start with them"
    with scenarios, test_tabs {
  play(() => {
    Shoot { ed, street, .. } = three_takes()
    tab = ed.open_tab("/takes")
    save_take(tab, street, [("First frame", "51")])
    expect frames_and_start(ed, street) == "1–500 at 10:00:00:00"
    expect tab.texts(css("{question} button"))
      == ["Cancel", "Keep 10:00:00:00", "Move to 10:00:02:00"]
    tab.click(css("{question} button", text: "Cancel"))
    expect frames_and_start(ed, street) == "1–500 at 10:00:00:00"

    tab.click("Save")
    tab.click("Move to 10:00:02:00")
    expect tab.is_visible("450 frames, numbered 51–500, starting at 10:00:02:00")
    expect ed.send(Server.takes.one(street)).appearances.map(it => it.frames) == [span(100, 200)]
    import_list(ed, only_street)
    expect cut_in_words(ed) == ["Street 161–200"] and marked(ed, :broadcast) == ["1–40"]

    save_take(tab, street, [("First frame", "1")])
    tab.click("Move to 10:00:00:00")
    expect frames_and_start(ed, street) == "1–500 at 10:00:00:00"
    expect cut_in_words(ed) == ["Street 161–200"]
  })
}

test "an editor can keep a take's start, and has to if it can't move" with scenarios, test_tabs {
  play(() => {
    Shoot { ed, roof, sky, .. } = three_takes()
    tab = ed.open_tab("/takes")
    save_take(tab, sky, [("First frame", "1001"), ("Last frame", "1100")])
    expect tab.is_visible("Move to 00:00:40:00")
    tab.click("Keep 00:00:00:00")
    expect frames_and_start(ed, sky) == "1001–1100 at 00:00:00:00"

    save_take(tab, roof, [("First frame", "901")])
    expect tab.screen().contains("The start can't move")
    expect tab.texts(css("{question} button")) == ["Cancel", "Keep 00:00:00:00"]
    tab.click("Keep 00:00:00:00")
    expect frames_and_start(ed, roof) == "901–1400 at 00:00:00:00"
  })
}

test "an editor isn't asked if the first frame stays, or they give a new start"
    with scenarios, test_tabs {
  play(() => {
    Shoot { ed, street, .. } = three_takes()
    tab = ed.open_tab("/takes")
    save_take(tab, street, [("Last frame", "400")])
    expect frames_and_start(ed, street) == "1–400 at 10:00:00:00"
    save_take(tab, street, [("Name", "Alley")])
    expect tab.texts(css("h1")) == ["Alley"]
    save_take(tab, street, [("First frame", "26"), ("Start timecode", "11:00:00:00")])
    expect frames_and_start(ed, street) == "26–400 at 11:00:00:00"
  })
}

test "an emptied start is a new one, unless it was already 00:00:00:00" with scenarios, test_tabs {
  play(() => {
    Shoot { ed, street, .. } = three_takes()
    tab = ed.open_tab("/takes")
    save_take(tab, street, [("First frame", "6"), ("Start timecode", "")])
    expect frames_and_start(ed, street) == "6–500 at 00:00:00:00"

    save_take(tab, street, [("First frame", "11"), ("Start timecode", "")])
    expect tab.texts(css("{question} button"))
      == ["Cancel", "Keep 00:00:00:00", "Move to 00:00:00:05"]
    tab.click("Move to 00:00:00:05")
    expect frames_and_start(ed, street) == "11–500 at 00:00:00:05"
  })
}

test "a start that the rate rules out can be kept, but not moved or typed afresh"
    with scenarios, test_tabs {
  play(() => {
    Shoot { ed, street, .. } = three_takes()
    set_start(ed, street, "10:00:00:24")
    set_frame_rate(ed, 24)
    tab = ed.open_tab("/takes")
    save_take(tab, street, [("First frame", "51")])
    expect tab.texts(css("{question} button")) == ["Cancel", "Keep 10:00:00:24"]
    tab.click("Keep 10:00:00:24")
    expect frames_and_start(ed, street) == "51–500 at 10:00:00:24"
    expect set_start(ed, street, " 10:00:00:24") fails e
      and e.message == "10:00:00:24 is impossible at 24 fps."
  })
}

test "the question is safe from stray keys, and an answer isn't used for a later try"
    with scenarios, test_tabs {
  play(() => {
    Shoot { ed, street, .. } = three_takes()
    tab = ed.open_tab("/takes")
    tab.resize(360, 740)
    save_take(tab, street, [("First frame", "51"), ("Start timecode", " 10:00:00:00")])
    expect not tab.overflows_horizontally(css(question))
    tab.press(each("enter", "escape"))
    expect not tab.is_visible(css(question)) and tab.value("First frame") == "51"

    tab.click("Save")
    log(ed, street, "Maya", 40, 45)
    tab.click("Keep 10:00:00:00")
    expect tab.screen().contains("keep frames 40–45")
    tab.type("First frame", "26")
    tab.click("Save")
    expect tab.is_visible("Move to 10:00:01:00")
    expect frames_and_start(ed, street) == "1–500 at 10:00:00:00"
  })
}

test "a move that was offered before a reload or a cancel isn't the one that's sent"
    with scenarios, test_tabs {
  play(() => {
    Shoot { ed, street, .. } = three_takes()
    tab = ed.open_tab("/takes")
    save_take(tab, street, [("First frame", "51")])
    tab.reload()
    save_take(tab, street, [("First frame", "41")])
    tab.click(css("{question} button", text: "Cancel"))
    tab.type("First frame", "26")
    tab.click("Save")
    tab.click("Move to 10:00:01:00")
    expect frames_and_start(ed, street) == "26–500 at 10:00:01:00"
  })
}

test "an editor is asked again if the rate or the start changes before they answer"
    with scenarios, test_tabs {
  play(() => {
    (Shoot { ed, street, .. }, (eve, _)) = (three_takes(), invited("Eve", :editor))
    tab = ed.open_tab("/takes")
    save_take(tab, street, [("First frame", "51")])
    set_frame_rate(eve, 24)
    tab.click("Move to 10:00:02:00")
    expect tab.is_visible("Move to 10:00:02:02")

    set_start(eve, street, "11:00:00:00")
    expect becomes_true(15s, () => tab.value("Start timecode") == "11:00:00:00")
    tab.click("Keep 10:00:00:00")
    expect frames_and_start(ed, street) == "1–500 at 11:00:00:00"
    tab.click("Save")
    tab.click("Move to 11:00:02:02")
    expect frames_and_start(ed, street) == "51–500 at 11:00:02:02"
  })
}

test "the server takes no new first frame without an answer that fits" with scenarios {
  play(() => {
    Shoot { ed, street, .. } = three_takes()
    answers: List<StartAnswer?> = [none, some(:move(Timecode { hours: 10, seconds: 1 }))]
    for answer in answers {
      expect resize_take(ed, street, 51, 500, answer: answer) fails e
        and e.code == needs_start_answer
    }

    expect frames_and_start(ed, street) == "1–500 at 10:00:00:00"
  })
}
