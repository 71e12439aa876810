import test_tabs { BrowserTab, css, role }
import server/scenarios { TestClient }
import ../share/frames { span }
import ./account { joined, signed_in }
import ./cast { cast_member }
import ./main { play }
import ./people
import ./shoots { Shoot, three_takes }
import ./takes { add_take }

pub fn log(editor: TestClient, take_id: Str, name: Str, first: Int, last: Int) {
  editor.send(Server.appearances.add(take_id, span(first, last), [cast_member(editor, name).id]))
}

pub fn first_appearance(editor: TestClient, take_id: Str) -> LoggedAppearance {
  editor.send(Server.takes.one(take_id)).appearances[0]
}

pub fn correct(editor: TestClient, take_id: Str, first: Int, last: Int) {
  seen = first_appearance(editor, take_id)
  _ = editor.send(Server.appearances.update(seen.id, Edit.of(seen.frames, span(first, last))))
}

pub fn delete_appearance(editor: TestClient, take_id: Str) {
  editor.send(Server.appearances.delete(Seen.of(first_appearance(editor, take_id))))
}

// Where the bar with this label is drawn, as its left edge and its width.
pub fn bar_place(tab: BrowserTab, label: Str) -> Text {
  style = tab.attribute(css(".bar[aria-label=\"{label}\"]"), "style") else ""
  style.replace("--left: ", "").replace("; width:", "").replace(";", "")
}

test "an editor logs two people at once, corrects one and deletes the other"
    with scenarios, test_tabs {
  play(() => {
    (editor, _, _) = (signed_in("admin"), joined("ann"), joined("bo"))
    tab = editor.open_tab("/takes/{add_take(editor, "Roof", 101, 300)}")
    tab.click("Whole take")
    tab.click("Log appearance")
    expect tab.is_visible("Choose who appears.")
    for name in ["ann", "bo"] {
      tab.type("Who appears", name)
      tab.click(role(:option, "{name} ({name}@example.com)"))
    }

    tab.press("escape")
    tab.type("First frame", "151")
    tab.click("Log appearance")
    expect bar_place(tab, "ann: 151–300") == "25% 75%"
      and bar_place(tab, "bo: 151–300") == "25% 75%"

    tab.click("Edit ann in 151–300")
    tab.type(css("dialog .pair > :last-child input"), "151")
    tab.click("Save")
    tab.click("Delete bo in 151–300")
    tab.click("Delete")
    expect tab.texts(css("td")) == ["ann", "151", ""]
    expect tab.count(css(".bar")) == 1 and bar_place(tab, "ann: 151") == "25% 0.5%"
  })
}

test "an appearance has to be of someone in the cast, and within its take" with scenarios {
  play(() => {
    editor = signed_in("admin")
    roof = add_take(editor, "Roof", 10, 20)
    log(editor, roof, "Admin", 10, 20)
    id = first_appearance(editor, roof).id
    for outside in [span(9, 20), span(10, 21), span(Int.min_value(), Int.max_value())] {
      expect log(editor, roof, "Admin", outside.first, outside.last) fails e
        and e.message == "“Roof” only has frames 10–20."
      expect editor.send(Server.appearances.update(id, Edit.of(span(10, 20), outside))) fails e
        and e.message == "“Roof” only has frames 10–20."
    }

    people: List<Text> = [cast_member(editor, "Admin").id, "nobody"]
    expect editor.send(Server.appearances.add(roof, span(10, 11), people)) fails e
      and e.message == "That person is no longer in the cast."
    expect editor.send(Server.takes.one(roof)).appearances.size == 1
  })
}

test "an appearance isn't changed or deleted from a screen that's out of date" with scenarios {
  play(() => {
    editor = signed_in("admin")
    roof = add_take(editor, "Roof", 1, 100)
    log(editor, roof, "Admin", 1, 10)
    seen = first_appearance(editor, roof)
    _ = editor.send(Server.appearances.update(seen.id, Edit.of(seen.frames, span(1, 50))))
    expect editor.send(Server.appearances.update(seen.id, Edit.of(seen.frames, span(1, 5)))) fails _
    expect editor.send(Server.appearances.delete(Seen.of(seen))) fails e
      and e.code == "changed_elsewhere"
    expect first_appearance(editor, roof).frames == span(1, 50)
  })
}

test "someone whose invitation is withdrawn stays in their takes, untraced" with scenarios {
  play(() => {
    editor = signed_in("admin")
    editor.send(Server.people.invite("Ann", "typo@example.com", :performer))
    log(editor, add_take(editor, "Roof", 1, 100), "Ann", 1, 10)
    editor.send(Server.people.withdraw(cast_member(editor, "Ann").id))
    expect cast_member(editor, "Ann").email is none
  })
}

// ## A name that's typed but not picked

const not_picked = "Pick this name from the list, or clear it."

fn option_for(name: Str) -> Text { "{name} ({name.lower_ascii()}@example.com)" }

fn pick(tab: BrowserTab, typed: Str, name: Str) {
  tab.type("Who appears", typed)
  tab.click(role(:option, option_for(name)))
}

fn enter_frames(tab: BrowserTab, first: Int, last: Int) {
  tab.press_in("Who appears", "tab")
  tab.type("First frame", "{first}")
  tab.type("Last frame", "{last}")
}

// Writes each appearance as in "Maya 11–20".
fn logged_in(editor: TestClient, take_id: Str) -> List<Text> {
  everyone = editor.send(Server.cast.list())
  editor.send(Server.takes.one(take_id)).appearances
    .map(it => {
      "{everyone.filter(member => member.id == it.person_id)[0].name} {it.frames.label()}"
    })
    .sorted()
}

test "nobody is logged while a name is typed but not picked" with scenarios, test_tabs {
  play(() => {
    Shoot { ed, sky, .. } = three_takes()
    tab = ed.open_tab("/takes/{sky}")
    pick(tab, "Maya", "Maya")
    for name in ["Rosa", "Zed"] {
      tab.type("Who appears", name)
      enter_frames(tab, 11, 20)
      tab.click("Log appearance")
      expect logged_in(ed, sky).is_empty()
      expect tab.texts(css("fieldset[name=people] .field-error")) == [not_picked]
      expect picked_in(tab) == ["Maya"] and tab.value("Who appears") == name
      expect tab.value("First frame") == "11" and tab.value("Last frame") == "20"
    }

    pick(tab, "Ro", "Rosa")
    tab.press("escape")
    tab.click("Log appearance")
    expect logged_in(ed, sky) == ["Maya 11–20", "Rosa 11–20"] and not tab.is_visible(not_picked)

    pick(tab, "Maya", "Maya")
    tab.type("Who appears", " ")
    enter_frames(tab, 31, 40)
    tab.click("Log appearance")
    expect logged_in(ed, sky) == ["Maya 11–20", "Maya 31–40", "Rosa 11–20"]
  })
}

table BoxText | text: Str {
  nothing     | ""
  spaces      | " \u{a0}"
  part        | "Ro"
  whole       | " Maya (maya@example.com)"
  not_anyone  | "Zed"
}

// What's pressed after the text is entered.
const box_keys: List<Text> = ["", "backspace", "tab", "down enter"]

fn picked_in(tab: BrowserTab) -> List<Text> {
  everyone: List<Text> = ["Admin", "Ed", "Maya", "Rosa"]
  everyone.filter(name => tab.is_visible("Remove: {option_for(name)}"))
}

test "the form logs everyone who is named in it or nobody, whatever is done in the box"
    with scenarios, test_tabs {
  set_time_limit(3m)
  (entered, is_pasted) = (each(BoxText.all), each(false, true))
  play(() => {
    Shoot { ed, sky, .. } = three_takes()
    tab = ed.open_tab("/takes/{sky}")
    for frame, keys in box_keys {
      if not picked_in(tab).has("Ed") { pick(tab, "Ed", "Ed") }
      enter_frames(tab, frame + 1, frame + 1)
      if is_pasted {
        tab.paste("Who appears", entered.text)
      } else {
        tab.type("Who appears", entered.text)
      }

      for key in keys.words() { tab.press_in("Who appears", key) }
      tab.press_in("Who appears", "escape")  // Enter would pick from an open list.
      (left, picked, before) = (tab.value("Who appears"), picked_in(tab), logged_in(ed, sky))
      tab.press_in(if is_pasted { "Last frame" } else { "Who appears" }, "enter")

      added = logged_in(ed, sky).filter(it => not before.has(it))
      if left.chars.all(c => c.is_space()) {
        expect added == picked.map(name => "{name} {frame + 1}")
      } else {
        expect added.is_empty() and tab.is_visible(not_picked)
        expect tab.value("Who appears") == left and picked_in(tab) == picked
      }
    }
  })
}
