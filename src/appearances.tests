import server/scenarios { TestClient }
import ../share/frames { span }
import ./account { signed_in }
import ./cast { cast_member }
import ./main { play }
import ./takes { add_take }
import ./people

pub fn log(editor: TestClient, take_id: Str, name: Str, first: Int, last: Int) {
  editor.send(Server.appearances.add(take_id, span(first, last), [cast_member(editor, name).id]))
}

test "an appearance has to be of someone in the cast, and within its take" with scenarios {
  play(() => {
    editor = signed_in("admin")
    roof = add_take(editor, "Roof", 10, 20)
    log(editor, roof, "Admin", 10, 20)
    id = editor.send(Server.takes.one(roof)).appearances[0].id
    for outside in [span(9, 20), span(10, 21), span(Int.min_value(), Int.max_value())] {
      expect log(editor, roof, "Admin", outside.first, outside.last) fails e
        and e.message == "“Roof” only has frames 10–20."
      expect editor.send(Server.appearances.update(id, Edit.of(span(10, 20), outside))) fails e
        and e.message == "“Roof” only has frames 10–20."
    }

    people: List<Text> = [cast_member(editor, "Admin").id, "nobody"]
    expect editor.send(Server.appearances.add(roof, span(10, 11), people)) fails e
      and e.message == "That person is no longer in the cast."
    expect editor.send(Server.takes.one(roof)).appearances.size == 1
  })
}

test "an appearance isn't changed or deleted from a screen that's out of date" with scenarios {
  play(() => {
    editor = signed_in("admin")
    roof = add_take(editor, "Roof", 1, 100)
    log(editor, roof, "Admin", 1, 10)
    seen = editor.send(Server.takes.one(roof)).appearances[0]
    _ = editor.send(Server.appearances.update(seen.id, Edit.of(seen.frames, span(1, 50))))
    expect editor.send(Server.appearances.update(seen.id, Edit.of(seen.frames, span(1, 5)))) fails _
    expect editor.send(Server.appearances.delete(Seen.of(seen))) fails e
      and e.code == "changed_elsewhere"
    expect editor.send(Server.takes.one(roof)).appearances[0].frames == span(1, 50)
  })
}

test "someone whose invitation is withdrawn stays in their takes, untraced" with scenarios {
  play(() => {
    editor = signed_in("admin")
    editor.send(Server.people.invite("Ann", "typo@example.com", :performer))
    log(editor, add_take(editor, "Roof", 1, 100), "Ann", 1, 10)
    editor.send(Server.people.withdraw(cast_member(editor, "Ann").id))
    expect cast_member(editor, "Ann").email is none
  })
}
