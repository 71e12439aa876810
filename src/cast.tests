import test_tabs { css, role }
import server/scenarios { TestClient, checkpoint }
import ../share/frames { span }
import ./account { joined, mailed_code, signed_in, stranger_called }
import ./appearances { log }
import ./cut { add_piece }
import ./main { play }
import ./overview { report_rows }
import ./people
import ./release { say_yes }
import ./shoots { sample_video }
import ./takes { add_take }

pub fn cast_member(editor: TestClient, name: Str) -> CastMember {
  editor.send(Server.cast.list()).first_where(it => it.name == name) else panic("not in the cast")
}

pub fn identify_as(editor: TestClient, id: Str, performer_id: Str) {
  untraced = Untraced { id, takes: editor.send(Server.cast.record(id)).time.takes }
  editor.send(Server.cast.identify(Seen.of(untraced), performer_id))
}

test "the cast has those who joined, were invited or are untraced" with scenarios, test_tabs {
  play(() => {
    (_, tab, since) = (joined("Sam"), signed_in("admin").open_tab("/cast"), checkpoint())
    tab.click("Invite a performer")
    tab.type("Their name", "Sam")
    tab.type("Their email", "sam2@example.com")
    tab.click("Send invitation")
    expect not mailed_code("sam2", since).is_empty()

    tab.click("Add someone untraced")
    tab.type("Describe them", "sam")
    tab.click("Add to the cast")
    expect tab.is_visible("Someone in the cast already goes by that name.")
    tab.type("Describe them", "man with a dog")
    tab.click("Add to the cast")
    expect tab.texts(css("td .name"))
      == ["Admin", "man with a dog", "Sam (sam2@example.com)", "Sam (Sam@example.com)"]
  })
}

test "an editor sees each person's frames and answers" with scenarios, test_tabs {
  play(() => {
    tab = sample_video().0.open_tab("/cast")
    expect tab.texts(css("td:last-child")) == ["0", "60", "21", "0"]
    tab.click("bo")
    expect tab.texts(css(".thirds .badge")) == ["Not allowed", "Allowed", "No answer"]
    expect tab.texts(css(".history .status")) == ["Said no to broadcast", "Allowed online"]
    expect tab.texts(css("td")) == ["Stoop", "11–30, 32", "11–30, 32"]
  })
}

test "a passer-by's frames are uncleared until they're found, and agree" with scenarios, test_tabs {
  play(() => {
    editor = signed_in("admin")
    say_yes(joined("ann"), :online)
    (id, roof) = (editor.send(Server.cast.add_untraced("Jogger")), add_take(editor, "Roof", 1, 99))
    log(editor, roof, "Jogger", 5, 9)
    add_piece(editor, roof, 1, 99)
    looking = Server.overview.get()
    expect editor.send(looking).timelines.map(it => it.stretches.size) == [1, 1, 1]

    tab = editor.open_tab("/cast/{id}")
    tab.type("This is", "ann (ann@example.com)")
    tab.click("Move the appearances")
    expect tab.texts(css("td .name")) == ["Admin", "ann"]
    expect editor.send(looking).timelines.map(it => it.stretches.size) == [1, 0, 1]
  })
}

test "only someone untraced is merged or removed, and no appearance is lost"
    with scenarios, test_tabs {
  play(() => {
    (editor, _) = (signed_in("admin"), joined("ann"))
    (ann, admin) = (cast_member(editor, "ann").id, cast_member(editor, "Admin").id)
    expect editor.send(Server.cast.remove_untraced(ann)) fails e and e.kind is :forbidden
    expect editor.send(
      Server.cast.identify(Seen.of(Untraced { id: ann, takes: [] }), admin)
    ) fails e and e.kind is :forbidden

    id = editor.send(Server.cast.add_untraced("Jogger"))
    log(editor, add_take(editor, "Roof", 1, 99), "Jogger", 5, 9)
    expect editor.send(Server.cast.remove_untraced(id)) fails e
      and e.message.contains("logged in a take")
    expect editor.send(Server.cast.identify(Seen.of(Untraced { id, takes: [] }), ann)) fails e
      and e.code == "changed_elsewhere"

    tab = editor.open_tab("/cast/{editor.send(Server.cast.add_untraced("Mistake"))}")
    tab.click("Remove from the cast")
    tab.click("Remove")
    expect tab.texts(css("td .name")) == ["Admin", "ann", "Jogger"]
  })
}

test "a stranger can't take the name that a performer is listed under" with scenarios {
  play(() => {
    (editor, _) = (signed_in("admin"), joined("sam"))
    editor.send(Server.people.invite("sam", "sam2@example.com", :performer))
    _ = stranger_called("sam (sam@example.com)")
    expect editor.send(Server.cast.list()).count(it => it.name == "sam (sam@example.com)") == 1
  })
}

test "untraced namesakes are told apart" with scenarios {
  play(() => {
    editor = signed_in("admin")
    _ = editor.send(Server.cast.add_untraced("Sam"))
    editor.send(Server.people.invite("Sam", "typo@example.com", :performer))
    log(editor, add_take(editor, "Roof", 1, 99), "Sam (typo@example.com)", 5, 9)
    editor.send(Server.people.withdraw(cast_member(editor, "Sam (typo@example.com)").id))
    expect editor.send(Server.cast.list()).map(it => it.name)
      == ["Admin", "Sam (no account)", "Sam (no account, 2)"]
  })
}

test "an editor sees the address of anyone whom they give frames to" with scenarios, test_tabs {
  play(() => {
    lookalike = "\u{430}nn"  // with a Cyrillic a
    (editor, _, _) = (signed_in("admin"), joined("ann"), stranger_called(lookalike))
    (id, roof) = (editor.send(Server.cast.add_untraced("Jogger")), add_take(editor, "Roof", 1, 99))
    log(editor, roof, "Jogger", 5, 9)
    both: List<Text> = ["ann (ann@example.com)", "{lookalike} (mal@example.com)"]

    tab = editor.open_tab("/takes/{roof}")
    tab.type("Who appears", "nn")
    expect tab.texts(css("[role=option]")) == both
    expect editor.open_tab("/cast/{id}").texts(css("option"))[2..] == both
  })
}

// Names that could be mistaken for each other, or for what another is listed under.
table Spelling  | typed: Str {
  plain         | "Sam Lee"
  capitals      | "SAM LEE"
  spaced        | "Sam \u{a0}Lee\n"
  hidden_letter | "Sa\u{200b}m Lee"
  address       | "Sam Lee (0@example.com)"
  other_address | "Sam Lee (1@example.com)"
  no_account    | "Sam Lee (no account)"
  second        | "Sam Lee (no account, 2)"
}

type Arrival = invited | untraced | withdrawn
type Arrivals = List<(Spelling, Arrival)> where it.size <= 8

// What a reader can tell from a name on the page.
fn as_read(name: Str) -> Text {
  unicode.words(unicode.lower(name.replace("\u{200b}", ""))).join(" ")
}

test "no two people are listed alike, however they came to the cast" (arrivals: Arrivals)
    with scenarios {
  set_time_limit(5m)
  play(() => {
    editor = signed_in("admin")
    roof = add_take(editor, "Roof", 1, 99)
    for i, (spelling, arrival) in arrivals {
      if arrival is :untraced {
        _ = editor.post_call(Server.cast.add_untraced(spelling.typed))  // A namesake is refused.
        continue
      }

      email: Text = "{i}@example.com"
      editor.send(Server.people.invite(spelling.typed, email, :performer))
      if arrival is :withdrawn {
        ids = editor.send(Server.cast.list()).filter(it => it.email == email).map(it => it.id)
        editor.send(Server.appearances.add(roof, span(1, 9), ids))
        editor.send(Server.people.withdraw(ids[0]))
      }
    }

    listed = editor.send(Server.cast.list()).map(it => as_read(it.name))
    expect Set.of(listed).size == listed.size
    expect listed[1..].all(name => name.starts_with("sam lee"))
  })
}

test "the report has each person's own name and no address, however they came to the cast"
    with scenarios, test_tabs {
  play(() => {
    editor = signed_in("admin")
    roof = add_take(editor, "Roof", 1, 99)
    add_piece(editor, roof, 1, 99)
    var entries = List<Text>()
    for name in ["Sam", "SAM", "Sa\u{200b}m", "Sam (drums)", "\u{202e}Sam", "Maya"] {
      for arrival in [Arrival.untraced, :invited, :invited, :withdrawn] {
        frame = entries.size + 1
        email: Text = "{frame}@example.com"
        id = if arrival is :untraced {
          editor.send(Server.cast.add_untraced(name)) catch _ { continue }  // It's a namesake.
        } else {
          editor.send(Server.people.invite(name, email, :performer))
          editor.send(Server.cast.list()).filter(it => it.email == email)[0].id
        }

        editor.send(Server.appearances.add(roof, span(frame, frame), [id]))
        if arrival is :withdrawn { editor.send(Server.people.withdraw(id)) }
        entries.push("{name.replace("\u{202e}", "")} ({frame})")
      }
    }

    expect report_rows(editor) == Use.all.map(
      use => "{use.title},1,23,00:00:00:00,00:00:00:22,{entries.join("; ")},Roof: 1–23"
    )
  })
}

test "a performer's name can't reverse the frames that follow it" with scenarios, test_tabs {
  play(() => {
    ((editor, _, _), _) = (sample_video(), stranger_called("Zed\u{202e}"))
    zed = editor.send(Server.cast.list()).last() else panic("the cast is empty")
    log(editor, editor.send(Server.takes.list())[1].id, zed.name, 12, 20)
    expect editor.open_tab("/clearance").texts(css(".missing span")) == ["bo", "Zed (62–70)", "bo"]
  })
}

test "no listed name has a character that sets the direction of text" with scenarios {
  play(() => {
    editor = signed_in("admin")
    ranges = unicode.property_ranges("Bidi_Control") else panic("Unicode has that property")
    for range in ranges.chunks(2) {
      for code in range[0]..=range[1] {
        control = Char.of(code) else panic("it's a character")
        _ = editor.send(Server.cast.add_untraced("{control}Extra {control}{code}{control}"))
        expect editor.send(Server.cast.list()).any(it => it.name == "Extra {code}")
      }
    }

    // Persian needs this invisible character, which only keeps two letters apart.
    _ = editor.send(Server.cast.add_untraced("علی\u{200c}رضا"))
    expect editor.send(Server.cast.list()).last()?.name == "علی\u{200c}رضا"
  })
}
