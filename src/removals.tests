import calls { Seen }
import tasks
import test_tabs { css }
import server/scenarios { TestClient, kill, start, wait }
import ../share/permission { Use }
import ./account { joined, signed_in }
import ./appearances { correct, delete_appearance, log }
import ./cast { cast_member, identify_as }
import ./cut { piece_at }
import ./main { play }
import ./overview { marked }
import ./people
import ./release { say_yes }
import ./shoots { Shoot, street_and_sky, three_takes }
import ./takes { delete_take, rename_take }

// The editors' list, as "Rosa, Street, 100–200, by Ed".
fn listed(editor: TestClient) -> List<Text> {
  editor.send(Server.removals.list()).map(it => {
    frames = it.lost.frames.map(run => run.label()).join(" and ")
    found: Text = if it.identified_as is some(name) { ", as {name}" } else { "" }
    "{it.person}, {it.lost.take_name}, {frames}, by {it.editor}{found}"
  })
}

test "a correction saves the frames that it loses, and undoing it leaves them saved"
    with scenarios {
  play(() => {
    Shoot { ed, street, .. } = street_and_sky()
    expect listed(ed).is_empty()
    correct(ed, street, 120, 180)
    expect listed(ed) == ["Rosa, Street, 100–119 and 181–200, by Ed"]
    expect marked(ed, :broadcast) == ["110–170"]

    saved = ed.send(Server.removals.list())
    correct(ed, street, 100, 200)
    kill()
    start([])
    expect ed.send(Server.removals.list()) == saved and marked(ed, :broadcast) == ["90–190"]
  })
}

test "frames that another appearance of theirs still covers aren't lost" with scenarios {
  play(() => {
    Shoot { ed, street, sky, .. } = street_and_sky()
    log(ed, street, "Rosa", 150, 260)
    delete_appearance(ed, street)
    expect listed(ed) == ["Rosa, Street, 100–149, by Ed"] and marked(ed, :broadcast) == ["140–240"]

    log(ed, street, "Rosa", 151, 300)
    correct(ed, street, 150, 150)
    expect listed(ed).size == 1

    // It doesn't count that someone else is in that frame, or that she's in another take's.
    log(ed, street, "Ed", 150, 151)
    log(ed, street, "Rosa", 1, 1)
    log(ed, sky, "Rosa", 1, 1)
    delete_appearance(ed, street)
    delete_appearance(ed, street)
    expect listed(ed)[..2] == ["Rosa, Street, 150, by Ed", "Rosa, Street, 1, by Ed"]
  })
}

test "identifying a passer-by saves a removal for each take, which outlasts them" with scenarios {
  play(() => {
    Shoot { ed, rosa, street, sky, .. } = street_and_sky()
    for use in Use.all { say_yes(ed, use) }
    man = ed.send(Server.cast.add_untraced("Man with a dog"))
    log(ed, street, "Man with a dog", 60, 70)
    log(ed, street, "Man with a dog", 71, 80)
    log(ed, sky, "Man with a dog", 5, 9)
    identify_as(ed, man, cast_member(ed, "Ed").id)
    expect listed(ed)
      == ["Man with a dog, Street, 60–80, by Ed, as Ed", "Man with a dog, Sky, 5–9, by Ed, as Ed"]
    expect ed.send(Server.cast.list()).all(member => member.id != man)
    expect rosa.send(Server.removals.mine()).is_empty()
      and ed.send(Server.removals.mine()).is_empty()
  })
}

test "deleting a take saves a removal under its last name, unless that's refused" with scenarios {
  play(() => {
    Shoot { ed, rosa, street, .. } = street_and_sky()
    expect delete_take(ed, street) fails e and e.message.contains("in the cut")
    expect correct(ed, street, 150, 501) fails e and e.message.contains("only has frames")
    ed.send(Server.cut.remove(Seen.of(piece_at(ed, 1))))
    expect listed(ed).is_empty()
    rename_take(ed, street, each("Lane", "Lane\u{202e}"))
    delete_take(ed, street)
    expect listed(ed) == ["Rosa, Lane, 100–200, by Ed"]
    expect rosa.send(Server.removals.mine()) == [ed.send(Server.removals.list())[0].lost]
  })
}

test "deleting a take lists its people as they were first logged, and tells each their own"
    with scenarios {
  play(() => {
    Shoot { ed, maya, street, .. } = three_takes()
    log(ed, street, "Maya", 301, 310)
    log(ed, street, "Rosa", 201, 220)
    log(ed, street, "Maya", 11, 20)
    delete_take(ed, street)
    expect listed(ed) == ["Rosa, Street, 100–220, by Ed", "Maya, Street, 11–20 and 301–310, by Ed"]
    expect maya.send(Server.removals.mine()) == [ed.send(Server.removals.list())[1].lost]
  })
}

test "a removal keeps its take's name, and tells namesakes apart after they've gone"
    with scenarios {
  play(() => {
    Shoot { ed, street, sky, .. } = street_and_sky()
    delete_appearance(ed, street)
    rename_take(ed, street, "Lane")
    ed.send(Server.people.invite("Rosa\u{202e}", "typo@example.com", :performer))
    (other, jogger) =
      (cast_member(ed, "Rosa (typo@example.com)").id, ed.send(Server.cast.add_untraced("Jogger")))
    log(ed, sky, "Jogger", 5, 9)
    identify_as(ed, jogger, other)
    delete_appearance(ed, sky)
    ed.send(Server.people.withdraw(other))
    expect listed(ed) == [
      "Rosa (no account), Sky, 5–9, by Ed",
      "Jogger, Sky, 5–9, by Ed, as Rosa (no account)",
      "Rosa (rosa@example.com), Street, 100–200, by Ed",
    ]
  })
}

test "editors see every removal on one screen, newest first" with scenarios, test_tabs {
  play(() => {
    Shoot { ed, street, sky, .. } = street_and_sky()
    tab = ed.open_tab("/cast")
    tab.click("Removals")
    expect tab.is_visible("No frames have left anyone's log.")

    correct(ed, street, 120, 180)
    wait(2m)
    man = ed.send(Server.cast.add_untraced("Man with a dog"))
    log(ed, sky, "Man with a dog", 5, 9)
    identify_as(signed_in("admin"), man, cast_member(ed, "Ed").id)
    tab.reload()
    expect tab.texts(css("td")).chunks(5).map(row => row.join(" | ")) == [
      "Man with a dog Identified as Ed | Sky | 5–9 | Admin | Mar 1, 2027, 9:02 AM",
      "Rosa | Street | 100–119, 181–200 | Ed | Mar 1, 2027, 9:00 AM",
    ]
  })
}

test "a performer sees their own removals without the editor, even once they're in no take"
    with scenarios, test_tabs {
  play(() => {
    (Shoot { ed, rosa, street, .. }, bo) = (street_and_sky(), joined("bo"))
    correct(ed, street, 120, 180)
    wait(2m)
    ed.send(Server.cut.remove(Seen.of(piece_at(ed, 1))))
    rename_take(ed, street, "Lane")
    delete_take(ed, street)

    tab = rosa.open_tab("/")
    expect tab.texts(css("td")).chunks(3).map(row => row.join(" | ")) == [
      "Lane | 120–180 | Mar 1, 2027, 9:02 AM",
      "Street | 100–119, 181–200 | Mar 1, 2027, 9:00 AM",
    ]
    expect tab.is_visible("No longer logged in any take.") and not tab.screen().contains("Ed")
    expect rosa.send(Server.removals.list()) fails e and e.kind is :forbidden
    expect bo.send(Server.removals.mine()).is_empty()
    expect not bo.open_tab("/").is_visible("Removed from your log")
  })
}

test "overlapping appearances that are deleted at once lose each frame just once" with scenarios {
  play(() => {
    (Shoot { ed, street, .. }, admin) = (street_and_sky(), signed_in("admin"))
    log(ed, street, "Rosa", 150, 260)
    both = ed.send(Server.takes.one(street)).appearances
    simulate(only: [], () => {
      _ = tasks.map_index(2, i => {
        (if i == 0 { ed } else { admin }).post_call(Server.appearances.delete(Seen.of(both[i])))
      })

      saved = listed(ed)
      expect saved == ["Rosa, Street, 150–260, by Admin", "Rosa, Street, 100–149, by Ed"]
        or saved == ["Rosa, Street, 100–200, by Ed", "Rosa, Street, 201–260, by Admin"]
    })
  })
}

test "a removal is saved once, whatever the network does" with scenarios, test_tabs {
  play(() => {
    Shoot { ed, street, .. } = street_and_sky()
    tab = ed.open_tab("/takes/{street}")
    tab.click("Delete Rosa in 100–200")
    tab.set_network(each(:lost_reply(1), :repeat(5s)))
    tab.click("Delete")
    wait(45s)
    expect listed(ed) == ["Rosa, Street, 100–200, by Ed"]
  })
}
