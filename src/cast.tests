import test_tabs { css }
import server/scenarios { TestClient, checkpoint }
import ./account { joined, mailed_code, signed_in }
import ./main { play }

pub fn cast_member(editor: TestClient, name: Str) -> CastMember {
  editor.send(Server.cast.list()).first_where(it => it.name == name) else panic("not in the cast")
}

test "the cast has those who joined, were invited or are untraced" with scenarios, test_tabs {
  play(() => {
    (_, tab, since) = (joined("Sam"), signed_in("admin").open_tab("/cast"), checkpoint())
    tab.click("Invite a performer")
    tab.type("Their name", "Sam")
    tab.type("Their email", "sam2@example.com")
    tab.click("Send invitation")
    expect not mailed_code("sam2", since).is_empty()

    tab.click("Add someone untraced")
    tab.type("Describe them", "sam")
    tab.click("Add to the cast")
    expect tab.is_visible("Someone in the cast already goes by that name.")
    tab.type("Describe them", "man with a dog")
    tab.click("Add to the cast")
    expect tab.texts(css("td .name"))
      == ["Admin", "man with a dog", "Sam (sam2@example.com)", "Sam (Sam@example.com)"]
  })
}
