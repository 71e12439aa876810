import test_tabs
import server/scenarios { TestClient, anonymous, checkpoint }
import ../share/permission { Use }
import ./account { joined, mailed_code, signed_in }
import ./appearances { delete_appearance, first_appearance, log }
import ./cast
import ./main { play }
import ./people
import ./removals
import ./reset
import ./roles { Role }
import ./shoots { Shoot, street_and_sky }
import ./takes { add_take }
import ./release

// Returns someone whom the admin has invited, and their account's id. They sign in under their
// first name, so Maya Okafor is `signed_in("maya")`.
pub fn invited(name: Str, role: Role = :performer) -> (TestClient, Text) {
  (admin, login, since) = (signed_in("admin"), name.cut(' ').0.lower_ascii(), checkpoint())
  admin.send(Server.people.invite(name, "{login}@example.com", role))
  anonymous().send(Server.reset.set_password(mailed_code(login, since), "a-password"))
  (signed_in(login), id_of(admin, login))
}

fn id_of(staff: TestClient, name: Str) -> Text {
  everyone = staff.send(Server.people.list())
  copy (everyone.first_where(it => it.email == "{name}@example.com") else panic("not listed")).id
}

test "an admin invites an editor, demotes them, and disables them" with scenarios, test_tabs {
  play(() => {
    (office, since) = (signed_in("admin").open_tab("/account"), checkpoint())
    office.click("Your account")
    office.click("Accounts and roles")
    office.click("Invite an editor")
    office.type("Their name", "ann")
    office.type("Their email", "ann@example.com")
    office.click("Send invitation")
    anonymous().send(Server.reset.set_password(mailed_code("ann", since), "a-password"))

    ann = signed_in("ann")
    expect ann.send(Server.people.list()).size == 2
    office.click("Change ann@example.com")
    office.click("Make performer")
    expect ann.send(Server.people.list()) fails e and e.kind is :forbidden
    office.click("Change ann@example.com")
    office.click("Disable")
    expect ann.send(Server.people.list()) fails e and e.kind is :signed_out
  })
}

test "editors can't give a role, or change their equals or an admin" with scenarios {
  play(() => {
    ((ann, _), _) = (invited("ann", :editor), invited("bo", :editor))
    inviting = Server.people.invite("cy", "cy@example.com", :editor)
    expect ann.send(inviting) fails e and e.kind is :forbidden
    for person in ann.send(Server.people.list()) {
      expect ann.send(Server.people.set_disabled(person.id, true)) fails e and e.kind is :forbidden
    }
  })
}

test "an admin can disable another, even the first, but not themselves" with scenarios {
  play(() => {
    ((ann, ann_id), first) = (invited("ann", :admin), signed_in("admin"))
    ann.send(Server.people.set_disabled(id_of(ann, "admin"), true))
    expect first.send(Server.people.list()) fails e and e.kind is :signed_out
    expect ann.send(Server.people.set_disabled(ann_id, true)) fails e and e.kind is :forbidden
  })
}

test "nobody is locked out who is logged in a take or has a removal, and the editor is told why"
    with scenarios, test_tabs {
  play(() => {
    (Shoot { ed, rosa, street, .. }, stranger) = (street_and_sky(), joined("mal"))
    for use in Use.all { rosa.send(Server.release.refuse(use)) }
    disabling = Server.people.set_disabled(id_of(ed, "rosa"), true)
    expect ed.send(disabling) fails e and e.message.contains("logged in a take")

    delete_appearance(ed, street)
    tab = ed.open_tab("/people")
    tab.click("Change rosa@example.com")
    tab.click("Disable")
    expect tab.screen().contains("Frames have been removed from their log")
    expect rosa.send(Server.removals.mine()).size == 1

    ed.send(Server.people.set_disabled(id_of(ed, "mal"), true))
    expect stranger.send(Server.account.me()) fails e and e.kind is :signed_out
  })
}

test "an account that's already disabled stays so until it's enabled" with scenarios {
  play(() => {
    (admin, (_, id)) = (signed_in("admin"), invited("ann"))
    admin.send(Server.people.set_disabled(id, true))
    roof = add_take(admin, "Roof", 1, 100)
    log(admin, roof, "ann", 1, 10)
    delete_appearance(admin, roof)
    expect admin.send(Server.people.list()).any(it => it.id == id and it.is_disabled)
    admin.send(Server.people.set_disabled(id, false))
    expect signed_in("ann").send(Server.removals.mine()).size == 1
  })
}

test "inviting a housemate at the same address doesn't give them the first one's frames"
    with scenarios {
  play(() => {
    editor = signed_in("admin")
    editor.send(Server.people.invite("Ann", "home@example.com", :performer))
    roof = add_take(editor, "Roof", 1, 100)
    log(editor, roof, "Ann", 1, 10)

    housemate = Server.people.invite("Bo", each("home@example.com", "Home@Example.com"), :performer)
    reply = editor.post_call(housemate)
    logged_id = first_appearance(editor, roof).person_id
    expect editor.send(Server.cast.record(logged_id)).member.name == "Ann"
    expect reply.status() == 400 and reply.contains("“Ann” has been invited at that address")
  })
}

test "a refused invitation leaves the first link working, and a repeated one sends another"
    with scenarios {
  play(() => {
    (editor, at_first) = (signed_in("admin"), checkpoint())
    editor.send(Server.people.invite("Ann", "ann@example.com", :performer))
    var code = mailed_code("ann", at_first)
    since = checkpoint()
    if each(true, false) {
      editor.send(Server.people.invite("ann ", "ann@example.com", :performer))
      code = mailed_code("ann", since)
    } else {
      expect editor.send(Server.people.invite("Bo", "ann@example.com", :performer)) fails _
    }

    anonymous().send(Server.reset.set_password(code, "a-password"))
    expect signed_in("ann").send(Server.account.me()).name == "Ann"
  })
}
