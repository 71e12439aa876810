import tasks
import test_tabs { css }
import server/scenarios { TestClient, becomes_true, kill, start, wait }
import ./account { joined, signed_in }
import ./cast { cast_member }
import ./main { play }
import ./people { invited }

// Returns someone who has been invited, and has given these answers.
pub fn performer_who_says(name: Str, yes: [Use] = [], no: [Use] = []) -> TestClient {
  (performer, _) = invited(name)
  for use in yes { say_yes(performer, use) }
  for use in no { performer.send(Server.release.refuse(use)) }
  performer
}

pub fn say_yes(performer: TestClient, use: Use) {
  performer.send(Server.release.allow(seen_choice(performer, use)))
}

pub fn seen_choice(performer: TestClient, use: Use) -> Seen<Choice> {
  Seen.of(performer.send(Server.release.mine()).choices[Int(use)])
}

fn answers(performer: TestClient) -> List<Answer> {
  performer.send(Server.release.mine()).choices.map(choice => choice.answer)
}

test "a performer answers for each use, and an editor sees it" with scenarios, test_tabs {
  play(() => {
    (tab, office) = (joined("ann").open_tab("/"), signed_in("admin").open_tab("/cast"))
    expect tab.texts(css(".choice .badge")) == ["No answer", "No answer", "No answer"]
    tab.click("Allow online")
    tab.click("Allow advertising")
    tab.click("Don't allow advertising")
    expect tab.texts(css(".choice .badge")) == ["No answer", "Allowed", "Not allowed"]
    expect tab.texts(css(".history .status"))
      == ["Said no to advertising", "Allowed advertising", "Allowed online"]

    admin_then_ann: List<Text> = [
      "No answer", "No answer", "No answer", "No answer", "Allowed", "Not allowed",
    ]
    expect becomes_true(15s, () => office.texts(css("td .badge")) == admin_then_ann)
  })
}

test "a yes that's held up doesn't undo a later no, even a repeated one" with scenarios, test_tabs {
  play(() => {
    ann = joined("ann")
    if each(true, false) { ann.send(Server.release.refuse(:online)) }
    phone = ann.open_tab("/release")
    phone.set_network(:late_request(5s))
    phone.click("Allow online")
    ann.send(Server.release.refuse(:online))
    wait(20s)
    expect answers(ann) == [:unanswered, :refused, :unanswered]
    expect phone.screen().contains("changed since you saw it")
  })
}

test "a late yes is refused even if later answers have come back to what its screen showed"
    with scenarios {
  play(() => {
    ann = joined("ann")
    ann.send(Server.release.refuse(:online))
    late_yes = Server.release.allow(seen_choice(ann, :online))
    say_yes(ann, :online)
    ann.send(Server.release.refuse(:online))
    say_yes(ann, :broadcast)
    expect ann.send(late_yes) fails e and e.code == "changed_elsewhere"
    expect answers(ann) == [:allowed, :refused, :unanswered]
  })
}

test "an answer is recorded once, whatever the network does, and outlasts a restart"
    with scenarios, test_tabs {
  play(() => {
    ann = joined("ann")
    tab = ann.open_tab("/release")
    tab.set_network(each(:lost_request(1), :lost_reply(1), :repeat(5s)))
    tab.click("Allow broadcast")
    wait(45s)
    kill()
    start([])
    expect answers(ann) == [:allowed, :unanswered, :unanswered]
    expect ann.send(Server.release.mine()).history.size == 1
  })
}

test "nobody is locked out while a yes of theirs stands" with scenarios {
  play(() => {
    (admin, (ann, id), use) =
      (signed_in("admin"), invited("ann"), each(Use.broadcast, :online, :advertising))
    say_yes(ann, use)
    expect admin.send(Server.people.set_disabled(id, true)) fails e
      and e.message.contains("take that back")
    expect admin.send(Server.people.withdraw(id)) fails _
    ann.send(Server.release.refuse(use))
    admin.send(Server.people.set_disabled(id, true))
  })
}

test "of a yes and a lockout that are sent at once, just one happens" with scenarios {
  play(() => {
    (admin, (ann, id)) = (signed_in("admin"), invited("ann"))
    (yes, lockout) =
      (Server.release.allow(seen_choice(ann, :online)), Server.people.set_disabled(id, true))
    yes_turn = each(0, 1)
    simulate(only: [], () => {
      statuses = tasks.map_index(2, i => {
        if i == yes_turn { ann.post_call(yes).status() } else { admin.post_call(lockout).status() }
      })

      expect statuses.count(status => status == 200) == 1
      expect cast_member(admin, "ann").permission.allows(:online) == (statuses[yes_turn] == 200)
    })
  })
}

test "answers that are sent at once are all kept, and a no beats a yes" with scenarios {
  play(() => {
    ann = joined("ann")
    sent = [
      Server.release.allow(seen_choice(ann, :broadcast)),
      Server.release.allow(seen_choice(ann, :online)),
      Server.release.refuse(:online),
      Server.release.refuse(:advertising),
    ]
    simulate(only: [], () => { _ = tasks.map_index(sent.size, i => ann.post_call(sent[i])) })
    expect answers(ann) == [:allowed, :refused, :refused]
  })
}

test "one account can't pile up answers for ever, and can still take back each yes" with scenarios {
  set_time_limit(5m)
  play(() => {
    ann = joined("ann")
    for _ in 0..997 { ann.send(Server.release.refuse(:online)) }
    for use in Use.all { say_yes(ann, use) }
    expect answers(ann) == [:allowed, :allowed, :allowed]

    for _ in 0..20 {
      for use in Use.all { ann.send(Server.release.refuse(use)) }
    }

    expect ann.send(Server.release.mine()).history.size == 1003
    expect say_yes(ann, :online) fails e and e.message.contains("answered 1,000 times")
    expect answers(ann) == [:refused, :refused, :refused]
  })
}
