import test_tabs { css }
import server/scenarios { TestClient, becomes_true, kill, start, wait }
import ./account { joined, signed_in }
import ./main { play }

pub fn say_yes(performer: TestClient, use: Use) {
  performer.send(Server.release.allow(seen_choice(performer, use)))
}

pub fn seen_choice(performer: TestClient, use: Use) -> Seen<Choice> {
  Seen.of(performer.send(Server.release.mine()).choices[Int(use)])
}

fn answers(performer: TestClient) -> List<Answer> {
  performer.send(Server.release.mine()).choices.map(choice => choice.answer)
}

test "a performer answers for each use, and an editor sees it" with scenarios, test_tabs {
  play(() => {
    (tab, office) = (joined("ann").open_tab("/"), signed_in("admin").open_tab("/cast"))
    expect tab.texts(css(".choice .badge")) == ["No answer", "No answer", "No answer"]
    tab.click("Allow online")
    tab.click("Allow advertising")
    tab.click("Don't allow advertising")
    expect tab.texts(css(".choice .badge")) == ["No answer", "Allowed", "Not allowed"]
    expect tab.texts(css(".history .status"))
      == ["Said no to advertising", "Allowed advertising", "Allowed online"]

    admin_then_ann: List<Text> = [
      "No answer", "No answer", "No answer", "No answer", "Allowed", "Not allowed",
    ]
    expect becomes_true(15s, () => office.texts(css("td .badge")) == admin_then_ann)
  })
}

test "a yes that's held up doesn't undo a later no, even a repeated one" with scenarios, test_tabs {
  play(() => {
    ann = joined("ann")
    if each(true, false) { ann.send(Server.release.refuse(:online)) }
    phone = ann.open_tab("/release")
    phone.set_network(:late_request(5s))
    phone.click("Allow online")
    ann.send(Server.release.refuse(:online))
    wait(20s)
    expect answers(ann) == [:unanswered, :refused, :unanswered]
    expect phone.screen().contains("changed since you saw it")
  })
}

test "an answer is recorded once, whatever the network does, and outlasts a restart"
    with scenarios, test_tabs {
  play(() => {
    ann = joined("ann")
    tab = ann.open_tab("/release")
    tab.set_network(each(:lost_request(1), :lost_reply(1), :repeat(5s)))
    tab.click("Allow broadcast")
    wait(45s)
    kill()
    start([])
    expect answers(ann) == [:allowed, :unanswered, :unanswered]
    expect ann.send(Server.release.mine()).history.size == 1
  })
}
