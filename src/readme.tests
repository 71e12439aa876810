// Follows README.md's example. If this has to change, so does that.
import test_tabs { BrowserTab, css }
import server/scenarios
import ./account { signed_in }
import ./main { play }

fn give_frames(tab: BrowserTab, first: Int, last: Int) {
  tab.type("First frame", "{first}")
  tab.type("Last frame", "{last}")
}

test "the README's example leads from an empty server to an uncleared stretch"
    with scenarios, test_tabs {
  play(() => {
    tab = signed_in("admin").open_tab("/")
    tab.click("Cast")
    tab.click("Add someone untraced")
    tab.type("Describe them", "Man with a dog")
    tab.click("Add to the cast")

    tab.click("Takes")
    tab.click("Log a take")
    tab.type("Name", "Street")
    give_frames(tab, 1, 500)
    tab.click("Add take")

    tab.type("Who appears", "Man")
    tab.click(css("[role=option]"))
    give_frames(tab, 100, 200)
    tab.click("Log appearance")

    tab.click("Cut")
    tab.click("Add a piece")
    give_frames(tab, 51, 150)
    tab.click("Add to the cut")

    tab.click("Clearance")
    expect tab.texts(css(".verdict strong")) == List.filled(3, Text("51 frames uncleared"))
    expect tab.texts(css("td"))
      == ["50–100 00:00:01:24 – 00:00:03:24", "Man with a dog", "Street: 100–150", "51"]
  })
}
