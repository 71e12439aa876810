import test_tabs { css }
import server/scenarios
import ./account { joined, signed_in }
import ./main { play }

test "an editor names the video, and a performer can't" with scenarios, test_tabs {
  play(() => {
    (ann, tab) = (joined("ann"), signed_in("admin").open_tab("/"))
    tab.click("Video settings")
    tab.type("Title", "Night Bus")
    tab.type("Frames a second", "0")
    tab.click("Save")
    expect tab.is_visible("Enter a whole number from 1 to 100.")
    tab.type("Frames a second", "24")
    tab.click("Save")
    expect ann.open_tab("/").texts(css(".brand strong")) == ["Night Bus"]

    seen = VideoDetails { title: "Night Bus", frame_rate: 24 }
    expect ann.send(Server.video.details()) == seen
    expect ann.send(Server.video.update(Edit.of(seen, seen))) fails e and e.kind is :forbidden
  })
}
