import test_tabs { css }
import server/scenarios { TestClient }
import ./account { joined, signed_in }
import ./main { play }
import ./shoots { sample_video }

pub fn set_frame_rate(editor: TestClient, frame_rate: FrameRate) {
  seen = editor.send(Server.video.details())
  _ = editor.send(Server.video.update(Edit.of(seen, VideoDetails { ..seen, frame_rate })))
}

test "an editor names the video, and a performer can't" with scenarios, test_tabs {
  play(() => {
    (ann, tab) = (joined("ann"), signed_in("admin").open_tab("/"))
    tab.click("Video settings")
    tab.type("Title", "Night Bus")
    tab.type("Frames a second", "0")
    tab.click("Save")
    expect tab.is_visible("Enter a whole number from 1 to 100.")
    tab.type("Frames a second", "24")
    tab.click("Save")
    expect ann.open_tab("/").texts(css(".brand strong")) == ["Night Bus"]

    seen = VideoDetails { title: "Night Bus", frame_rate: 24 }
    expect ann.send(Server.video.details()) == seen
    expect ann.send(Server.video.update(Edit.of(seen, seen))) fails e and e.kind is :forbidden
  })
}

test "the frame rate changes the timecodes, and not the frames" with scenarios, test_tabs {
  play(() => {
    (editor, ann, _) = sample_video()
    tab = editor.open_tab("/clearance")
    tab.click("Video settings")
    tab.type("Frames a second", "30")
    tab.click("Save")
    expect tab.is_visible("3 pieces, 200 frames, running 00:00:06:20 at 30 fps")
    expect tab.texts(css("td:first-child"))[0] == "61–80 00:00:02:00 – 00:00:02:19"
    expect ann.open_tab("/").screen().contains("which is 2 seconds.")
  })
}
