import calls { Seen }
import test_tabs { css }
import server/scenarios
import ./account { joined, signed_in }
import ./appearances { bar_place }
import ./cut { piece_at }
import ./main { play }
import ./shoots { sample_video }

test "a performer sees where they appear, and nobody else" with scenarios, test_tabs {
  play(() => {
    (editor, ann, _) = sample_video()
    tab = ann.open_tab("/")
    expect tab.is_visible("On screen for 60 of the cut's 200 frames, which is 2.4 seconds.")
    expect tab.count(css(".bar")) == 2 and bar_place(tab, "Frames 21–60") == "10% 20%"
    expect tab.texts(css(".moments li")) == ["21–60, from 00:00:00:20", "151–170, from 00:00:06:00"]
    expect tab.texts(css("td")) == ["Roof", "121–160", "121–160", "Stoop", "1–10", "1–10"]

    editor.send(Server.cut.remove(Seen.of(piece_at(editor, 0))))
    tab.reload()
    expect tab.texts(css("td")) == ["Roof", "121–160", "141–160", "Stoop", "1–10", "1–10"]
  })
}

test "someone who was trimmed out, or never filmed, is told so" with scenarios, test_tabs {
  play(() => {
    _ = sample_video()
    tab = signed_in("cy").open_tab("/")
    expect tab.texts(css("td")) == ["Roof", "191–300", "None"] and tab.count(css(".bar")) == 0
    stranger = joined("di")
    expect stranger.open_tab("/").is_visible("Not logged in any take yet.")
    expect stranger.send(Server.screen_time.mine())
      == ScreenTime { whole_cut: none, in_cut: [], takes: [] }
  })
}
