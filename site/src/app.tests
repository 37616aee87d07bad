import test_tabs { css, open_tab }
import ./helpers { QuietSpeaker, caption, open_with, play_beats }

with test_tabs

test "the real synthesizer plays a note, a flinch, a hum and a snap without an error" {
  set_time_limit(120s)
  tab = open_with("1351 37.. .... .... .... .... .... ....")
  play_beats(tab, 6)
  expect caption(tab) == ["Shut tight", "Snapped at B: surprise 126.3"]
}

test "random clicks and keys never break the page" with Speaker = QuietSpeaker {} {
  set_time_limit(120s)
  tab = open_tab("/")
  tab.click("Mark bar 2, beat 1")
  tab.click("Play")
  tab.run_random_steps(80)
}

test "random clicks and keys never break the chart" with Speaker = QuietSpeaker {} {
  set_time_limit(120s)
  tab = open_tab("/")
  tab.click("Mark bar 2, beat 1")
  tab.click("Laps ahead")
  tab.click("Lap 4, bar 7, beat 1: E, surprise 2.3")
  tab.click("Play")
  tab.run_random_steps(40)
}

test "the page fits the window, with or without a mark" with Speaker = QuietSpeaker {} {
  set_time_limit(120s)
  tab = open_tab("/")
  tab.resize(each(360, 800, 1140), 800)
  expect not tab.overflows_horizontally(css("html"))
  tab.click("Mark bar 1, beat 2")
  expect not tab.overflows_horizontally(css(".planner"))
}
