import test_tabs { css, role, wait }
import ./helpers { QuietSpeaker, caption, open_with, play_beats, played, riff }
import ./speaker { Speaker }

with test_tabs, Speaker = QuietSpeaker {}

test "a preview plays the lead-in, the suggestion and its thump" {
  tab = open_with("1351 35.. .... .... .... .... .... ....")
  tab.click("Mark bar 2, beat 2")
  tab.click("Preview")
  expect tab.count(css(".earmuffs")) == 1 and caption(tab)[1] == "It can't hear the preview."
  wait(2s)
  expect played()[..5] == [:pluck(:e), :pluck(:g), :pluck(:c), :pluck(:e), :pluck(:high_c)]
  expect played().size == 6 and played()[5] is :thump(_)
  expect tab.count(css(".earmuffs, .lit")) == 0
}

test "a preview has no thump if the clam wouldn't snap" {
  tab = open_with(riff)
  tab.click("Mark bar 1, beat 1")
  tab.click("Preview")
  wait(2s)
  expect played() == [:pluck(:high_c)]
}

test "a clam that has sat through previews ends up just like one that hasn't" {
  (tab, control) = (open_with(riff), open_with(riff))
  for each_tab in [tab, control] {
    play_beats(each_tab, 20)
    each_tab.click("Mark bar 7, beat 1")
  }

  for pause in [100ms, 2s, 2s] {
    tab.click("Preview")
    wait(pause)
  }

  expect tab.screen() == control.screen()
  for each_tab in [tab, control] { play_beats(each_tab, 8) }
  expect tab.screen() == control.screen()
}

test "a preview pauses the loop" {
  tab = open_with(riff)
  tab.click("Mark bar 7, beat 1")
  tab.click("Play")
  wait(100ms)
  tab.click("Preview")
  expect tab.count(css(".earmuffs")) == 1
  wait(3s)
  expect tab.is_visible(role(:button, "Play")) and caption(tab)[1] == "Flinched at C: surprise 13.0"
}

test "anything that makes a preview out of date stops it" {
  tab = open_with(riff)
  tab.click("Mark bar 7, beat 1")
  tab.click("Preview")
  wait(300ms)
  tab.click(
    each("Play", "Play one beat", "Remove the mark", "Mark bar 2, beat 1", "Bar 1, beat 1: D")
  )
  expect tab.count(css(".earmuffs")) == 0
  wait(2s)
  expect not played().has(:pluck(:high_c))
}
