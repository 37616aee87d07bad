import test_tabs { css }
import ./helpers { QuietSpeaker, caption, earned_pearls, open_with, play_beats, riff, silence }
import ./speaker { Speaker }

with test_tabs, Speaker = QuietSpeaker {}

test "pearls are earned once each, shown in the clam, and kept" {
  tab = open_with(riff)
  play_beats(tab, 64)
  expect earned_pearls(tab) == ["Lullaby"] and tab.count(css(".toast")) == 1

  tab.click("Mark bar 1, beat 2")
  tab.click("Add C′")
  play_beats(tab, 2)
  expect tab.is_visible("You earned a pearl: Rude awakening")
  tab.reload()
  expect earned_pearls(tab) == ["Lullaby", "On the mark", "Rude awakening"]
  expect tab.is_visible("3 of 5") and tab.count(css(".clam .pearls circle")) == 3
}

test "silence puts the clam to sleep too, but isn't a lullaby" {
  tab = open_with(silence)
  play_beats(tab, 110)
  expect tab.is_visible("Asleep") and tab.is_visible("0 of 5")
}

test "a snap of the last clam doesn't make an old trick for a new one" {
  set_time_limit(120s)
  tab = open_with("1... .... .... .... .... .... .... ....")
  tab.type("Threshold", "4")
  tab.click("Play one beat")
  expect caption(tab)[1] == "Snapped at C: surprise 13.0"
  tab.click("Start over with a new clam")

  // The new clam first hears that note two laps later.
  tab.click("Bar 1, beat 1: C")
  play_beats(tab, 64)
  tab.click("Bar 1, beat 1: C")
  tab.click("Play one beat")
  expect caption(tab)[1] == "Snapped at C: surprise 13.0" and tab.is_visible("0 of 5")
}
