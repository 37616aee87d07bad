import test_tabs { css, open_tab, role, wait }
import ./helpers { QuietSpeaker, open_tune, open_with, play_beats, plucked, riff, suggestion }
import ./songs
import ./speaker { Speaker }
import ./tune { Tune }

with test_tabs, Speaker = QuietSpeaker {}

test "the strip draws each beat's next surprise and its last, against the threshold" {
  tab = open_with("1351 37.. .... .... .... .... .... ....")
  expect tab.count(css(".strip .next")) == 6 and tab.count(css(".strip .last")) == 0

  // The logarithms of 126.3 and 16 are 6.98 and 4, out of 8.
  expect tab.attribute(css("#moment-5 .next.is-snap"), "style") == "height: 87.3%;"
  expect tab.attribute(css(".strip .threshold"), "style") == "bottom: 50%;"
  play_beats(tab, 6)
  expect tab.attribute(css("#moment-5 .last.is-snap"), "style") == "bottom: 87.3%;"
  expect tab.count(css("#moment-5 .next.is-snap")) == 0
  tab.type("Threshold", "64")
  expect tab.attribute(css(".strip .threshold"), "style") == "bottom: 75%;"
}

test "the mark is moved by the arrow keys, and removed by a second click or its button" {
  tab = open_with(riff)
  tab.click("Mark bar 1, beat 1")
  tab.press("left")
  expect tab.is_visible("A snap at bar 8, beat 4")
  tab.click("Mark bar 8, beat 4")
  expect suggestion(tab).is_empty() and tab.count(css(".outlook")) == 0
  tab.click("Mark bar 3, beat 1")
  tab.click("Remove the mark")
  expect suggestion(tab).is_empty()
    and tab.count(css(".outlook")) == 0
    and tab.count(css(".ghost-fish")) == 0
}

test "an arrow key goes on from the beat whose mark has just been removed" {
  tab = open_with(riff)
  tab.click("Mark bar 6, beat 1")
  for key in ["enter", "right"] { tab.press(key) }
  expect tab.is_visible("A snap at bar 6, beat 2")
}

test "an arrow key marks the beat beside the focus, wherever the mark was" {
  set_time_limit(120s)
  tab = open_with(riff)
  (key, from, to) = each(("left", 0, 31), ("left", 20, 19), ("right", 20, 21), ("right", 31, 0))
  if each(none, some(7), some(from)) is some(marked) { tab.click(css("#moment-{marked}")) }
  tab.press_in(css("#moment-{from}"), key)
  expect tab.is_focused(css(`.moment[aria-pressed="true"]`)) and tab.is_focused(css("#moment-{to}"))
}

// An open tooltip keeps its words, so they have to stay true as the loop goes on.
test "a tooltip that's left open doesn't promise a lantern fish that has been and gone" {
  var tune = Tune { beats: songs.bars(riff) }
  tune.plant(6, 6, 4)
  tab = open_tune(tune)
  tab.click("Play")
  tab.hover("Mark bar 2, beat 3")
  wait(3s)
  expect plucked().has(:b) and tab.has_text(role(:tooltip), "On lap 1: B")
}

test "a tooltip names its lap, and is still right about it after the loop has gone by" {
  set_time_limit(120s)
  (beats_before, step, lap) = each((1, 6, 1), (6, 6, 1), (7, 6, 2), (32, 6, 2), (32, 31, 2))
  var tune = Tune { beats: songs.bars(riff) }
  tune.plant(step, 6, 2)
  tab = open_tune(tune)
  play_beats(tab, beats_before)
  tab.hover(css("#moment-{step}"))
  wait(1s)
  tip = tab.texts(role(:tooltip)).join("")

  play_beats(tab, 32)
  expect tip.starts_with("On lap {lap}: {plucked()[(lap - 1) * 32 + step].label}, surprise")
}

test "the legend says what each color means, beside a patch of it" {
  tab = open_tab("/")
  expect tab.texts(css(".legend li:has(.swatch-color)"))
    == ["Green is calm", "Yellow is a flinch", "Red is a snap"]
  expect tab.texts(css(".legend li:has(.is-flinch)")) == ["Yellow is a flinch"]
  expect tab.texts(css(".legend li:has(.is-snap)")) == ["Red is a snap"]
}

test "all of the legend fits a phone, between the strip and the clam" {
  set_time_limit(120s)
  width = each(320, 390, 800)
  tab = open_tab("/")
  tab.resize(width, 800)
  (strip, stage) = (tab.bounding_box(css(".strip")), tab.bounding_box(css(".stage")))
  entries = tab.texts(css(".legend li"))
  expect entries.size == 6
  for entry in entries {
    box = tab.bounding_box(css(".legend li", text: entry))
    expect 0.0 <= box.x and box.x + box.width <= F64(width)
    expect strip.y + strip.height <= box.y and box.y + box.height <= stage.y
  }
}
