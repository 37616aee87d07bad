import test_tabs { BrowserTab, becomes_true, css, open_tab, wait }
import ./helpers { QuietSpeaker, has_fish, open_with, play_beats, riff }
import ./speaker { Speaker }

with test_tabs, Speaker = QuietSpeaker {}

fn is_on_phone_screen(tab: BrowserTab, spot: Str) -> Bool {
  box = tab.bounding_box(spot)
  0.0 <= box.x and box.x + box.width <= 390.0
}

test "the page fits the window, with or without a mark" {
  set_time_limit(120s)
  tab = open_tab("/")
  tab.resize(each(360, 800, 1140), 800)
  expect not tab.overflows_horizontally(css("html"))
  tab.click("Mark bar 1, beat 2")
  expect not tab.overflows_horizontally(css(".planner"))
}

test "on a phone the score follows the playhead, until it's touched" {
  set_time_limit(120s)
  tab = open_with(riff)
  tab.resize(390, 800)
  expect not is_on_phone_screen(tab, "Bar 4, beat 2: A")
  tab.click("Play")
  wait(3800ms)
  expect becomes_true(100ms, () => is_on_phone_screen(tab, "Bar 4, beat 2: A"))

  tab.click("Bar 4, beat 2: A")
  wait(3s)
  expect has_fish(tab, "Bar 4, beat 2: A") and is_on_phone_screen(tab, "Bar 4, beat 2: A")
}

test "on a phone the score follows the playhead back, from any beat of a bar" {
  set_time_limit(120s)
  (beats, spot) = each((23, "Bar 5, beat 3: A"), (34, "Bar 8, beat 2: A"))
  tab = open_with(riff)
  tab.resize(390, 800)
  play_beats(tab, beats)
  expect becomes_true(2s, () => not is_on_phone_screen(tab, spot))
  tab.click("Back one bar")
  expect becomes_true(2s, () => is_on_phone_screen(tab, spot))
}
