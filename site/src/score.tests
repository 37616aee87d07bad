import test_tabs { BrowserTab, becomes_true, css, open_tab, wait }
import ./helpers { QuietSpeaker, has_fish, lagoon_code, loop_code, open_with, play_beats, riff }
import ./speaker { Speaker }

with test_tabs, Speaker = QuietSpeaker {}

fn is_on_phone_screen(tab: BrowserTab, spot: Str) -> Bool {
  box = tab.bounding_box(spot)
  0.0 <= box.x and box.x + box.width <= 390.0
}

test "the page fits the window, with or without a mark" {
  set_time_limit(120s)
  tab = open_tab("/")
  tab.resize(each(360, 800, 1140), 800)
  expect not tab.overflows_horizontally(css("html"))
  tab.click("Mark bar 1, beat 2")
  expect not tab.overflows_horizontally(css(".planner"))
}

test "on a phone the score follows the playhead, until it's touched" {
  set_time_limit(120s)
  tab = open_with(riff)
  tab.resize(390, 800)
  expect not is_on_phone_screen(tab, "Bar 4, beat 2: A")
  tab.click("Play")
  wait(3800ms)
  expect becomes_true(100ms, () => is_on_phone_screen(tab, "Bar 4, beat 2: A"))

  tab.click("Bar 4, beat 2: A")
  wait(3s)
  expect has_fish(tab, "Bar 4, beat 2: A") and is_on_phone_screen(tab, "Bar 4, beat 2: A")
}

test "on a phone the score follows the playhead back, from any beat of a bar" {
  set_time_limit(120s)
  (beats, spot) = each((23, "Bar 5, beat 3: A"), (34, "Bar 8, beat 2: A"))
  tab = open_with(riff)
  tab.resize(390, 800)
  play_beats(tab, beats)
  expect becomes_true(2s, () => not is_on_phone_screen(tab, spot))
  tab.click("Back one bar")
  expect becomes_true(2s, () => is_on_phone_screen(tab, spot))
}

// Puts the mouse at a point of the window, whatever has been scrolled there.
fn point_to(tab: BrowserTab, x: F64, y: F64) {
  page = tab.bounding_box(css("main"))
  tab.point_at(css("main"), x - page.x, y - page.y)
}

fn middle_of(tab: BrowserTab, target: Str) -> (F64, F64) {
  box = tab.bounding_box(target)
  (box.x + box.width / 2.0, box.y + box.height / 2.0)
}

// How many pixels the score has been scrolled by.
fn scrolled(tab: BrowserTab) -> F64 { -tab.bounding_box(css(".sheet")).x }

test "a slow stroke on a playing loop draws only where the mouse went" {
  set_time_limit(240s)
  seconds = each(11, 30)
  tab = open_tab("/")
  tab.resize(960, 800)
  tab.click("Play")
  (start, y) = middle_of(tab, "Bar 1, beat 1: C′")
  (end, _) = middle_of(tab, "Bar 1, beat 4: C′")
  point_to(tab, start, y)
  tab.pointer_down()
  for second in 1..=seconds {
    wait(1s)
    point_to(tab, start + (end - start) * F64(second) / F64(seconds), y)
  }

  tab.pointer_up()

  // The playhead is in bar 2 or later by then.
  wait(10s)
  expect scrolled(tab) >= 128.0
  expect loop_code(tab) == "major-200-16-88885030135686501356503235321050"
  tab.click("Undo")
  expect loop_code(tab) == lagoon_code
}
