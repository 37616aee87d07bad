import test_tabs { BrowserTab, becomes_true, css, open_tab, wait }
import ./helpers {
  QuietSpeaker, fish_count, has_fish, lagoon_code, loop_code, middle_of, open_with, play_beats,
  riff, saved_piece,
}
import ./songs
import ./speaker { Speaker }

with test_tabs, Speaker = QuietSpeaker {}

fn is_on_phone_screen(tab: BrowserTab, spot: Str) -> Bool {
  box = tab.bounding_box(spot)
  0.0 <= box.x and box.x + box.width <= 390.0
}

test "on a phone the score follows the playhead, until it's touched" {
  set_time_limit(120s)
  tab = open_with(riff)
  tab.resize(390, 800)
  expect not is_on_phone_screen(tab, "Bar 4, beat 2: A")
  tab.click("Play")
  wait(3800ms)
  expect becomes_true(100ms, () => is_on_phone_screen(tab, "Bar 4, beat 2: A"))

  tab.click("Bar 4, beat 2: A")
  wait(3s)
  expect has_fish(tab, "Bar 4, beat 2: A") and is_on_phone_screen(tab, "Bar 4, beat 2: A")
}

test "on a phone the score follows the playhead back, from any beat of a bar" {
  set_time_limit(120s)
  (beats, spot) = each((23, "Bar 5, beat 3: A"), (34, "Bar 8, beat 2: A"))
  tab = open_with(riff)
  tab.resize(390, 800)
  play_beats(tab, beats)
  expect becomes_true(2s, () => not is_on_phone_screen(tab, spot))
  tab.click("Back one bar")
  expect becomes_true(2s, () => is_on_phone_screen(tab, spot))
}

// Puts the mouse at a point of the window, whatever has been scrolled there.
fn point_to(tab: BrowserTab, x: F64, y: F64) {
  page = tab.bounding_box(css("main"))
  tab.point_at(css("main"), x - page.x, y - page.y)
}

// How many pixels the score has been scrolled by.
fn scrolled(tab: BrowserTab) -> F64 { -tab.bounding_box(css(".sheet")).x }

test "a slow stroke on a playing loop draws only where the mouse went" {
  set_time_limit(240s)
  seconds = each(11, 30)
  tab = open_tab("/")
  tab.resize(960, 800)
  tab.click("Play")
  (start, y) = middle_of(tab, "Bar 1, beat 1: C′")
  (end, _) = middle_of(tab, "Bar 1, beat 4: C′")
  point_to(tab, start, y)
  tab.pointer_down()
  for second in 1..=seconds {
    wait(1s)
    point_to(tab, start + (end - start) * F64(second) / F64(seconds), y)
  }

  tab.pointer_up()

  // The playhead is in bar 2 or later by then.
  wait(10s)
  expect scrolled(tab) >= 128.0
  expect loop_code(tab) == "major-200-16-88885030135686501356503235321050"
  tab.click("Undo")
  expect loop_code(tab) == lagoon_code
}

// Holds the mouse on a spot for a lap and a half, and sees that the water stays where it was.
fn check_held_still(tab: BrowserTab, spot: Str, key: Str? = none) {
  (x, y) = middle_of(tab, spot)
  point_to(tab, x, y)
  tab.pointer_down()
  water = tab.bounding_box(css(".water"))
  if key is some(pressed) { tab.press(pressed) }
  for _ in 0..12 {
    wait(1s)
    expect tab.bounding_box(css(".water")) == water
  }

  tab.pointer_up()
  expect has_fish(tab, spot) and fish_count(tab) == 32
  expect saved_piece(tab).tune.beats.count(beat => beat.fish == 1) == 1
}

test "the water never moves under a held mouse, in any window, however the loop was started" {
  set_time_limit(240s)
  (width, is_playing) = each((390, true), (800, false), (1100, true))
  tab = open_with(riff)
  tab.resize(width, 800)
  tab.set_frame_rate(4)
  if is_playing { tab.click("Play") }
  check_held_still(tab, "Bar 1, beat 3: D", key: if is_playing { none } else { "space" })
  expect tab.is_visible("Pause")
}

// A page that's scrolled to its end moves when it gets shorter.
test "the water never moves under a held mouse, even if a panel below it goes" {
  set_time_limit(240s)
  is_playing = each(true, false)
  tab = open_with(riff)
  tab.set_frame_rate(4)
  tab.click("Laps ahead")
  tab.click(css("#cell-20"))
  if is_playing { tab.click("Play") }
  tab.scroll_by(css("#cell-20"), 0.0, 240.0)
  check_held_still(tab, "Bar 1, beat 3: D", key: if is_playing { none } else { "space" })
  expect tab.count(css(".lantern-fish-panel")) == 0
}

fn shows_playhead(tab: BrowserTab) -> Bool { is_on_phone_screen(tab, css(".moment.lit")) }

test "within ten seconds of letting go the score follows again, even when a bar takes three" {
  set_time_limit(240s)
  held = each(200ms, 1200ms, 2200ms, 10200ms)
  tab = open_with(riff)
  tab.resize(390, 800)
  tab.set_frame_rate(4)
  tab.type("Tempo", "80")
  tab.click("Play")
  tab.point_at("Bar 1, beat 3: D", 5.0, 5.0)
  tab.pointer_down()
  wait(held)
  tab.pointer_up()
  wait(7500ms)
  expect scrolled(tab) == 0.0

  // A slide takes most of the last second.
  wait(1500ms)
  for _ in 0..5 {
    expect shows_playhead(tab)
    wait(1s)
  }
}

test "a paused score stays where it was after a click" {
  set_time_limit(120s)
  tab = open_with(riff)
  tab.resize(390, 800)
  tab.set_frame_rate(4)
  tab.scroll_by("Bar 1, beat 3: D", 400.0, 0.0)
  tab.click("Bar 5, beat 1: D")
  wait(12s)
  expect scrolled(tab) == 400.0
}

test "a score that's scrolled by wheel or finger stays for eight seconds, and to the bar's end" {
  set_time_limit(240s)
  tab = open_with(riff)
  tab.resize(390, 800)
  tab.set_frame_rate(4)
  tab.type("Tempo", "80")
  tab.click("Play")
  wait(2s)
  if each(true, false) {
    tab.scroll_by("Bar 1, beat 3: D", 100.0, 0.0)
  } else {
    tab.finger_down(css(".water"), 300.0, 50.0)
    tab.finger_move(css(".water"), 200.0, 50.0)
    tab.finger_up()
  }

  left = scrolled(tab)
  wait(9500ms)
  expect 0.0 < left < 128.0 and scrolled(tab) == left
  wait(1s)
  expect scrolled(tab) == 512.0 and saved_piece(tab).tune.beats == songs.bars(riff)
}

test "a key in the score holds it for eight seconds, and then until the next bar" {
  set_time_limit(120s)
  tab = open_tab("/")
  tab.resize(390, 800)
  tab.set_frame_rate(4)
  tab.type("Tempo", "80")
  tab.press_in("Bar 1, beat 1: C", "space")
  wait(8700ms)
  expect tab.is_visible("Pause") and scrolled(tab) == 0.0
  wait(1800ms)
  expect scrolled(tab) == 384.0
}

// Bars begin every three seconds. The mouse alone would hold the score until 8 seconds.
test "a key holds the score afresh after the mouse is let go, but not while it's down" {
  set_time_limit(120s)
  (is_key_first, still_until, slides_to) = each((true, 7500ms, 256.0), (false, 11500ms, 512.0))
  tab = open_with(riff)
  tab.resize(390, 800)
  tab.set_frame_rate(4)
  tab.type("Tempo", "80")
  tab.click("Play")
  tab.point_at("Bar 1, beat 3: D", 5.0, 5.0)
  tab.pointer_down()
  if is_key_first { tab.press("m") }
  tab.pointer_up()
  wait(2s)
  if not is_key_first { tab.press("m") }
  wait(still_until - 2s)
  expect scrolled(tab) == 0.0
  wait(1400ms)
  expect scrolled(tab) == slides_to
}
