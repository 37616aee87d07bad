import test_tabs { BrowserTab, css, open_tab, role, wait }
import ./helpers {
  QuietSpeaker, caption, earned_pearls, lantern_fish_offers, lap_figures, open_chart, open_song,
  open_with, picked_cell, play_beats, played, prospects, saved_piece, silence, step_beats, subject,
  suggestion,
}
import ./songs { Song }
import ./speaker { Speaker }

with test_tabs, Speaker = QuietSpeaker {}

const back = "Back one bar"

fn go_back(tab: BrowserTab, times: Int) {
  for _ in 0..times { tab.click(back) }
}

test "with less than a bar played, it goes back to a clam that has heard nothing" {
  tab = open_song(:lagoon)
  new_page = tab.screen()
  tab.press("b")
  expect tab.is_disabled(back) and tab.screen() == new_page

  play_beats(tab, 3)
  expect tab.count(css(".strip .last")) == 3
  tab.click(back)
  expect caption(tab) == ["Wary", "It hasn't heard a thing yet."]
  expect tab.count(css(".strip .last")) == 0 and tab.is_disabled(back)
  tab.click("Play one beat")
  expect caption(tab)[1] == "Flinched at C: surprise 13.0"
}

test "going back over a snap is silent, and it then comes again with the same thump" {
  set_time_limit(120s)
  tab = open_song(:ambush)
  play_beats(tab, 83)
  before = played().size
  play_beats(tab, 4)
  sounds = played()
  expect caption(tab) == ["Shut tight", "Snapped at B: surprise 456.4"]

  tab.click(back)
  wait(2s)
  expect played() == sounds and caption(tab) == ["Bored", "Expected G: surprise 1.3"]
  tab.click("Laps ahead")
  expect tab.count(css(".cell.blank")) == 19
  expect tab.name_of(css(".lap-row:has(.blank)")).starts_with("Lap 3: 1 snap,")

  play_beats(tab, 4)
  expect caption(tab) == ["Shut tight", "Snapped at B: surprise 456.4"]
  expect played()[sounds.size..] == sounds[before..] and sounds.last() == :thump(100)
}

test "B crosses into the lap before, and the counts for last time are that lap's" {
  tab = open_chart(:lagoon)
  play_beats(tab, 34)
  tab.click("Mark bar 1, beat 1")
  tab.click(role(:tab, "Last time"))
  expect subject(tab) == "Bar 1, beat 1: C, surprise 7.3"
  tab.press("b")
  expect tab.texts(css(".lap")) == ["Lap 1"] and caption(tab)[1] == "A rest."
  expect subject(tab) == "Bar 1, beat 1: C, surprise 13.0, a flinch"
  expect lap_figures(tab, ".lap-number") == "1 2 3 4 5 6 7 8 9 10 11 12"
  expect tab.count(css(".cell.blank")) == 30 and tab.count(css("#moment-29.lit")) == 1
}

test "it goes back through notes that the clam has forgotten, all the way to the start" {
  set_time_limit(120s)
  tab = open_song(:ambush)
  play_beats(tab, 215)
  expect caption(tab)[1] == "Snapped at B: surprise 507.8"
  go_back(tab, 32)
  expect caption(tab)[1] == "Snapped at B: surprise 456.4" and tab.texts(css(".lap")) == ["Lap 3"]
  go_back(tab, 21)
  expect tab.is_enabled(back)
  tab.click(back)
  expect tab.is_disabled(back)
  tab.click("Laps ahead")
  expect chart(tab) == chart(open_chart(:ambush))
}

fn chart(tab: BrowserTab) -> List<Text> {
  cells = List.filled_by(12 * 32, time => tab.name_of(css("#cell-{time}")))
  cells + tab.texts(css(".figures"))
}

test "the mark stays, its suggestion is for the beat that's to come again, and Undo stays put" {
  set_time_limit(120s)
  tab = open_song(:lagoon)
  play_beats(tab, 92)
  tab.click("Mark bar 7, beat 1")
  expect suggestion(tab) == ["It least expects B.", "Surprise 410.8, so it would snap."]
  tab.click(back)
  expect suggestion(tab) == ["It least expects B.", "Surprise 345.8, so it would snap."]
  expect tab.is_disabled("Undo")

  tab.type("How often it swims", "1 lap in 4")
  tab.click("Add B")
  tab.click("Play one beat")
  expect caption(tab)[1] == "Snapped at B: surprise 345.8"
  tab.click("Undo")
  expect saved_piece(tab).tune == Song.lagoon.piece().tune and tab.is_disabled("Undo")
  expect caption(tab)[1] == "Snapped at B: surprise 345.8" and tab.count(css("#moment-24.lit")) == 1
}

test "it pauses the loop and drops the pick, and a pearl that it went back over is kept" {
  set_time_limit(120s)
  tab = open_chart(:lagoon)
  tab.click(css("#cell-256"))
  tab.click("Play")
  wait(250ms * 84 - 125ms)
  expect caption(tab)[0] == "Asleep" and earned_pearls(tab) == ["Lullaby"]
  expect subject(tab).starts_with("Lap 9, bar 1, beat 1")

  tab.click(back)
  wait(2s)
  expect tab.is_visible(role(:button, "Play")) and caption(tab) == ["Bored", "A rest."]
  expect tab.count(picked_cell) == 0 and earned_pearls(tab) == ["Lullaby"]
}

test "after going back, the visits and the offers go by the piece's own threshold" {
  set_time_limit(120s)
  tab = open_tab("/?loop=major-200-12-13565030135686501356503235321050")
  step_beats(tab, 68)
  tab.click(back)
  tab.click("Mark bar 7, beat 1")
  expect suggestion(tab) == ["It least expects B.", "Surprise 345.8, so it would snap."]
  expect prospects(tab) == [
    "Every lap: snaps on 1 of 12 visits",
    "1 lap in 2: snaps on 1 of 6 visits",
    "1 lap in 3: snaps on 4 of 4 visits",
    "1 lap in 4: snaps on 3 of 3 visits",
  ]

  tab.click("Laps ahead")
  tab.click(css("#cell-184"))
  tab.click("1 lap in 3")
  expect subject(tab).starts_with("Lap 6, bar 7, beat 1")
  expect lantern_fish_offers(tab)[1..4] == ["D 12.4 snap", "E 10.0 flinch", "F 14.1 snap"]
}

test "a snap that was gone back over makes an old trick only if it happens again" {
  set_time_limit(120s)
  (happens_again, surprise) = each((false, "511.8"), (true, "507.8"))
  tab = open_song(:ambush)
  play_beats(tab, 87)
  tab.click(back)
  if not happens_again { tab.click("Bar 6, beat 3: B, one lap in 4") }
  play_beats(tab, 4)
  if not happens_again { tab.click("Undo") }
  play_beats(tab, 128)
  expect caption(tab)[1] == "Snapped at B: surprise {surprise}"
  expect earned_pearls(tab).has("Old trick") == happens_again
}

test "a pick that lapsed as its beat was played doesn't come back with the beat" {
  tab = open_chart(:lagoon)
  tab.click(css("#cell-5"))
  play_beats(tab, 7)
  tab.click(back)
  expect tab.is_enabled(css("#cell-5")) and tab.count(picked_cell) == 0
}

test "it cuts a preview short" {
  tab = open_song(:lagoon)
  play_beats(tab, 6)
  tab.click("Mark bar 7, beat 1")
  tab.click("Preview")
  wait(300ms)
  sounds = played()
  expect tab.count(css(".earmuffs")) == 1
  if each(true, false) { tab.click(back) } else { tab.press("b") }
  expect tab.count(css(".earmuffs")) == 0 and tab.count(css("#spot-1-0.lit")) == 1
  wait(2s)
  expect played() == sounds
}

test "at the start, B leaves the pick, a preview and a loop that's about to play alone" {
  tab = open_chart(:lagoon)
  tab.click("Mark bar 7, beat 1")
  tab.click(css("#cell-40"))
  tab.click("Preview")
  tab.press("b")
  expect tab.count(css(".earmuffs")) == 1
    and tab.attribute(css("#cell-40"), "aria-pressed") == "true"
  tab.click("Play")
  tab.press("b")
  expect tab.is_visible("Pause")
}

test "there's a splash only on landing just after a snap, and when a snap comes again" {
  set_time_limit(120s)

  // The B on the 87th beat is the first snap since lap 1.
  tab = open_song(:ambush)
  play_beats(tab, 95)
  var splashes = List<Int>()
  for _ in 0..3 {
    tab.click(back)
    splashes.push(tab.count(css(".splash")))
  }

  play_beats(tab, 4)
  expect splashes == [0, 1, 0] and tab.count(css(".splash")) == 1
}

test "the page is as it was a bar ago, even if the piece was different on the way there" {
  set_time_limit(120s)
  tab = open_chart(:night_dive)
  play_beats(tab, 40)
  tab.click("Mark bar 2, beat 1")
  tab.click(role(:tab, "Last time"))
  tab.type("Scale", "Minor")
  tab.type("Threshold", "5")
  play_beats(tab, 21)

  // A pearl's toast is left to go.
  wait(30s)
  (dots_before, screen_before) = (dots(tab), tab.screen())
  play_beats(tab, 8)
  expect dots(tab) != dots_before
  go_back(tab, 2)
  expect dots(tab) == dots_before and tab.screen() == screen_before
}

fn dots(tab: BrowserTab) -> List<(Text?, Text?)> {
  List
    .filled_by(32, step => css("#moment-{step} .last"))
    .filter(dot => tab.count(dot) > 0)
    .map(dot => (tab.attribute(dot, "class"), tab.attribute(dot, "style")))
}

test "snaps that were gone back over make no hat trick" {
  set_time_limit(120s)
  tab = open_with(silence)
  tab.type("Threshold", "4")
  play_beats(tab, 32)
  for spot in ["Bar 1, beat 3: C", "Bar 1, beat 4: D"] { tab.click(spot) }
  play_beats(tab, 4)
  tab.click(back)

  // These are the third and fourth beats of the lap to snap, but only two snaps stand.
  for spot in ["Bar 1, beat 1: E", "Bar 1, beat 2: F"] { tab.click(spot) }
  play_beats(tab, 2)
  expect caption(tab)[0] == "Shut tight" and earned_pearls(tab).is_empty()
  play_beats(tab, 1)
  expect earned_pearls(tab) == ["Hat trick"]
}

test "the keys still work once the button has disabled itself" {
  set_time_limit(120s)
  tab = open_song(:lagoon)
  play_beats(tab, 2)

  // This is for Chromium, since browsers have their own ways with a button that's disabled.
  expect not tab.overflows_horizontally(css("html"))
  tab.press_in(back, "enter")
  expect tab.is_disabled(back)
  tab.press("space")
  expect tab.is_visible("Pause")
}

test "the focus stays in the chart when B takes its lap away" {
  tab = open_chart(:lagoon)
  play_beats(tab, 33)
  tab.press_in(css("#cell-415"), "b")
  expect tab.is_focused(css("#cell-31"))
}
