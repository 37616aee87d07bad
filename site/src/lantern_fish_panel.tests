import test_tabs { BrowserTab, css, open_blank_tab, open_tab }
import ./helpers {
  QuietSpeaker, caption, lantern_fish_offers, lap_figures, loop_code, open_chart, play_beats,
  saved_piece, snaps_charted, subject,
}
import ./songs { Song }
import ./speaker { Speaker }

with test_tabs, Speaker = QuietSpeaker {}

// A saved Lagoon would have the tests' tempo, and this one has its own.
fn lagoon_with_a_pick() -> BrowserTab {
  tab = open_tab("/")
  tab.click("Laps ahead")
  tab.click("Lap 4, bar 7, beat 1: E, surprise 2.3")
  tab
}

test "each note shows the surprise that it would have, after its own earlier visits" {
  tab = lagoon_with_a_pick()
  expect tab.texts(css(".lantern-fish-panel h2")) == ["A lantern fish for lap 4, bar 7, beat 1"]
  expect lantern_fish_offers(tab) == [
    "C 2.3 calm", "D 80.7 snap", "E 31.3 snap", "F 410.8 snap", "G 24.2 snap", "A 43.0 snap",
    "B 410.8 snap", "C′ 130.2 snap",
  ]
  tab.click("1 lap in 3")
  expect lantern_fish_offers(tab)[3] == "F 13.9 flinch"
  tab.click("1 lap in 2")
  expect lantern_fish_offers(tab)[3] == "F 7.2 calm" and not tab.is_visible("Remove lantern fish")
}

test "each new pick starts at 1 lap in 4, and the offers go with the pick" {
  tab = lagoon_with_a_pick()
  tab.click("1 lap in 2")
  tab.click("Play one beat")
  expect tab.texts(css(`.lantern-fish-panel [aria-pressed="true"]`)) == ["1 lap in 2"]
  tab.click(css("#cell-9"))
  expect tab.texts(css(`.lantern-fish-panel [aria-pressed="true"]`)) == ["1 lap in 4"]
  tab.click(css("#cell-9"))
  expect lantern_fish_offers(tab).is_empty()
}

test "a placed fish is charted, shared and saved, and snaps as promised" {
  set_time_limit(120s)
  tab = lagoon_with_a_pick()
  tab.click("Place F, surprise 410.8, a snap")
  expect subject(tab) == "Lap 4, bar 7, beat 1: F, surprise 410.8, a snap"
  snaps = snaps_charted(tab)
  expect snaps.filter(name => name.contains(": F")) == [
    "Lap 4, bar 7, beat 1: F, surprise 410.8, a snap",
    "Lap 8, bar 7, beat 1: F, surprise 412.0, a snap",
    "Lap 12, bar 7, beat 1: F, surprise 412.0, a snap",
  ]
  expect loop_code(tab) == "major-200-16-13565030135686501356503235321050-24_3_4_3"

  tab.reload()
  tab.click("Laps ahead")
  expect snaps_charted(tab) == snaps and lantern_fish_offers(tab).is_empty()
  play_beats(tab, 121)
  expect caption(tab)[1] == "Snapped at F: surprise 410.8"
}

test "a fish that's placed for 1 lap in 2 comes before the picked lap too" {
  tab = lagoon_with_a_pick()
  tab.click("1 lap in 2")
  tab.click("Place F, surprise 7.2")
  expect snaps_charted(tab).filter(name => name.contains(": F"))
    == ["Lap 2, bar 7, beat 1: F, surprise 219.3, a snap"]
  expect subject(tab) == "Lap 4, bar 7, beat 1: F, surprise 7.2"
}

test "a placed fish replaces the beat's lantern fish, and placing and removing are one Undo each" {
  set_time_limit(120s)
  tab = open_chart(:ambush)
  before = tab.screen()
  tab.click("Lap 4, bar 6, beat 3: G, surprise 1.5")
  for _ in 0..2 { tab.click("Place B, surprise 510.7, a snap") }
  expect lap_figures(tab, ".snaps") == "5 0 0 1 0 0 0 1 0 0 0 1"

  tab.click("Remove lantern fish")
  for lap in 0..12 {
    expect tab.name_of(css("#cell-{lap * 32 + 22}")).contains(": G, ")
  }

  expect tab.count(css(".cell .lamp")) == 0 and not tab.is_visible("Remove lantern fish")
  expect subject(tab).starts_with("Lap 4, bar 6, beat 3: G")

  tab.click("Undo")
  expect lap_figures(tab, ".snaps") == "5 0 0 1 0 0 0 1 0 0 0 1"
  tab.click("Undo")
  tab.click(css("#cell-118"))
  expect tab.screen() == before.replace("[Redo, disabled]", "[Redo]")
  expect saved_piece(tab).tune == Song.ambush.piece().tune
}

test "on a phone, a finger picks a cell and places a fish, and the offers fit" {
  set_time_limit(120s)
  tab = open_blank_tab()
  tab.add_touch_screen()
  tab.visit("/")
  tab.resize(each(320, 390), 700)
  tab.tap("Laps ahead")
  tab.tap("Lap 4, bar 7, beat 1: E, surprise 2.3")
  expect tab.bounding_box(css("#cell-120")).height >= 24.0
  tab.tap("Place F, surprise 410.8, a snap")
  expect tab.is_visible("Remove lantern fish")
  expect not tab.overflows_horizontally(
    css("html, .lantern-fish-panel, .lantern-fish-panel button")
  )
}
