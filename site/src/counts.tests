import test_tabs { BrowserTab, css, open_tab, role }
import ./helpers { QuietSpeaker, count_rows, open_with, play_beats, step_beats, subject }
import ./speaker { Speaker }

with test_tabs, Speaker = QuietSpeaker {}

// By the ninth beat, the strengths of C E G D E A C E run from 121 to 128. There are 13 + 996/128
// points before the lead-in is counted, then 10 × (123 + 126)/128, and then 100 × 123/128.
const eight_notes = "1352 3613 6... .... .... .... .... ...."

const ninth_beat: List<Text> = [
  "C′ | 0 | 0 | 0 | 1.0 | 0.7%",
  "B | 0 | 0 | 0 | 1.0 | 0.7%",
  "A | 0 | 0.98 of 1 | 0.98 of 1 | 11.8 | 8.7%",
  "G | 0.96 of 1 | 0.96 of 1 | 0.96 of 1 | 107.7 | 79.0%",
  "F | 0 | 0 | 0 | 1.0 | 0.7%",
  "E | 0 | 0 | 2.93 of 3 | 3.9 | 2.9%",
  "D | 0 | 0 | 0.97 of 1 | 2.0 | 1.4%",
  "C | 0 | 0 | 1.94 of 2 | 2.9 | 2.2%",
]

test "a marked beat's counts can be read before it's played, and are the same afterward" {
  tab = open_with(eight_notes)
  tab.click("Mark bar 3, beat 1")
  expect subject(tab) == "Bar 3, beat 1: A, surprise 11.6, a flinch"
  expect tab.texts(css(".counts th"))[1..4] == ["After C E", "After E", "Anywhere"]
  expect count_rows(tab) == ninth_beat
  expect tab.texts(css(".footnote b")) == ["136.3"] and tab.texts(css(".played")) == ["A"]

  play_beats(tab, 12)
  expect count_rows(tab) != ninth_beat
  tab.click(role(:tab, "Last time"))
  expect count_rows(tab) == ninth_beat
}

test "with no mark, the counts follow the playhead" {
  tab = open_with(eight_notes)
  expect subject(tab) == "Bar 1, beat 1: C, surprise 13.0, a flinch"
  expect count_rows(tab)[7] == "C | 0 | 0 | 0 | 1.0 | 7.7%"
  play_beats(tab, 9)
  expect count_rows(tab) == ninth_beat
  tab.click(role(:tab, "Up next"))
  expect subject(tab) == "Bar 3, beat 2: a rest"
  expect tab.texts(css(".counts th"))[1] == "After E A"
}

test "a heading that lacks its notes says how many it's about" {
  (beats, two, one) =
    each((0, "After two", "After one"), (1, "After two", "After C"), (2, "After C E", "After E"))
  tab = open_tab("/")
  step_beats(tab, beats)
  tab.click(role(:tab, "Up next"))
  expect tab.texts(css(".counts th"))[1..3] == [two, one]
}

// One note on every beat makes the largest counts that there can be.
test "every figure and heading of the counts can be read on a phone" {
  set_time_limit(120s)
  (bars, scale) =
    each(("1356 5.3. 1356 865. 1356 5.32 3532 1.5.", "Major"), ("6".repeat(32), "Minor"))
  tab = open_with(bars)
  tab.type("Scale", scale)
  tab.click("Laps ahead")
  tab.click(css("#cell-200"))
  if each(false, true) { tab.click(css(".counts th button")) }
  for width in [320, 360, 390, 1280] {
    tab.resize(width, 800)
    expect not tab.overflows_horizontally(css(".counts, .counts :is(div, th, td, button, .chance)"))
    (panel, table) = (tab.bounding_box(css(".counts")), tab.bounding_box(css(".counts table")))
    expect table.x + table.width <= panel.x + panel.width
  }
}

fn tabs_shown(tab: BrowserTab) -> List<Text> { tab.texts(css(`.counts [role="tab"]`)) }

fn selected_tab(tab: BrowserTab) -> Text { tab.name_of(css(`.counts [aria-selected="true"]`)) }

test "a pick comes before the mark and the mark before the playhead, and each keeps its own tab" {
  set_time_limit(120s)
  tab = open_tab("/")
  play_beats(tab, 34)
  expect tabs_shown(tab) == ["Just heard", "Up next"] and selected_tab(tab) == "Just heard"
  tab.click(role(:tab, "Up next"))
  tab.click("Mark bar 1, beat 1")
  expect tabs_shown(tab) == ["Last time", "Next time"]
  expect selected_tab(tab) == "Next time" and subject(tab) == "Bar 1, beat 1: C, surprise 2.3"
  tab.click(role(:tab, "Last time"))
  expect subject(tab) == "Bar 1, beat 1: C, surprise 7.3"

  tab.click("Laps ahead")
  tab.click(css("#cell-96"))
  expect tabs_shown(tab) == ["Picked"] and subject(tab) == "Lap 4, bar 1, beat 1: C, surprise 2.0"

  tab.click("Remove the mark")
  expect selected_tab(tab) == "Up next" and subject(tab) == "Bar 1, beat 3: G, surprise 1.2"
  tab.click("Mark bar 1, beat 1")
  expect selected_tab(tab) == "Last time" and subject(tab) == "Bar 1, beat 1: C, surprise 7.3"
}

test "a tab for a beat that hasn't been played is disabled, and its choice waits for the beat" {
  tab = open_tab("/")
  expect tab.is_disabled(role(:tab, "Just heard")) and selected_tab(tab) == "Up next"
  step_beats(tab, 1)
  expect selected_tab(tab) == "Just heard"

  tab.click("Mark bar 1, beat 1")
  tab.click(role(:tab, "Last time"))
  tab.click("Mark bar 1, beat 2")
  expect tab.is_disabled(role(:tab, "Last time")) and selected_tab(tab) == "Next time"
  step_beats(tab, 1)
  expect selected_tab(tab) == "Last time"
}
