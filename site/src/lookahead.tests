import test_tabs { BrowserTab, css, role }
import ./helpers { QuietSpeaker, count_rows, open_chart, play_beats, subject }
import ./speaker { Speaker }

with test_tabs, Speaker = QuietSpeaker {}

const picked_cell = css(`.cell[aria-pressed="true"]`)

test "a picked cell's counts are shown, with its lap" {
  tab = open_chart(:lagoon)
  name = "Lap 4, bar 7, beat 1: E, surprise 2.3"
  if each(true, false) { tab.click(name) } else { tab.press_in(name, "enter") }
  expect tab.name_of(picked_cell) == name and subject(tab) == name
  expect tab.texts(css(".counts th"))[1..3] == ["After E D", "After D"]
  expect count_rows(tab)[5].starts_with("E | 1.52 of 3 | 1.52 of 3 | 13.72 of 26 | 182.3 | ")
}

test "a picked cell's counts follow an edit, and are the ones that the clam then uses" {
  set_time_limit(120s)
  tab = open_chart(:lagoon)
  tab.click(css("#cell-56"))
  before = count_rows(tab)
  tab.click("Bar 6, beat 4: B")
  (promised, rows) = (subject(tab), count_rows(tab))
  expect rows != before
  play_beats(tab, 56)
  expect subject(tab) == promised and count_rows(tab) == rows
  tab.click("Play one beat")
  expect "Lap 2, {subject(tab).replace("Bar", "bar")}" == promised and count_rows(tab) == rows
}

test "picking leaves the mark, its suggestion and the choice of its counts as they were" {
  tab = open_chart(:lagoon)
  play_beats(tab, 4)
  tab.click("Mark bar 1, beat 2")
  tab.click(role(:tab, "Last time"))
  (before, offer) = (tab.screen(), tab.texts(css(".planner")))
  tab.click(css("#cell-100"))
  expect subject(tab).starts_with("Lap 4, bar 2, beat 1: G") and tab.texts(css(".planner")) == offer
  tab.click(css("#cell-100"))
  expect tab.screen() == before
}

fn press_all(tab: BrowserTab, labels: Str) {
  for label in labels.split('|') { tab.click(label) }
}

test "the pick is dropped by its beat, a change of mark, hiding the chart and a new clam" {
  set_time_limit(120s)
  tab = open_chart(:lagoon)
  press_all(tab, "Mark bar 7, beat 1|Play one beat")
  tab.click(css("#cell-2"))
  tab.click("Play one beat")
  expect tab.count(picked_cell) == 1
  press_all(
    tab,
    each(
      "Play one beat",
      "Play one beat|Start over with a new clam",
      "Mark bar 7, beat 1",
      "Mark bar 7, beat 2",
      "Remove the mark",
      "Laps ahead|Laps ahead",
      "Start over with a new clam",
      "Loops|Ambush|Open it",
    ),
  )
  expect tab.count(picked_cell) == 0 and subject(tab).starts_with("Bar ")
}

test "opening a loop drops the pick, even before a beat has been played" {
  tab = open_chart(:lagoon)
  tab.click(css("#cell-40"))
  press_all(tab, "Loops|Lagoon|Open it")
  expect tab.count(picked_cell) == 0
}

test "the pick outlasts edits, settings, a preview and a key that leaves the mark where it was" {
  tab = open_chart(:lagoon)
  tab.click("Mark bar 1, beat 2")
  tab.click(css("#cell-40"))
  press_all(tab, "Bar 1, beat 1: D|Undo|Preview|Add C′")
  tab.type("Scale", "Minor")
  tab.type("Threshold", "30")
  tab.press_in("Mark bar 1, beat 1", "right")
  expect tab.attribute(picked_cell, "id") == "cell-40"
}

test "a beat that has been played can't be picked, and doesn't disturb the pick" {
  tab = open_chart(:lagoon)
  play_beats(tab, 3)
  tab.click(css("#cell-3"))
  tab.press("left")
  tab.press("enter")
  expect tab.is_focused("Lap 1, bar 1, beat 3: played") and tab.is_disabled(css("#cell-2"))
  expect tab.attribute(picked_cell, "id") == "cell-3"
}
