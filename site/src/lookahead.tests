import random
import test_tabs { BrowserTab, css, role, wait }
import ./helpers {
  QuietSpeaker, caption, count_rows, open_chart, picked_cell, play_beats, played, saved_piece,
  subject,
}
import ./notes { Note, Scale }
import ./prediction { plain_points }
import ./songs { Song }
import ./speaker { Speaker }

with test_tabs, Speaker = QuietSpeaker {}

test "a picked cell's counts are shown, with its lap" {
  tab = open_chart(:lagoon)
  name = "Lap 4, bar 7, beat 1: E, surprise 2.3"
  if each(true, false) { tab.click(name) } else { tab.press_in(name, "enter") }
  expect tab.name_of(picked_cell) == name and subject(tab) == name
  expect tab.texts(css(".counts th"))[1..3] == ["After E D", "After D"]
  expect count_rows(tab)[5].starts_with("E | 1.52 of 3 | 1.52 of 3 | 13.72 of 26 | 182.3 | ")
}

test "a picked cell's counts follow an edit, and are the ones that the clam then uses" {
  set_time_limit(120s)
  tab = open_chart(:lagoon)
  tab.click(css("#cell-56"))
  before = count_rows(tab)
  tab.click("Bar 6, beat 4: B")
  (promised, rows) = (subject(tab), count_rows(tab))
  expect rows != before
  play_beats(tab, 56)
  expect subject(tab) == promised and count_rows(tab) == rows
  tab.click("Play one beat")
  expect "Lap 2, {subject(tab).replace("Bar", "bar")}" == promised and count_rows(tab) == rows
}

test "picking leaves the mark, its suggestion and the choice of its counts as they were" {
  tab = open_chart(:lagoon)
  play_beats(tab, 4)
  tab.click("Mark bar 1, beat 2")
  tab.click(role(:tab, "Last time"))
  (before, offer) = (tab.screen(), tab.texts(css(".planner")))
  tab.click(css("#cell-100"))
  tab.click(role(:tab, "Picked"))
  expect subject(tab).starts_with("Lap 4, bar 2, beat 1: G") and tab.texts(css(".planner")) == offer
  tab.click(css("#cell-100"))
  expect tab.screen() == before
}

test "the counts keep their order as a cell is picked and dropped" {
  tab = open_chart(:lagoon)
  tab.click(css(".counts th button"))
  for _ in 0..2 {
    tab.click(css("#cell-120"))
    expect tab.attribute(css(".counts th:last-child"), "aria-sort") == "ascending"
  }
}

fn press_all(tab: BrowserTab, labels: Str) {
  for label in labels.split('|') { tab.click(label) }
}

test "the pick is dropped by its beat, a change of mark, hiding the chart and a new clam" {
  set_time_limit(120s)
  tab = open_chart(:lagoon)
  press_all(tab, "Mark bar 7, beat 1|Play one beat")
  tab.click(css("#cell-2"))
  tab.click("Play one beat")
  expect tab.count(picked_cell) == 1
  press_all(
    tab,
    each(
      "Play one beat",
      "Play one beat|Start over with a new clam",
      "Mark bar 7, beat 1",
      "Mark bar 7, beat 2",
      "Remove the mark",
      "Laps ahead|Laps ahead",
      "Start over with a new clam",
      "Loops|Ambush|Open it",
    ),
  )
  expect tab.count(picked_cell) == 0 and subject(tab).starts_with("Bar ")
}

test "opening a loop drops the pick, even before a beat has been played" {
  tab = open_chart(:lagoon)
  tab.click(css("#cell-40"))
  press_all(tab, "Loops|Lagoon|Open it")
  expect tab.count(picked_cell) == 0
}

test "the pick outlasts edits, settings, a preview and a key that leaves the mark where it was" {
  tab = open_chart(:lagoon)
  tab.click("Mark bar 1, beat 2")
  tab.click(css("#cell-40"))
  press_all(tab, "Bar 1, beat 1: D|Undo|Preview|Add C′")
  tab.type("Scale", "Minor")
  tab.type("Threshold", "30")
  tab.press_in("Mark bar 1, beat 1", "right")
  expect tab.attribute(picked_cell, "id") == "cell-40"
}

test "a beat that has been played can't be picked, and doesn't disturb the pick" {
  tab = open_chart(:lagoon)
  play_beats(tab, 3)
  tab.click(css("#cell-3"))
  tab.press("left")
  tab.press("enter")
  expect tab.is_focused("Lap 1, bar 1, beat 3: played") and tab.is_disabled(css("#cell-2"))
  expect tab.attribute(picked_cell, "id") == "cell-3"
}

test "looking ahead, picking and comparing are silent, and leave all else as it was" {
  set_time_limit(120s)
  tab = open_chart(:lagoon)
  tab.click("Laps ahead")
  play_beats(tab, 40)
  tab.click("Mark bar 7, beat 1")
  (sounds, panels, piece) = (played(), tab.texts(css(".side-panels")), saved_piece(tab))

  tab.click("Laps ahead")
  tab.click(css("#cell-256"))
  press_all(tab, "1 lap in 2|1 lap in 3|1 lap in 4")
  tab.click(css("#cell-40"))
  wait(1s)
  expect subject(tab) == "Lap 2, bar 3, beat 1: C, surprise 4.1"
  expect played() == sounds and tab.texts(css(".side-panels")) == panels
  expect saved_piece(tab) == piece and tab.is_disabled("Undo")

  tab.click("Play one beat")
  expect caption(tab)[1] == "Didn't mind C: surprise 4.1" and tab.count(picked_cell) == 0
  expect subject(tab).starts_with("Bar 7, beat 1: E")
}

// The rest is a plain model of the chart and the offers. It keeps every beat that was played, and
// each lantern fish as it was placed.
data Placed { note: Note, time: Int, period: Int }
data Model { fish: List<Note?>, lantern_fish: Map<Int, Placed> = Map(), heard: List<Note?> = [] }

fn Model.sound(self, time: Int) -> Note? {
  regular = @fish[time % 32]
  placed = @lantern_fish.get(time % 32) else return regular
  if (time - placed.time).abs() % (32 * placed.period) == 0 { return placed.note }
  if regular == placed.note { none } else { regular }
}

fn Model.play_until(edit self, time: Int) {
  while @heard.size < time { @heard.push(@sound(@heard.size)) }
}

fn Model.outlook(take self, time: Int) -> Text {
  @play_until(time)
  note = @sound(time) else return "a rest"
  total = Note.all.sum(other => plain_points(@heard, other))
  tenths = (10 * total).ceil_div(plain_points(@heard, note))
  ending = if tenths > 160 { ", a snap" } else if tenths > 80 { ", a flinch" } else { "" }
  "{note.label}, surprise {(tenths / 10).with_commas()}.{tenths % 10}{ending}"
}

fn Model.placing(take self, placed: Placed) -> Model {
  @lantern_fish[placed.time % 32] = placed
  self
}

fn cell_name(model: Model, time: Int) -> Text {
  "Lap {time / 32 + 1}, bar {time % 32 / 4 + 1}, beat {time % 4 + 1}: {model.outlook(time)}"
}

test "as fish are placed and removed between beats, the chart and the offers keep to a plain model" {
  set_time_limit(120s)
  var dice = random.new(each(0..3))
  tab = open_chart(:lagoon)
  var model = Model { fish: List.filled_by(32, step => Song.lagoon.piece().tune.sound_at(step)) }
  for _ in 0..5 {
    beats = 1 + dice.below(30)
    play_beats(tab, beats)
    model.play_until(model.heard.size + beats)
    now = model.heard.size

    // There are few beats to choose from, so that one fish often displaces another.
    time = (now / 32 + 1 + dice.below(11)) * 32 + [0, 5, 31][dice.below(3)]
    period = 2 + dice.below(3)
    tab.click(cell_name(model, time))
    tab.click("1 lap in {period}")
    candidates = Scale.major.notes().map(note => Placed { note, time, period })
    offers = candidates.map(placed => "Place {model.placing(placed).outlook(time)}")
    expect offers.all(offer => tab.is_visible(offer))

    choice = dice.below(8)
    tab.click(offers[choice])
    model = model.placing(candidates[choice])
    if dice.below(4) == 0 {
      tab.click("Remove lantern fish")
      _ = model.lantern_fish.swap_remove(time % 32)
    }

    for later in now..(now / 32 + 12) * 32 {
      if later % 32 is 0 | 1 | 5 | 31 {
        expect tab.name_of(css("#cell-{later}")) == cell_name(model, later)
      }
    }

    tab.click(picked_cell)
  }
}

test "if nothing is changed, twelve laps go just as the chart said" {
  set_time_limit(480s)
  tab = open_chart(:ambush)
  play_beats(tab, 45)
  cells = List.filled_by(416 - 45, ahead => css("#cell-{45 + ahead}"))
  said = cells.map(cell => (tab.name_of(cell), tab.attribute(cell, "class")?.contains("asleep")))
  tab.click("Laps ahead")
  for (name, is_asleep) in said {
    tab.click("Play one beat")
    expect name.cut(',').1 == " {subject(tab).replace("Bar", "bar")}"
    expect is_asleep == (caption(tab)[0] == "Asleep")
  }
}
