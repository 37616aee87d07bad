import random
import test_tabs { css, open_tab }
import ./helpers {
  choose_from_menu, fish_count, has_fish, lagoon_code, loop_code, open_tune, open_with, saved_piece,
  silence,
}
import ./notes { Degree }
import ./songs { Song }
import ./tune { Tune }

with test_tabs

fn point_at(tab: test_tabs.BrowserTab, spot: Str) { tab.point_at(spot, 5.0, 5.0) }

// Presses on the first spot, reaches each of the others in one move, and lets go.
fn sweep(tab: test_tabs.BrowserTab, spots: [Str]) {
  point_at(tab, spots[0])
  tab.pointer_down()
  for spot in spots[1..] { point_at(tab, spot) }
  tab.pointer_up()
}

test "the page opens with a loop to play" {
  tab = open_tab("/")
  expect fish_count(tab) == 26
  expect has_fish(tab, "Bar 4, beat 1: C′") and not has_fish(tab, "Bar 4, beat 1: C")
  expect tab.texts(css(".note-name")) == ["C′", "B", "A", "G", "F", "E", "D", "C"]
}

test "a click adds a fish, moves the one on that beat, or removes it" {
  set_time_limit(120s)
  tab = open_with(silence)
  tab.click("Bar 2, beat 3: E")
  expect has_fish(tab, "Bar 2, beat 3: E")
  tab.click("Bar 2, beat 3: A")
  expect has_fish(tab, "Bar 2, beat 3: A") and fish_count(tab) == 1
  tab.click("Bar 2, beat 3: A")
  expect fish_count(tab) == 0
}

test "a stroke draws several fish, and is undone in one step" {
  set_time_limit(120s)
  tab = open_with(silence)
  point_at(tab, "Bar 1, beat 1: C")
  tab.pointer_down()
  for spot in ["Bar 1, beat 2: D", "Bar 1, beat 3: E", "Bar 1, beat 1: C"] { point_at(tab, spot) }
  tab.pointer_up()
  point_at(tab, "Bar 5, beat 1: G")
  expect fish_count(tab) == 3 and has_fish(tab, "Bar 1, beat 1: C")

  tab.click("Undo")
  expect fish_count(tab) == 0 and tab.is_disabled("Undo")
  tab.click("Redo")
  expect fish_count(tab) == 3
  tab.click("Bar 1, beat 1: C")
  expect fish_count(tab) == 2
}

test "a fast stroke leaves no holes" {
  set_time_limit(120s)
  tab = open_with(silence)
  sweep(tab, ["Bar 4, beat 1: E", "Bar 4, beat 4: E", "Bar 5, beat 4: E"])
  expect fish_count(tab) == 8
  for step in 12..20 { expect tab.count(css("#spot-{step}-2 .fish")) == 1 }
}

test "a jump is filled in along its line, and is undone in one step" {
  set_time_limit(120s)
  (from, to, drawn) = each(
    ("Bar 1, beat 1: C", "Bar 2, beat 4: C′", "1234 5678 .... .... .... .... .... ...."),
    ("Bar 1, beat 1: C", "Bar 1, beat 3: D", "122. .... .... .... .... .... .... ...."),
    ("Bar 1, beat 3: D", "Bar 1, beat 1: C", "122. .... .... .... .... .... .... ...."),
    ("Bar 8, beat 4: E", "Bar 1, beat 1: E", "3333 3333 3333 3333 3333 3333 3333 3333"),
  )
  tab = open_with(silence)
  sweep(tab, [from, to])
  expect saved_piece(tab).tune.beats == songs.bars(drawn)
  tab.click("Undo")
  expect fish_count(tab) == 0 and tab.is_disabled("Undo")
  tab.click("Redo")
  expect saved_piece(tab).tune.beats == songs.bars(drawn)
}

test "a jump replaces regular fish, and leaves a lantern fish alone" {
  set_time_limit(120s)
  tab = open_tab("/")
  tab.click("Mark bar 7, beat 1")
  tab.type("How often it swims", "1 lap in 4")
  tab.click("Add B")
  sweep(tab, ["Bar 6, beat 4: C", "Bar 7, beat 3: C"])

  var drawn = Tune { beats: songs.bars("1356 5.3. 1356 865. 1356 5.31 1112 1.5.") }
  drawn.plant(24, 6, 4)
  expect saved_piece(tab).tune == drawn and has_fish(tab, "Bar 7, beat 1: B, one lap in 4")
}

test "nothing is filled in across a trip outside the water" {
  set_time_limit(120s)
  tab = open_with(silence)
  point_at(tab, "Bar 1, beat 1: C")
  tab.pointer_down()
  point_at(tab, "Bar 1, beat 2: C")
  tab.point_at(each(css("h1"), css("#moment-4"), css(".note-name", text: "E")), 5.0, 5.0)
  point_at(tab, "Bar 3, beat 1: C")
  tab.pointer_up()
  expect saved_piece(tab).tune.beats == songs.bars("11.. .... 1... .... .... .... .... ....")
}

// Tries every row of every beat in between, from the top down so that the higher wins a tie.
fn plain_fill(edit model: Tune, from: Spot, to: Spot) {
  for step in (min(from.step, to.step) + 1)..max(from.step, to.step) {
    rise = F64((to.degree - from.degree) * (step - from.step)) / F64(to.step - from.step)
    rows: List<Degree> = [7, 6, 5, 4, 3, 2, 1, 0]
    model.beats[step].fish = rows.min_by(row => (F64(row - from.degree) - rise).abs())
  }
}

test "any stroke puts a fish on each beat that it crosses in the water, and is one step for Undo" {
  set_time_limit(120s)
  var dice = random.new(each(0..3))
  before = Song.night_dive.piece().tune
  tab = open_tune(before)
  for _ in 0..4 {
    var model = copy before
    var last = Spot { step: dice.below(32), degree: dice.below(8) }
    tab.point_at(css("#spot-{last.step}-{last.degree}"), 5.0, 5.0)
    tab.pointer_down()
    model.beats[last.step].fish = last.degree
    for _ in 0..4 {
      next = Spot { step: dice.below(32), degree: dice.below(8) }
      if dice.below(4) == 0 {
        tab.point_at(css("h1"), 5.0, 5.0)
      } else {
        plain_fill(edit model, last, next)
      }

      tab.point_at(css("#spot-{next.step}-{next.degree}"), 5.0, 5.0)
      model.beats[next.step].fish = next.degree
      expect saved_piece(tab).tune == model
      last = next
    }

    tab.pointer_up()
    expect saved_piece(tab).tune == model
    tab.click("Undo")
    expect saved_piece(tab).tune == before and tab.is_disabled("Undo")
  }
}

test "two strokes are two steps for Undo" {
  set_time_limit(120s)
  tab = open_with(silence)
  for bar in [1, 2] {
    point_at(tab, "Bar {bar}, beat 1: C")
    tab.pointer_down()
    point_at(tab, "Bar {bar}, beat 2: C")
    tab.pointer_up()
  }

  tab.click("Undo")
  expect has_fish(tab, "Bar 1, beat 2: C") and fish_count(tab) == 2
}

test "a stroke that goes on after an Undo can be undone too" {
  set_time_limit(120s)
  tab = open_with("..5. .... .... .... .... .... .... ....")
  point_at(tab, "Bar 1, beat 1: C")
  tab.pointer_down()
  point_at(tab, "Bar 1, beat 2: C")
  tab.press("ctrl+z")
  point_at(tab, "Bar 1, beat 3: C")
  tab.pointer_up()
  expect has_fish(tab, "Bar 1, beat 3: C") and fish_count(tab) == 1

  tab.press("ctrl+z")
  expect has_fish(tab, "Bar 1, beat 3: G")
}

test "dragging a fish upward moves it, even if the button is let go outside the water" {
  set_time_limit(120s)
  tab = open_with("1... .... .... .... .... .... .... ....")
  point_at(tab, "Bar 1, beat 1: C")
  tab.pointer_down()
  point_at(tab, "Bar 1, beat 1: G")
  tab.point_at(css("h1"), 5.0, 5.0)
  tab.pointer_up()
  point_at(tab, "Bar 3, beat 1: G")
  expect has_fish(tab, "Bar 1, beat 1: G") and fish_count(tab) == 1
  tab.click("Undo")
  expect has_fish(tab, "Bar 1, beat 1: C")
}

test "the arrow keys move about the water, and Enter adds a fish" {
  set_time_limit(120s)
  tab = open_with(silence)
  tab.focus("Bar 1, beat 1: C")
  for key in ["down", "left", "up", "up", "enter"] { tab.press(key) }
  expect has_fish(tab, "Bar 8, beat 4: E")
}

test "starting the loop with Space during a stroke leaves the stroke's first fish" {
  set_time_limit(120s)
  tab = open_with(silence)
  point_at(tab, "Bar 1, beat 1: C")
  tab.pointer_down()
  point_at(tab, "Bar 1, beat 3: C")
  tab.press("space")
  tab.pointer_up()
  expect tab.is_visible("Pause")
  expect saved_piece(tab).tune.beats == songs.bars("111. .... .... .... .... .... .... ....")
}

test "a click takes a lantern fish before the fish that it hides, and clearing a bar takes both" {
  set_time_limit(120s)
  tab = open_tab("/?loop={lagoon_code}-0_0_4_1-5_6_2_0")
  tab.click("Bar 1, beat 1: C, one lap in 4")
  expect loop_code(tab) == "{lagoon_code}-5_6_2_0"
  tab.click("Bar 1, beat 1: C")
  expect loop_code(tab) == "major-200-16-03565030135686501356503235321050-5_6_2_0"
  choose_from_menu(tab, "Bar 2", "Clear this bar")
  expect loop_code(tab) == "major-200-16-03560000135686501356503235321050"
}
