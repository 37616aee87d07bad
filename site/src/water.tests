import test_tabs { css, open_tab }
import ./helpers { fish_count, has_fish, open_with, silence }

with test_tabs

fn point_at(tab: test_tabs.BrowserTab, spot: Str) { tab.point_at(spot, 5.0, 5.0) }

// Presses on the first spot, reaches each of the others in one move, and lets go.
fn sweep(tab: test_tabs.BrowserTab, spots: [Str]) {
  point_at(tab, spots[0])
  tab.pointer_down()
  for spot in spots[1..] { point_at(tab, spot) }
  tab.pointer_up()
}

test "the page opens with a loop to play" {
  tab = open_tab("/")
  expect fish_count(tab) == 26
  expect has_fish(tab, "Bar 4, beat 1: C′") and not has_fish(tab, "Bar 4, beat 1: C")
  expect tab.texts(css(".note-name")) == ["C′", "B", "A", "G", "F", "E", "D", "C"]
}

test "a click adds a fish, moves the one on that beat, or removes it" {
  set_time_limit(120s)
  tab = open_with(silence)
  tab.click("Bar 2, beat 3: E")
  expect has_fish(tab, "Bar 2, beat 3: E")
  tab.click("Bar 2, beat 3: A")
  expect has_fish(tab, "Bar 2, beat 3: A") and fish_count(tab) == 1
  tab.click("Bar 2, beat 3: A")
  expect fish_count(tab) == 0
}

test "a stroke draws several fish, and is undone in one step" {
  set_time_limit(120s)
  tab = open_with(silence)
  point_at(tab, "Bar 1, beat 1: C")
  tab.pointer_down()
  for spot in ["Bar 1, beat 2: D", "Bar 1, beat 3: E", "Bar 1, beat 1: C"] { point_at(tab, spot) }
  tab.pointer_up()
  point_at(tab, "Bar 5, beat 1: G")
  expect fish_count(tab) == 3 and has_fish(tab, "Bar 1, beat 1: C")

  tab.click("Undo")
  expect fish_count(tab) == 0 and tab.is_disabled("Undo")
  tab.click("Redo")
  expect fish_count(tab) == 3
  tab.click("Bar 1, beat 1: C")
  expect fish_count(tab) == 2
}

test "a fast stroke leaves no holes" {
  set_time_limit(120s)
  tab = open_with(silence)
  sweep(tab, ["Bar 4, beat 1: E", "Bar 4, beat 4: E", "Bar 5, beat 4: E"])
  expect fish_count(tab) == 8
  for step in 12..20 { expect tab.count(css("#spot-{step}-2 .fish")) == 1 }
}

test "two strokes are two steps for Undo" {
  set_time_limit(120s)
  tab = open_with(silence)
  for bar in [1, 2] {
    point_at(tab, "Bar {bar}, beat 1: C")
    tab.pointer_down()
    point_at(tab, "Bar {bar}, beat 2: C")
    tab.pointer_up()
  }

  tab.click("Undo")
  expect has_fish(tab, "Bar 1, beat 2: C") and fish_count(tab) == 2
}

test "a stroke that goes on after an Undo can be undone too" {
  set_time_limit(120s)
  tab = open_with("..5. .... .... .... .... .... .... ....")
  point_at(tab, "Bar 1, beat 1: C")
  tab.pointer_down()
  point_at(tab, "Bar 1, beat 2: C")
  tab.press("ctrl+z")
  point_at(tab, "Bar 1, beat 3: C")
  tab.pointer_up()
  expect has_fish(tab, "Bar 1, beat 3: C") and fish_count(tab) == 1

  tab.press("ctrl+z")
  expect has_fish(tab, "Bar 1, beat 3: G")
}

test "dragging a fish upward moves it, even if the button is let go outside the water" {
  set_time_limit(120s)
  tab = open_with("1... .... .... .... .... .... .... ....")
  point_at(tab, "Bar 1, beat 1: C")
  tab.pointer_down()
  point_at(tab, "Bar 1, beat 1: G")
  tab.point_at(css("h1"), 5.0, 5.0)
  tab.pointer_up()
  point_at(tab, "Bar 3, beat 1: G")
  expect has_fish(tab, "Bar 1, beat 1: G") and fish_count(tab) == 1
  tab.click("Undo")
  expect has_fish(tab, "Bar 1, beat 1: C")
}

test "the arrow keys move about the water, and Enter adds a fish" {
  set_time_limit(120s)
  tab = open_with(silence)
  tab.focus("Bar 1, beat 1: C")
  for key in ["down", "left", "up", "up", "enter"] { tab.press(key) }
  expect has_fish(tab, "Bar 8, beat 4: E")
}

test "the tune outlasts a reload, and Undo can't erase another tab's work" {
  set_time_limit(120s)
  tab = open_with(silence)
  tab.click("Bar 1, beat 1: C")
  other = open_tab("/")
  other.click("Bar 1, beat 2: D")
  expect fish_count(tab) == 2 and tab.is_disabled("Undo")
  tab.reload()
  expect fish_count(tab) == 2
}
