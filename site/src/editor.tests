import json
import random
import test_tabs { BrowserTab, css, open_blank_tab, open_tab }
import ./helpers {
  QuietSpeaker, choose_from_menu, earned_pearls, fish_count, lagoon_code, loop_code, open_with,
  play_beats, riff, saved_piece, silence,
}
import ./speaker { Speaker }

with test_tabs, Speaker = QuietSpeaker {}

type Interruption = nothing | undo | undo_and_redo | other_tab

fn drag_on(tab: BrowserTab, drag: Drag, distance: Int) {
  match drag {
    :stroke => tab.point_at(css("#spot-{distance}-7"), 5.0, 5.0)
    :tempo => tab.type("Tempo", "{100 + distance}")
    :threshold => tab.type("Threshold", "{30 + distance}")
  }
}

test "whatever interrupts a drag, one Undo takes back all of it, and nothing else" {
  set_time_limit(120s)
  (drag, interruption) =
    (Drag.all[each(0..Drag.all.size)], Interruption.all[each(0..Interruption.all.size)])
  tab = open_with(riff)
  var before = saved_piece(tab)
  if drag == :stroke {
    drag_on(tab, drag, 0)
    tab.pointer_down()
  }

  drag_on(tab, drag, 1)
  match interruption {
    :nothing => {}
    :undo => tab.press("ctrl+z")
    :undo_and_redo => {
      for key in ["ctrl+z", "ctrl+shift+z"] { tab.press(key) }
      before = saved_piece(tab)
    }
    :other_tab => {
      before = Song.hiccup.piece()
      tab.store(:local, "clam.piece", json.encode(before))
    }
  }

  for distance in [2, 3] { drag_on(tab, drag, distance) }
  if drag == :stroke { tab.pointer_up() }
  after = saved_piece(tab)
  expect after != before and tab.is_disabled("Redo")

  tab.press("ctrl+z")
  expect saved_piece(tab) == before
  tab.press("ctrl+shift+z")
  expect saved_piece(tab) == after
}

test "Undo brings back a loop that was replaced many edits ago, and Redo goes forward again" {
  set_time_limit(600s)
  clicks = each(200, 1000)
  tab = open_tab("/")
  tab.click("Bar 1, beat 1: C′")
  choose_from_menu(tab, "Loops", "Open water")
  tab.click("Open it")
  for _ in 0..clicks { tab.click(css("#spot-5-3")) }

  for _ in 0..clicks + 1 { tab.press("ctrl+z") }
  expect loop_code(tab) == "major-200-16-83565030135686501356503235321050"
  tab.click("Undo")
  expect loop_code(tab) == lagoon_code and tab.is_disabled("Undo")

  for _ in 0..clicks + 1 { tab.press("ctrl+shift+z") }
  tab.click("Redo")
  expect fish_count(tab) == 0 and tab.is_disabled("Redo")
}

// Opens a loop, or changes a bar, the scale or a fish. That may leave the piece as it was.
fn edit_at_random(tab: BrowserTab, edit dice: random.Rng) {
  match dice.below(12) {
    0 => {
      choose_from_menu(tab, "Loops", Song.all[dice.below(Song.all.size)].title)
      if tab.is_visible("Open it") { tab.click("Open it") }
    }
    1 => choose_from_menu(
      tab,
      "Bar {dice.below(8) + 1}",
      ["Copy to every bar", "Clear this bar"][dice.below(2)],
    )
    2 => tab.type("Scale", ["Major", "Minor", "Hijaz"][dice.below(3)])
    else => tab.click(css("#spot-{dice.below(32)}-{dice.below(8)}"))
  }
}

test "Undo goes back through every version of a long sitting, and Redo forward through them" {
  set_time_limit(240s)
  var dice = random.new(1)
  tab = open_with(riff)
  var versions: List<Piece> = [saved_piece(tab)]
  while versions.size < 250 {
    if versions.size > 1 and dice.below(10) == 0 {
      tab.click("Undo")
      _ = versions.pop()
      expect saved_piece(tab) == versions.last()
    } else {
      edit_at_random(tab, edit dice)
      piece = saved_piece(tab)
      if piece != versions.last() { versions.push(piece) }
    }
  }

  for version in reverse versions[..versions.size - 1] {
    tab.press("ctrl+z")
    expect saved_piece(tab) == version
  }

  expect tab.is_disabled("Undo")
  for version in versions[1..] {
    tab.press("ctrl+shift+z")
    expect saved_piece(tab) == version
  }

  expect tab.is_disabled("Redo")
}

test "the tune outlasts a reload, and Undo can't erase another tab's work" {
  set_time_limit(120s)
  tab = open_with(silence)
  tab.click("Bar 1, beat 1: C")
  other = open_tab("/")
  other.click("Bar 1, beat 2: D")
  expect fish_count(tab) == 2 and tab.is_disabled("Undo")
  tab.reload()
  expect fish_count(tab) == 2
}

test "a saved piece that's damaged gives way to the first song" {
  tab = open_tab("/")
  tab.store(:local, "clam.piece", each(`{"tune":{"beats":[]}}`, `{"tempo":0}`, "clam"))
  tab.reload()
  expect fish_count(tab) == 26
}

// This is written out, since `json.encode` would follow a field that was renamed by mistake.
test "a loop and pearls that were saved on an earlier visit open as they were" {
  lantern_fish = `{"fish":0,"visitor":{"degree":6,"period":3,"turn":1}}`
  beats = [lantern_fish, `{"fish":4}`] + List.filled(30, `{}`)
  tab = open_blank_tab()
  tab.store(:local, "clam.pearls", `{"dares":["lullaby","old_trick"]}`)
  tab.store(
    :local,
    "clam.piece",
    `{"tune":{"scale":"dorian","beats":[` + beats.join(",") + `]},"tempo":120,"threshold":20}`,
  )
  tab.visit("/")
  expect earned_pearls(tab) == ["Lullaby", "Old trick"]
  expect loop_code(tab) == "dorian-120-20-15000000000000000000000000000000-0_6_3_1"

  // It's saved again under the same names.
  tab.type("Tempo", "121")
  expect tab.stored(:local, "clam.piece") is some(saved) and saved.contains(lantern_fish)
}

test "moves of one slider are one step for Undo, until another edit comes between them" {
  set_time_limit(120s)
  tab = open_tab("/")
  tab.type("Threshold", "34")
  play_beats(tab, 40)
  tab.type("Threshold", "45")
  tab.type("Tempo", "120")
  tab.type("Threshold", "50")
  for settings in [("120", "45"), ("200", "45"), ("200", "16")] {
    tab.click("Undo")
    expect tab.value("Tempo") == settings.0 and tab.value("Threshold") == settings.1
  }

  expect tab.is_disabled("Undo")
}
