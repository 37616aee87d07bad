import test_tabs { BrowserTab, css, open_tab, role, wait }
import ./helpers {
  QuietSpeaker, caption, choose_from_menu, fish_count, has_fish, loop_code, middle_of, open_with,
  play_beats, played, riff,
}
import ./speaker { Speaker }

with test_tabs, Speaker = QuietSpeaker {}

test "a bar's menu copies it, repeats it and clears it" {
  tab = open_with(".... .... .... .... .... .... .... 1.5.")
  choose_from_menu(tab, "Bar 8", "Copy to bar 1")
  expect has_fish(tab, "Bar 1, beat 3: G") and fish_count(tab) == 4
  choose_from_menu(tab, "Bar 1", "Copy to every bar")
  expect fish_count(tab) == 16
  choose_from_menu(tab, "Bar 2", "Clear this bar")
  expect not has_fish(tab, "Bar 2, beat 1: C") and fish_count(tab) == 14
}

test "copying a bar to every bar keeps a fish that a lantern fish is hiding in it" {
  tab = open_tab("/")
  tab.click("Laps ahead")
  tab.click(css("#cell-32"))
  tab.click(css(".lanterns .note:first-child"))
  choose_from_menu(tab, "Bar 1", "Copy to every bar")
  expect loop_code(tab) == "major-200-16-13560356035603560356035603560356-0_0_4_1"
  tab.click("Remove lantern fish")
  expect has_fish(tab, "Bar 1, beat 1: C")
}

test "opening a loop brings a new clam, and Undo brings back the old loop with its settings" {
  tab = open_with(riff)
  play_beats(tab, 5)
  choose_from_menu(tab, "Loops", "Hiccup")
  tab.click("Open it")
  expect caption(tab)[1] == "It hasn't heard a thing yet."
  expect [tab.value("Scale"), tab.value("Tempo"), tab.value("Threshold")] == ["dorian", "260", "8"]
  tab.click("Undo")
  expect [tab.value("Scale"), tab.value("Tempo"), tab.value("Threshold")] == ["major", "240", "16"]
  expect fish_count(tab) == 32
}

test "the player's own loop is still saved after a ready-made one is picked, unless they agree" {
  tab = open_with(riff)
  choose_from_menu(tab, "Loops", each("Ambush", "Open water"))
  tab.reload()
  expect fish_count(tab) == 32
}

test "the menu asks once the player has changed anything, and not before" {
  tab = open_tab("/")
  choose_from_menu(tab, "Loops", "Open water")
  expect fish_count(tab) == 0 and not tab.is_visible("Keep mine")

  match each("fish", "scale", "tempo", "threshold") {
    "fish" => tab.click("Bar 1, beat 1: C")
    "scale" => tab.type("Scale", "Minor")
    "tempo" => tab.type("Tempo", "120")
    else => tab.type("Threshold", "20")
  }

  play_beats(tab, 1)
  before = tab.screen()
  choose_from_menu(tab, "Loops", "Ambush")
  expect tab.is_visible("Open “Ambush”?")
  tab.click("Keep mine")
  expect tab.screen() == before
}

test "a change of scale makes a familiar fish strange, and the counts keep the old note" {
  tab = open_with(riff)
  play_beats(tab, 17)
  tab.type("Scale", "Minor")
  tab.click("Play one beat")
  expect caption(tab)[1].starts_with("Snapped at E♭") and played().has(:pluck(:e_flat))
  expect tab.texts(css(".counts td b")) == ["C′", "B♭", "A♭", "G", "F", "E", "E♭", "D", "C"]
}

test "the tempo sets the beats in a minute, and a slide is undone in one step" {
  tab = open_with(riff)
  for tempo in ["200", "160", "120"] { tab.type("Tempo", tempo) }
  tab.click("Play")
  wait(4900ms)
  expect played().count(sound => sound is :pluck(_)) == 10
  tab.click("Undo")
  expect tab.value("Tempo") == "240" and tab.is_disabled("Undo")
}

test "a saved piece that's damaged gives way to the first song" {
  tab = open_tab("/")
  tab.store(:local, "clam.piece", each(`{"tune":{"beats":[]}}`, `{"tempo":0}`, "clam"))
  tab.reload()
  expect fish_count(tab) == 26
}

// How far down the window a control's middle is, which is the same all along a row.
fn level_of(tab: BrowserTab, label: Str) -> F64 { middle_of(tab, label).1.round() }

// A scroll bar can take 17 px of the window.
test "the toolbar is one row at 1280 px, with or without a scroll bar" {
  set_time_limit(120s)
  tab = open_with(riff)
  tab.resize(each(1280, 1263), 800)
  title = tab.bounding_box(css("h1"))
  for label in ["Back one bar", "Laps ahead", "Help"] {
    expect title.y < level_of(tab, label) < title.y + title.height
  }
}

test "on a phone, each of the toolbar's buttons is on the screen and big enough to tap" {
  set_time_limit(120s)
  width = each(320, 360, 390)
  tab = open_with(riff)
  tab.resize(width, 800)
  for label in ["Back one bar", "Play one beat", "Start over with a new clam", "Undo", "Help"] {
    box = tab.bounding_box(label)
    expect 0.0 <= box.x and box.x + box.width <= F64(width) and box.width >= 30.0
  }

  expect level_of(tab, "Back one bar") == level_of(tab, "Play one beat")
  expect width == 320 or level_of(tab, "Back one bar") == level_of(tab, "Help")
}
