import test_tabs { open_tab }
import ./helpers {
  QuietSpeaker, caption, choose_from_menu, fish_count, open_with, play_beats, riff,
}
import ./speaker { Speaker }

with test_tabs, Speaker = QuietSpeaker {}

test "opening a loop brings a new clam, and Undo brings back the old loop with its settings" {
  tab = open_with(riff)
  play_beats(tab, 5)
  choose_from_menu(tab, "Loops", "Hiccup")
  tab.click("Open it")
  expect caption(tab)[1] == "It hasn't heard a thing yet."
  expect [tab.value("Scale"), tab.value("Tempo"), tab.value("Threshold")] == ["dorian", "260", "8"]
  tab.click("Undo")
  expect [tab.value("Scale"), tab.value("Tempo"), tab.value("Threshold")] == ["major", "240", "16"]
  expect fish_count(tab) == 32
}

test "the player's own loop is still saved after a ready-made one is picked, unless they agree" {
  tab = open_with(riff)
  choose_from_menu(tab, "Loops", each("Ambush", "Open water"))
  tab.reload()
  expect fish_count(tab) == 32
}

test "the menu asks once the player has changed anything, and not before" {
  tab = open_tab("/")
  choose_from_menu(tab, "Loops", "Open water")
  expect fish_count(tab) == 0 and not tab.is_visible("Keep mine")

  match each("fish", "scale", "tempo", "threshold") {
    "fish" => tab.click("Bar 1, beat 1: C")
    "scale" => tab.type("Scale", "Minor")
    "tempo" => tab.type("Tempo", "120")
    else => tab.type("Threshold", "20")
  }

  play_beats(tab, 1)
  before = tab.screen()
  choose_from_menu(tab, "Loops", "Ambush")
  expect tab.is_visible("Open “Ambush”?")
  tab.click("Keep mine")
  expect tab.screen() == before
}
