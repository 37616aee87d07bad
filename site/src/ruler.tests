import test_tabs { css, open_tab }
import ./helpers { QuietSpeaker, choose_from_menu, fish_count, has_fish, loop_code, open_with }
import ./speaker { Speaker }

with test_tabs, Speaker = QuietSpeaker {}

test "a bar's menu copies it, repeats it and clears it" {
  tab = open_with(".... .... .... .... .... .... .... 1.5.")
  choose_from_menu(tab, "Bar 8", "Copy to bar 1")
  expect has_fish(tab, "Bar 1, beat 3: G") and fish_count(tab) == 4
  choose_from_menu(tab, "Bar 1", "Copy to every bar")
  expect fish_count(tab) == 16
  choose_from_menu(tab, "Bar 2", "Clear this bar")
  expect not has_fish(tab, "Bar 2, beat 1: C") and fish_count(tab) == 14
}

test "copying a bar to every bar keeps a fish that a lantern fish is hiding in it" {
  tab = open_tab("/")
  tab.click("Laps ahead")
  tab.click(css("#cell-32"))
  tab.click(css(".lantern-fish-panel .note:first-child"))
  choose_from_menu(tab, "Bar 1", "Copy to every bar")
  expect loop_code(tab) == "major-200-16-13560356035603560356035603560356-0_0_4_1"
  tab.click("Remove lantern fish")
  expect has_fish(tab, "Bar 1, beat 1: C")
}
