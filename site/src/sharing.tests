import test_tabs { css, open_tab }
import ./helpers { QuietSpeaker, fish_count, has_fish, lagoon_code, loop_code, open_with, riff }
import ./speaker { Speaker }

with test_tabs, Speaker = QuietSpeaker {}

const one_fish = "/?loop=minor-120-20-30000000000000000000000000000000"

test "a friend who opens the link gets the same loop" {
  tab = open_with("1.5. .... .... .... .... .... .... ...8")
  tab.click("Share")
  tab.click("Copy the link")
  expect tab.is_visible("Copied.")
  address = tab.value("Link")
  expect tab.copied() == address and address.starts_with("http")

  friend = open_tab("/?{address.cut('?').1 else ""}", browser: "friend")
  expect fish_count(friend) == 3 and has_fish(friend, "Bar 8, beat 4: C′")
  expect friend.value("Tempo") == "240"
}

test "changes to a shared loop outlast a reload" {
  tab = open_tab(one_fish)
  expect has_fish(tab, "Bar 1, beat 1: E♭")
  tab.click("Bar 2, beat 1: G")
  tab.reload()
  expect fish_count(tab) == 2 and not tab.is_visible("Open the shared loop?")
}

test "a link replaces someone's own loop only if they agree, and that can be undone" {
  tab = open_with(riff)
  tab.visit(one_fish)
  expect tab.is_visible("Open the shared loop?")
  tab.click("Keep mine")
  expect fish_count(tab) == 32

  tab.visit(one_fish)
  tab.click("Open it")
  expect fish_count(tab) == 1
  tab.click("Undo")
  expect fish_count(tab) == 32
}

test "a damaged link says so, and changes nothing" {
  tab = open_with(riff)
  tab.visit("/?loop=minor-120-20-3000")
  expect tab.is_visible("That link is damaged, so its loop couldn't be opened.")
  expect fish_count(tab) == 32
}

test "a link that's cut off within a lantern fish is damaged, but not one that's cut off before it" {
  tab = open_tab("/?loop={lagoon_code}-24_6")
  expect tab.is_visible("That link is damaged, so its loop couldn't be opened.")
  expect tab.count(css(".toast")) == 1 and loop_code(tab) == lagoon_code

  // Night dive has three more lantern fish.
  cut_off = "hijaz-240-16-10123021101234543034504320321010-8_7_4_1"
  tab.visit("/?loop={cut_off}")
  expect tab.texts(css(".swimmer small")) == ["1/4"] and tab.count(css(".toast")) == 0
  expect loop_code(tab) == cut_off
}
