import test_tabs { css, role, wait }
import ./helpers { QuietSpeaker, caption, open_with, play_beats, played, plucked, silence }
import ./notes { Note }

with test_tabs, Speaker = QuietSpeaker {}

test "each fish is plucked, and only the snap has a thump" {
  tab = open_with("1353 1353 1353 1353 137. .... .... ....")
  play_beats(tab, 18)
  plucks = played().filter(sound => sound is :pluck(_))
  expect plucks.size == 18 and plucks[..4] == [:pluck(:c), :pluck(:e), :pluck(:g), :pluck(:e)]
  expect not played().any(sound => sound is :thump(_))

  // The thump is as hard as the shell was wide.
  expect tab.is_visible(role(:img, "The clam is 78% open"))
  tab.click("Play one beat")
  expect played().last_items(2) == [:pluck(:b), :thump(78)]
}

test "a new fish sounds its note, which the clam doesn't hear" {
  tab = open_with(silence)
  tab.click("Bar 1, beat 1: A")
  expect played() == [:pluck(:a)]
  expect caption(tab)[1] == "It hasn't heard a thing yet."
}

test "the water is labeled and sounds in the chosen scale, but a click doesn't sound over the loop" {
  tab = open_with(silence)
  tab.type("Scale", "Hijaz")
  expect tab.texts(css(".note-name")) == ["C′", "B♭", "A♭", "G", "F", "E", "D♭", "C"]
  tab.click("Bar 8, beat 1: D♭")
  tab.click("Play")
  tab.click("Bar 8, beat 2: G")
  expect plucked() == [Note.d_flat]
}

test "Mute silences the page until Unmute" {
  tab = open_with("1353 .... .... .... .... .... .... ....")
  tab.click("Mute")
  play_beats(tab, 3)
  for control in ["Bar 2, beat 1: G", "Mark bar 2, beat 2", "Preview"] { tab.click(control) }
  wait(2s)
  expect played().is_empty()
  tab.click("Unmute")
  tab.click("Play one beat")
  expect played().has(:pluck(:e))
}
