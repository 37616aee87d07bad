import test_tabs { css, role }
import ./helpers { QuietSpeaker, open_with, riff }
import ./speaker { Speaker }

with test_tabs, Speaker = QuietSpeaker {}

test "the help opens and closes" {
  tab = open_with(riff)
  tab.click("Help")
  expect tab.is_visible(role(:dialog, "How the clam thinks")) and tab.is_visible("Play or pause")
  for words in ["Laps ahead", "Will the trick last?", "Remove lantern fish", "Enter picks a cell"] {
    expect tab.has_text(role(:dialog), words)
  }

  expect tab.has_text(role(:dialog), "“Back one bar”, or B, goes back four beats")
  expect tab.texts(css("dialog dt, dialog dd")).join(" ").contains("Back one bar B")
  tab.press("escape")
  expect not tab.is_visible("Play or pause")
}
