import test_tabs { BrowserTab, css, wait }
import ./helpers { QuietSpeaker, caption, middle_of, open_with, play_beats, played, riff }
import ./speaker { Speaker }

with test_tabs, Speaker = QuietSpeaker {}

test "a change of scale makes a familiar fish strange, and the counts keep the old note" {
  tab = open_with(riff)
  play_beats(tab, 17)
  tab.type("Scale", "Minor")
  tab.click("Play one beat")
  expect caption(tab)[1].starts_with("Snapped at E♭") and played().has(:pluck(:e_flat))
  expect tab.texts(css(".counts td b")) == ["C′", "B♭", "A♭", "G", "F", "E", "E♭", "D", "C"]
}

test "the tempo sets the beats in a minute, and a slide is undone in one step" {
  tab = open_with(riff)
  for tempo in ["200", "160", "120"] { tab.type("Tempo", tempo) }
  tab.click("Play")
  wait(4900ms)
  expect played().count(sound => sound is :pluck(_)) == 10
  tab.click("Undo")
  expect tab.value("Tempo") == "240" and tab.is_disabled("Undo")
}

// How far down the window a control's middle is, which is the same all along a row.
fn level_of(tab: BrowserTab, label: Str) -> F64 { middle_of(tab, label).1.round() }

// A scroll bar can take 17 px of the window.
test "the toolbar is one row at 1280 px, with or without a scroll bar" {
  set_time_limit(120s)
  tab = open_with(riff)
  tab.resize(each(1280, 1263), 800)
  title = tab.bounding_box(css("h1"))
  for label in ["Back one bar", "Laps ahead", "Help"] {
    expect title.y < level_of(tab, label) < title.y + title.height
  }
}

test "on a phone, each of the toolbar's buttons is on the screen and big enough to tap" {
  set_time_limit(120s)
  width = each(320, 360, 390)
  tab = open_with(riff)
  tab.resize(width, 800)
  for label in ["Back one bar", "Play one beat", "Start over with a new clam", "Undo", "Help"] {
    box = tab.bounding_box(label)
    expect 0.0 <= box.x and box.x + box.width <= F64(width) and box.width >= 30.0
  }

  expect level_of(tab, "Back one bar") == level_of(tab, "Play one beat")
  expect width == 320 or level_of(tab, "Back one bar") == level_of(tab, "Help")
}
