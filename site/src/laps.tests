import test_tabs { BrowserTab, css, open_tab, role, wait }
import ./helpers { QuietSpeaker, lap_figures, open_chart, play_beats, snaps_charted }
import ./speaker { Speaker }

with test_tabs, Speaker = QuietSpeaker {}

test "the chart is hidden at first, and its button shows and hides it with its legend" {
  tab = open_tab("/")
  expect tab.count(css(".cell")) == 0 and tab.attribute("Laps ahead", "aria-pressed") == "false"
  tab.click("Laps ahead")
  expect tab.count(css(".cell")) == 12 * 32
    and tab.attribute("Laps ahead", "aria-pressed") == "true"
  expect tab.texts(css(".legend li"))[3..] == [
    "Green is calm",
    "Yellow is a flinch",
    "Red is a snap",
    "A rest",
    "A lantern fish visits",
    "The clam sleeps",
  ]
  tab.click("Laps ahead")
  expect tab.count(css(".cell")) == 0 and tab.count(css(".legend li")) == 6
}

test "Ambush's chart has its snaps, its lantern fish and its sleep" {
  tab = open_chart(:ambush)
  expect lap_figures(tab, ".lap-number") == "1 2 3 4 5 6 7 8 9 10 11 12"
  expect lap_figures(tab, ".snaps") == "5 0 1 0 0 0 1 0 0 0 1 0"
  expect lap_figures(tab, ".naps") == "0 0 0 0 18 32 22 0 18 32 22 0"
  expect snaps_charted(tab)[5..] == [
    "Lap 3, bar 6, beat 3: B, surprise 456.4, a snap",
    "Lap 7, bar 6, beat 3: B, surprise 507.8, a snap",
    "Lap 11, bar 6, beat 3: B, surprise 507.8, a snap",
  ]
  expect tab.count(css(".cell .lamp")) == 3
  expect tab.count(css(":is(#cell-86, #cell-214, #cell-342) .lamp")) == 3
  expect tab.count(css(".cell.asleep")) == 144 and tab.count(css("#cell-213.asleep")) == 1
  expect tab.count(role(:group, "Lap 7: 1 snap, 22 beats asleep")) == 1
  expect [213, 214, 215].map(time => tab.attribute(css("#cell-{time}"), "aria-description") else "")
    == ["The clam sleeps", "A lantern fish visits", ""]

  tab.hover(css("#cell-86"))
  wait(1s)
  expect tab.texts(role(:tooltip)) == ["Lap 3, bar 6, beat 3: B, surprise 456.4, a snap"]
}

test "the chart begins with the lap of the next beat, and the beats that were played are blank" {
  set_time_limit(120s)
  (beats, laps, blanks) = each(
    (31, "1 2 3 4 5 6 7 8 9 10 11 12", 31),
    (32, "2 3 4 5 6 7 8 9 10 11 12 13", 0),
    (90, "3 4 5 6 7 8 9 10 11 12 13 14", 26),
  )
  tab = open_chart(:ambush)
  play_beats(tab, beats)
  expect lap_figures(tab, ".lap-number") == laps and tab.texts(css(".snaps"))[0] == "0"
  expect tab.count(css(".cell.blank")) == blanks and tab.count(css(".cell .sign")) == 384 - blanks
  expect tab.count(css("#cell-{beats} .sign")) == 1
}

test "in open water every cell is a rest, and the clam dozes off on the fourth lap" {
  tab = open_chart(:empty)
  expect tab.count(css(".cell .is-rest")) == 384
  expect tab.name_of(css("#cell-383")) == "Lap 12, bar 8, beat 4: a rest"
  expect lap_figures(tab, ".snaps") == "0 0 0 0 0 0 0 0 0 0 0 0"
  expect lap_figures(tab, ".naps") == "0 0 0 24 32 32 32 32 32 32 32 32"
}

test "the chart follows an edit, the scale, the threshold, Undo and a new clam" {
  tab = open_chart(:empty)
  tab.click("Bar 1, beat 1: E")
  expect tab.name_of(css("#cell-0")) == "Lap 1, bar 1, beat 1: E, surprise 13.0, a flinch"
  expect tab.count(css("#cell-0 .is-flinch")) == 1
  tab.type("Scale", "Minor")
  tab.type("Threshold", "12")
  expect snaps_charted(tab) == ["Lap 1, bar 1, beat 1: E♭, surprise 13.0, a snap"]
  tab.click("Play one beat")
  expect snaps_charted(tab).is_empty()
  tab.click("Start over with a new clam")
  tab.click("Undo")
  expect tab.name_of(css("#cell-0")) == "Lap 1, bar 1, beat 1: E♭, surprise 13.0, a flinch"
}

test "the chart is one Tab stop, and the arrow keys move within it" {
  tab = open_chart(:lagoon)
  tab.press_in("Mark bar 1, beat 1", "tab")
  expect tab.is_focused(css("#cell-0"))
  for (key, time) in [
    ("up", 0), ("left", 0), ("down", 32), ("right", 33), ("down", 65), ("left", 64), ("up", 32),
    ("end", 63), ("right", 63), ("ctrl+end", 383), ("down", 383),
  ] {
    tab.press(key)
    expect tab.is_focused(css("#cell-{time}")) and tab.count(css(`.chart [tabindex="0"]`)) == 1
  }

  tab.press("tab")
  expect tab.is_focused("Threshold")
  tab.press("shift+tab")
  expect tab.is_focused(css("#cell-383"))
  tab.press("shift+tab")
  expect tab.is_focused("Mark bar 1, beat 1")
}

test "the focus stays in the chart when its lap goes by, and Space plays and pauses there" {
  set_time_limit(120s)
  tab = open_chart(:lagoon)
  tab.press_in(css("#cell-5"), "space")
  wait(250ms * 34)
  expect tab.is_focused(css("#cell-37"))
  tab.press("down")
  tab.press("space")
  expect tab.is_focused(css("#cell-69")) and tab.is_visible(role(:button, "Play"))
}

test "a lap that goes by with the focus doesn't scroll the page back to the chart" {
  set_time_limit(120s)
  tab = open_chart(:lagoon)
  tab.resize(390, 600)
  play_beats(tab, 30)
  tab.press_in(css("#cell-31"), "space")
  tab.scroll_by(css("#cell-31"), 0.0, 2000.0)
  wait(2s)
  expect tab.is_focused(css("#cell-63")) and tab.bounding_box(css("#cell-63")).y < 0.0
}

test "a new clam brings the Tab stop back into the chart" {
  tab = open_chart(:lagoon)
  play_beats(tab, 32)
  tab.focus(css("#cell-415"))
  tab.click("Start over with a new clam")
  tab.press_in("Mark bar 1, beat 1", "tab")
  expect tab.is_focused(css("#cell-31"))
}

test "a tooltip doesn't keep the mouse from the cells beside it" {
  set_time_limit(120s)
  tab = open_chart(:lagoon)
  for time in each([104, 136, 168, 200], [200, 168, 136, 104]) {
    tab.point_at(css("#cell-{time}"), 15.0, 8.0)
    wait(1s)
    expect tab.texts(role(:tooltip)) == [tab.name_of(css("#cell-{time}"))]
  }
}

test "on a laptop the whole chart is in view with the water, and lined up with it" {
  set_time_limit(120s)
  (width, height) = each((1280, 600), (1440, 790))
  tab = open_chart(:ambush)
  tab.resize(width, height)
  legend = tab.bounding_box(css(".legend"))
  expect tab.bounding_box(css(".water")).y >= 0.0 and legend.y + legend.height <= F64(height)
  expect not tab.overflows_horizontally(css(".score"))
  for step in [0, 31] {
    expect tab.bounding_box(css("#cell-{352 + step}")).x
      == tab.bounding_box(css("#spot-{step}-0")).x
  }
}

test "calm, a flinch and a snap are each drawn wide enough to see, and taller than the last" {
  set_time_limit(120s)
  tab = open_chart(:ambush)
  signs = ["#cell-64 .is-accept", "#cell-0 .is-flinch", "#cell-86 .is-snap"].map(
    sign => tab.bounding_box(css(sign))
  )
  expect signs.all(box => box.width > 20.0)
  expect 2.0 < signs[0].height < signs[1].height < signs[2].height
}

test "on a phone the chart scrolls with the water, and each lap's figures stay in view" {
  set_time_limit(120s)
  width = each(320, 390)
  tab = open_chart(:ambush)
  tab.resize(width, 800)
  expect not tab.overflows_horizontally(css("html"))
    and not tab.overflows_horizontally(css(".figures"))
  tab.scroll_by(css("#cell-2"), 2000.0, 0.0)
  wait(1s)
  (figures, last) = (tab.bounding_box(css(".headings .figures")), tab.bounding_box(css("#cell-31")))
  expect figures.x == 0.0 and figures.width < last.x and last.x + last.width <= F64(width)
}
