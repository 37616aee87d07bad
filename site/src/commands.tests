import test_tabs { BrowserTab, css, open_tab, role }
import ./helpers {
  QuietSpeaker, caption, fish_count, open_with, riff, silence, step_beats, suggestion,
}
import ./speaker { Speaker }

with test_tabs, Speaker = QuietSpeaker {}

test "Space plays and pauses, even just after a click on a fish" {
  set_time_limit(120s)
  tab = open_with(silence)
  tab.press("space")
  expect tab.is_visible("Pause")
  tab.click("Bar 1, beat 1: C")
  tab.press("space")
  expect tab.is_visible(role(:button, "Play")) and fish_count(tab) == 1
}

test "Space plays after the mark has been removed" {
  tab = open_with(riff)
  tab.click("Mark bar 1, beat 2")
  tab.click("Remove the mark")
  tab.press("space")
  expect tab.is_visible("Pause")
}

// The panels, tables and sliders, which can have the focus but have no use for Space.
const bystanders = ":is([tabindex], input):not(button)"

test "Space plays and pauses wherever the focus is, unless it's on a button or a select" {
  set_time_limit(120s)
  tab = open_with(riff)
  tab.click("Mark bar 1, beat 2")

  // Tab goes from the mark to the end of the page, and Shift+Tab to its start.
  var tried = 0
  for (key, presses) in [("tab", 9), ("shift+tab", 18)] {
    tab.focus("Mark bar 1, beat 2")
    for _ in 0..presses {
      tab.press(key)
      if tab.count(css("{bystanders}:focus")) == 0 { continue }
      check_space(tab)
      tried += 1
    }
  }

  // Only a click reaches the planner itself.
  tab.click(css(".planner h2"))
  check_space(tab)
  expect tried + 1 == tab.count(css(bystanders))
}

fn check_space(tab: BrowserTab) {
  tab.press("space")
  expect tab.is_visible("Pause")
  tab.press("space")
  expect tab.is_visible(role(:button, "Play"))
}

test "Space on another button presses only that button" {
  tab = open_with(riff)
  tab.press_in("Mute", "space")
  expect tab.is_visible("Unmute") and tab.is_visible(role(:button, "Play"))
}

test "there are keys to step, mute, undo and redo" {
  tab = open_with(silence)
  tab.click("Bar 1, beat 1: C")
  tab.press("ctrl+z")
  expect fish_count(tab) == 0
  for key in ["ctrl+shift+z", "n", "m"] { tab.press(key) }
  expect caption(tab)[1] == "Flinched at C: surprise 13.0" and tab.is_visible("Unmute")
}

test "a key that plays, steps or mutes doesn't change what a held click does" {
  set_time_limit(120s)
  tab = open_with(silence)
  tab.click("Laps ahead")
  for target in [css("#spot-5-3"), css("#moment-9"), css("#cell-70")] {
    for key in ["n", "b", "m", "space"] {
      was_pressed = tab.attribute(target, "aria-pressed") == "true"
      tab.point_at(target, 5.0, 5.0)
      tab.pointer_down()
      tab.press(key)
      tab.pointer_up()

      // Going back drops a pick, which the click then makes again.
      is_pressed = not was_pressed or (key == "b" and target == css("#cell-70"))
      expect tab.attribute(target, "aria-pressed") == "{is_pressed}"
    }
  }
}

fn playhead(tab: BrowserTab) -> Text { tab.name_of(css(".moment.lit")).replace("Mark ", "") }

test "after a scale is chosen, M mutes, and B, N and Undo's keys work" {
  set_time_limit(120s)
  tab = open_tab("/")
  step_beats(tab, 10)
  tab.type("Scale", "Lydian")
  tab.press("m")
  expect tab.is_visible("Unmute") and tab.value("Scale") == "lydian"
  tab.press("b")
  expect playhead(tab) == "bar 2, beat 2" and caption(tab)[1] == "A rest."
  tab.press("n")
  expect playhead(tab) == "bar 2, beat 3"
  tab.press("ctrl+z")
  expect tab.value("Scale") == "major" and tab.is_disabled("Undo") and tab.is_focused("Scale")
}

test "after choosing how often a fish swims, B, N and M work" {
  set_time_limit(120s)
  tab = open_tab("/")
  step_beats(tab, 92)
  tab.click("Mark bar 7, beat 1")
  expect suggestion(tab) == ["It least expects B.", "Surprise 410.8, so it would snap."]
  tab.type("How often it swims", "1 lap in 4")
  tab.press("b")
  expect suggestion(tab) == ["It least expects B.", "Surprise 345.8, so it would snap."]
  tab.press("n")
  expect playhead(tab) == "bar 7, beat 1"
  tab.press("m")
  expect tab.is_visible("Unmute") and tab.value("How often it swims") == "fourth"
  expect tab.is_focused("How often it swims")
}

const fields = ["Scale", "How often it swims", "Tempo", "Threshold"]

// What the page shows after each shortcut but Space, with the focus on this control.
fn screens_after_keys(control: Str) -> List<Text> {
  tab = open_tab("/", browser: control)
  tab.click("Mark bar 7, beat 1")
  expect tab.texts(css("select, input")).size == fields.size
  tab.type("Scale", "Lydian")
  tab.focus(control)

  // The focus brings this up, whichever keys are pressed.
  tooltip = "A fish that skips laps is forgotten, so it can work again."

  // On the way back through the list, there's nothing to redo and no beat to go back over.
  var screens = List<Text>()
  for command in commands + commands.reversed() {
    if command.id == :play { continue }
    tab.press(command.keys.replace("mod", "ctrl"))
    expect tab.is_focused(control)
    screens.push(tab.screen().replace("\n{tooltip}", ""))
  }

  screens
}

test "each shortcut does just the same in any field as it does on a button" {
  set_time_limit(120s)
  expect screens_after_keys(fields[each(0..fields.size)]) == screens_after_keys("Laps ahead")
}

test "Space and the arrow keys work a dropdown, and its open list takes the letters" {
  set_time_limit(120s)
  tab = open_tab("/")
  tab.press_in("Scale", "down")
  expect tab.value("Scale") == "lydian"
  for key in ["space", "m", "enter"] { tab.press(key) }
  expect tab.value("Scale") == "minor" and tab.is_visible("Mute")
  expect tab.is_visible(role(:button, "Play"))
}
