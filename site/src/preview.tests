import test_tabs { BrowserTab, css, role, wait }
import ./helpers {
  QuietSpeaker, caption, open_song, open_tune, open_with, play_beats, played, plucked, riff,
  suggestion,
}
import ./songs { Song }
import ./speaker { Speaker }
import ./sounds { Sound }
import ./tune { Tune }

with test_tabs, Speaker = QuietSpeaker {}

test "a preview plays the lead-in, the suggestion and its thump" {
  tab = open_with("1351 35.. .... .... .... .... .... ....")
  tab.click("Mark bar 2, beat 2")
  tab.click("Preview")
  expect tab.count(css(".earmuffs")) == 1 and caption(tab)[1] == "It can't hear the preview."
  wait(2s)
  expect played()[..5] == [:pluck(:e), :pluck(:g), :pluck(:c), :pluck(:e), :pluck(:high_c)]

  // Four flinches take the shell from 30% to 5%, and the E that it doesn't mind opens it by 3.
  expect played()[5..] == [:thump(8)]
  expect tab.count(css(".earmuffs, .lit")) == 0
}

test "a lead-in has the lantern fish of its own lap" {
  // The last two lead-ins begin in one lap and end in the next.
  (beats, mark, heard) = each(
    (0, "bar 1, beat 3", "C E C′"),
    (0, "bar 2, beat 1", "C E G C′"),
    (5, "bar 2, beat 1", "C A G C′"),
    (5, "bar 1, beat 3", "B F C A D"),
    (37, "bar 1, beat 3", "D F C E C′"),
  )

  // An A takes the E's place on the second lap, and a B takes the D's on the first.
  var tune = Tune { beats: songs.bars("135. .... .... .... .... .... .... ..24") }
  tune.plant(32 + 1, 5, 2)
  tune.plant(30, 6, 3)
  tab = open_tune(tune)
  if beats > 0 { play_beats(tab, beats) }
  tab.click("Mark {mark}")

  before = plucked().size
  tab.click("Preview")
  wait(2s)
  expect plucked()[before..].map(note => note.label).join(" ") == heard
}

test "a preview lights each beat as it sounds, at the loop's tempo" {
  tab = open_with(riff)
  tab.click("Mark bar 3, beat 1")
  tab.type("Tempo", "120")
  tab.click("Preview")
  wait(250ms)
  for done in 0..5 {
    expect tab.count(css("#spot-{4 + done}-0.lit")) == 1 and plucked().size == done + 1
    wait(500ms)
  }
}

// Presses Preview, and returns each step that lights up, with what's heard while it's lit.
fn watch_preview(tab: BrowserTab) -> List<Text> {
  var seen = List<Text>(), sounds_before = played().size
  tab.click("Preview")
  wait(125ms)
  while tab.count(css(".earmuffs")) == 1 {
    id = tab.attribute(css(".lane:last-child .lit"), "id") else panic("a spot has no id")
    step = "{id.split('-').list()[1]}:"
    if not (seen.last() is some(last) and last.starts_with(step)) { seen.push(step) }
    for sound in played()[sounds_before..] { seen[seen.size - 1].add(" {name_of(sound)}") }
    sounds_before = played().size
    wait(250ms)
  }

  seen
}

fn name_of(sound: Sound) -> Text {
  match sound {
    :pluck(note) => note.label
    :thump(_) => "thump"
    :gulp => "gulp"
    :hum(_, _) => "hum"
  }
}

test "a mark in the last bar is previewed there" {
  tab = open_song(:lagoon)
  tab.click("Mark bar 8, beat 1")
  expect suggestion(tab) == ["It least expects B.", "Surprise 142.0, so it would snap."]
  expect watch_preview(tab) == ["24: E", "25: G", "26: E", "27: D", "28: B thump"]
}

test "at every beat, a preview leads up to the mark, and ends as the panel promised" {
  set_time_limit(120s)
  (age, threshold) = each((0, 16), (45, 64))
  tune = Song.night_dive.piece().tune
  tab = open_tune(tune)
  tab.type("Threshold", "{threshold}")
  if age > 0 { play_beats(tab, age) }
  for marked in age..age + 32 {
    tab.click(css("#moment-{marked % 32}"))
    var expected = List<Text>()
    for time in max(marked - 4, 0)..marked {
      heard = tune.sound_at(time).map(note => " {note.label}") else ""
      expected.push("{time % 32}:{heard}")
    }

    offer = suggestion(tab)
    offered = offer[0].replace("It least expects ", "").replace(".", "")
    thump = if offer[1].ends_with("so it would snap.") { " thump" } else { "" }
    expected.push("{marked % 32}: {offered}{thump}")
    expect watch_preview(tab) == expected
  }
}

test "a preview has no thump if the clam wouldn't snap" {
  tab = open_with(riff)
  tab.click("Mark bar 1, beat 1")
  tab.click("Preview")
  wait(2s)
  expect played() == [:pluck(:high_c)]
}

test "a clam that has sat through previews ends up just like one that hasn't" {
  set_time_limit(120s)
  (beats, mark, verdict) = each(
    (20, "Mark bar 7, beat 1", "so it would snap."),
    (2, "Mark bar 1, beat 3", "too little for a snap."),
  )
  (tab, control) = (open_with(riff), open_with(riff))
  for each_tab in [tab, control] {
    play_beats(each_tab, beats)
    each_tab.click(mark)
  }

  expect tab.has_text(css(".verdict"), verdict)

  // The first preview is cut short by the second.
  for pause in [100ms, 2s, 2s] {
    tab.click("Preview")
    wait(pause)
  }

  expect tab.screen() == control.screen()
  for each_tab in [tab, control] { play_beats(each_tab, 8) }
  expect tab.screen() == control.screen()
}

test "a clam that has heard a lap or more still remembers it after a preview" {
  set_time_limit(120s)
  (beats, verdict) = each((40, "Didn't mind C: surprise 4.1"), (160, "Expected C: surprise 1.9"))
  tab = open_song(:lagoon)
  play_beats(tab, beats)
  tab.click("Mark bar 7, beat 1")
  tab.click("Preview")
  wait(2s)
  tab.click("Play one beat")
  expect caption(tab)[1] == verdict
}

// It begins to forget at 128 beats.
test "at any age, a clam is the same after a preview, however that ends" {
  set_time_limit(120s)
  tune = Song.ambush.piece().tune
  (tab, control) = (open_tune(tune), open_tune(tune))
  var heard = 0
  for age in [1, 31, 64, 127, 135, 260] {
    for each_tab in [tab, control] {
      play_beats(each_tab, age - heard)
      each_tab.click("Mark bar 7, beat 1")
    }

    tab.click("Preview")
    wait(2s)
    expect tab.screen() == control.screen() and openness_label(tab) == openness_label(control)

    preview_for_a_moment(tab)
    for each_tab in [tab, control] { play_beats(each_tab, 1) }
    preview_for_a_moment(tab)
    for each_tab in [tab, control] { each_tab.click("Remove the mark") }
    expect tab.screen() == control.screen() and openness_label(tab) == openness_label(control)
    heard = age + 1
  }
}

fn preview_for_a_moment(tab: BrowserTab) {
  tab.click("Preview")
  wait(100ms)
}

fn openness_label(tab: BrowserTab) -> Text? {
  tab.attribute(css(`[aria-label^="The clam is"]`), "aria-label")
}

test "a preview pauses the loop" {
  tab = open_with(riff)
  tab.click("Mark bar 7, beat 1")
  tab.click("Play")
  wait(100ms)
  tab.click("Preview")
  expect tab.count(css(".earmuffs")) == 1
  wait(3s)
  expect tab.is_visible(role(:button, "Play")) and caption(tab)[1] == "Flinched at C: surprise 13.0"
}

test "anything that makes a preview out of date stops it" {
  tab = open_with(riff)
  tab.click("Mark bar 7, beat 1")
  tab.click("Preview")
  wait(300ms)
  tab.click(
    each("Play", "Play one beat", "Remove the mark", "Mark bar 2, beat 1", "Bar 1, beat 1: D")
  )
  expect tab.count(css(".earmuffs")) == 0
  wait(2s)
  expect not played().has(:pluck(:high_c))
}
