import test_tabs { BrowserTab, css, open_tab }
import ./helpers {
  QuietSpeaker, caption, fish_count, has_fish, lagoon_code, loop_code, open_chart, open_song,
  open_tune, open_with, play_beats, plucked, prospects, riff, snaps_charted, step_beats, suggestion,
}
import ./notes { Note }
import ./songs { Song }
import ./speaker { Speaker }
import ./tune { Tune }

with test_tabs, Speaker = QuietSpeaker {}

// What the marked beat will bring if the suggestion isn't added.
fn outlook(tab: BrowserTab) -> List<Text> { tab.texts(css(".outlook")) }

// These figures are worked out in prediction.tests, for a clam that has heard C E G C E.
test "a marked beat gets the least expected note, which snaps the clam as promised" {
  tab = open_with("1351 35.. .... .... .... .... .... ....")
  tab.click("Mark bar 2, beat 2")
  expect suggestion(tab) == ["It least expects C′.", "Surprise 126.3, so it would snap."]
  expect outlook(tab) == ["Next time, as it stands: G, surprise 1.2."]
  expect tab.count(css("#spot-5-7 .ghost-fish")) == 1 and fish_count(tab) == 6

  tab.click("Add C′")
  expect tab.is_disabled("Added")
  expect has_fish(tab, "Bar 2, beat 2: C′") and fish_count(tab) == 6
  expect outlook(tab) == ["Next time, as it stands: C′, surprise 126.3, a snap."]
  play_beats(tab, 6)
  expect caption(tab) == ["Shut tight", "Snapped at C′: surprise 126.3"]

  // C′ is no longer the strangest note there.
  expect suggestion(tab)[0] == "It least expects B."
  tab.click("Undo")
  expect has_fish(tab, "Bar 2, beat 2: G") and tab.is_disabled("Undo")
}

// Each lead-in leaves out just one note of its scale. But for the first, the major scale lacks it.
test "the suggestion is in the scale that's chosen, and is the note that's then played" {
  (scale, bars, note, degree) = each(
    ("Major", "1234 578.", Note.a, 5),
    ("Lydian", "1235 678.", Note.f_sharp, 3),
    ("Dorian", "1245 678.", Note.e_flat, 2),
    ("Minor", "1234 578.", Note.a_flat, 5),
    ("Hijaz", "1345 678.", Note.d_flat, 1),
  )
  tab = open_with("{bars} .... .... .... .... .... ....")
  tab.click("Mark bar 2, beat 4")
  tab.type("Scale", scale)

  // The other seven have strengths from 122 to 128, so there are 13 + 875/128 points in all.
  expect suggestion(tab) == ["It least expects {note.label}.", "Surprise 19.9, so it would snap."]
  expect tab.count(css("#spot-7-{degree} .ghost-fish")) == 1
  portrait = tab.attribute(css(".portrait path[fill]"), "fill")
  tab.click("Add {note.label}")
  expect tab.attribute(css("#spot-7-{degree} .fish path[fill]"), "fill") == portrait
  play_beats(tab, 8)
  expect caption(tab) == ["Shut tight", "Snapped at {note.label}: surprise 19.9"]
  expect plucked().last() == note
}

test "the page says so when no note would make the clam snap, and the threshold decides that" {
  tab = open_with(riff)
  tab.click("Mark bar 1, beat 1")
  tab.type("Threshold", "13")
  expect suggestion(tab)[1] == "Surprise 13.0, too little for a snap."
  tab.type("Threshold", "12")
  expect suggestion(tab)[1] == "Surprise 13.0, so it would snap."
  expect tab.is_visible("It snaps above 12")
  tab.click("Play one beat")
  expect caption(tab) == ["Shut tight", "Snapped at C: surprise 13.0"]
}

test "a lantern fish for a beat that has gone by comes on the very next lap, and then stays away" {
  tab = open_with(riff)
  play_beats(tab, 10)
  tab.click("Mark bar 1, beat 3")
  tab.type("How often it swims", "1 lap in 2")
  tab.click("Add C′")
  expect has_fish(tab, "Bar 1, beat 3: C′, one lap in 2") and has_fish(tab, "Bar 1, beat 3: G")
  expect tab.count(css(".away")) == 1 and tab.count(css("#spot-2-4 .away")) == 1
  play_beats(tab, 25)
  expect tab.count(css(".away")) == 1 and tab.count(css("#spot-2-7 .away")) == 1
  expect caption(tab)[1].starts_with("Snapped at C′")
  play_beats(tab, 32)
  expect caption(tab)[1].starts_with("Expected G")
}

test "each choice of how often it swims brings the fish on just those laps" {
  set_time_limit(120s)
  (choice, laps) = each(
    ("Every lap", "xxxxx"),
    ("1 lap in 2", "x.x.x"),
    ("1 lap in 3", "x..x."),
    ("1 lap in 4", "x...x"),
  )
  tab = open_with("1... .... .... .... .... .... .... ....")
  tab.click("Mark bar 1, beat 1")
  tab.type("How often it swims", choice)
  tab.click("Add C′")
  play_beats(tab, 4 * 32 + 1)
  expect plucked().map(note => if note == :high_c { "x" } else { "." }).join("") == laps
}

test "a note that's added for every lap, and then as a lantern fish, skips laps" {
  set_time_limit(120s)
  tab = open_with("1... .... .... .... .... .... .... ....")
  tab.click("Mark bar 1, beat 1")
  tab.click("Add C′")
  tab.type("How often it swims", "1 lap in 2")
  tab.click("Add C′")
  expect has_fish(tab, "Bar 1, beat 1: C′, one lap in 2") and fish_count(tab) == 1
  play_beats(tab, 33)
  expect plucked() == [:high_c] and caption(tab)[1] == "A rest."
}

test "the panel says how often each choice would snap, with the chart hidden" {
  set_time_limit(120s)
  (beats, surprise, laps_left) = each((64, "345.8", 12), (90, "410.8", 11))
  tab = open_song(:lagoon)
  play_beats(tab, beats)
  tab.click("Mark bar 7, beat 1")
  expect suggestion(tab) == ["It least expects B.", "Surprise {surprise}, so it would snap."]
  expect prospects(tab) == [
    "Every lap: snaps on 1 of {laps_left} visits",
    "1 lap in 2: snaps on 1 of 6 visits",
    "1 lap in 3: snaps on 1 of 4 visits",
    "1 lap in 4: snaps on 3 of 3 visits",
  ]
}

test "a suggestion that's been added can't be added again, but for another choice of laps" {
  set_time_limit(120s)
  tab = open_chart(:lagoon)
  play_beats(tab, 64)
  tab.click("Mark bar 7, beat 1")
  tab.type("How often it swims", "1 lap in 2")
  tab.click("Add B")
  expect tab.is_disabled("Added")
  expect snaps_charted(tab) == ["Lap 3, bar 7, beat 1: B, surprise 345.8, a snap"]
  expect tab.name_of(css("#cell-152")) == "Lap 5, bar 7, beat 1: B, surprise 7.3"
  tab.type("How often it swims", "1 lap in 4")
  expect tab.is_enabled("Add B")
}

test "the same fish on the other laps can still be added" {
  var tune = Tune { beats: songs.bars(riff) }
  tune.plant(32, 7, 2)
  tab = open_tune(tune)
  tab.click("Mark bar 1, beat 1")
  tab.type("How often it swims", "1 lap in 2")
  expect tab.is_enabled("Add C′")
}

test "the keys still work once Add has disabled itself" {
  set_time_limit(120s)
  tab = open_with(riff)

  // This is for Chromium, since browsers have their own ways with a button that's disabled.
  expect not tab.overflows_horizontally(css("html"))
  tab.click("Mark bar 1, beat 1")
  tab.press_in("Add C′", "enter")
  tab.press("space")
  expect tab.is_visible("Pause")
  tab.press("ctrl+z")
  expect has_fish(tab, "Bar 1, beat 1: C")
}

test "the first trick in README.md goes as it's told there, whether it's played or stepped" {
  set_time_limit(120s)
  is_stepped = each(false, true)
  tab = open_tab("/")
  tab.click("Mark bar 7, beat 1")
  expect suggestion(tab) == ["It least expects B.", "Surprise 31.2, so it would snap."]
  tab.type("How often it swims", "1 lap in 4")
  expect tab.texts(css(".prospects .chosen")) == ["1 lap in 4: snaps on 3 of 3 visits"]
  tab.click("Add B")
  expect loop_code(tab) == "{lagoon_code}-24_6_4_0"

  for (beats, lap, surprise) in [(25, 1, "31.2"), (128, 5, "412.0")] {
    if is_stepped { step_beats(tab, beats) } else { play_beats(tab, beats) }
    expect caption(tab) == ["Shut tight", "Snapped at B: surprise {surprise}"]
    expect tab.texts(css(".lap")) == ["Lap {lap}"]
  }
}
