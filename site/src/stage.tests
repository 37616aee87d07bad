import test_tabs { BrowserTab, css, role, wait }
import ./helpers {
  QuietSpeaker, caption, open_tune, open_with, play_beats, plucked, riff, step_beats,
}
import ./notes { Note, Scale }
import ./songs
import ./speaker { Speaker }
import ./tune { Tune }

with test_tabs, Speaker = QuietSpeaker {}

test "the clam learns a riff, opens, and is bored to sleep" {
  tab = open_with(riff)
  expect caption(tab) == ["Wary", "It hasn't heard a thing yet."]
  expect tab.texts(css(".thought")) == ["?"]

  tab.click("Play one beat")
  expect caption(tab) == ["Wary", "Flinched at C: surprise 13.0"]
  expect tab.is_visible(role(:img, "The clam is 20% open"))

  play_beats(tab, 21)
  expect caption(tab)[0] == "Comfortable" and caption(tab)[1].starts_with("Expected E")
  expect tab.texts(css(".thought")) == ["G?"]

  play_beats(tab, 42)
  expect caption(tab)[0] == "Asleep" and tab.is_visible("Lap 2")
  expect tab.is_visible(role(:img, "The clam is 100% open"))
}

test "it snaps shut at a strange note, and not before" {
  tab = open_with("1353 1353 1353 1353 137. .... .... ....")
  play_beats(tab, 18)
  expect tab.count(css(".reaction-snap, .splash")) == 0
  tab.click("Play one beat")
  expect tab.count(css(".reaction-snap")) == 1 and tab.is_visible(role(:img, "The clam is 0% open"))
  expect caption(tab)[0] == "Shut tight" and tab.count(css(".clam.mood-shut")) == 1
  tab.click("Play one beat")
  expect caption(tab) == ["Wary", "A rest."] and tab.count(css(".splash")) == 1
}

// How far the top lip is drawn above the bottom one, in percent of the shell's width.
fn gape(tab: BrowserTab) -> Int {
  top = tab.bounding_box(css(".clam > .top > .rim"))
  bottom = tab.bounding_box(css(".clam > .rim"))
  (100.0 * (bottom.y - top.y) / bottom.width).round().to_int() else panic("the shell has no width")
}

// The shell is 392 wide, and its top rises by 132 × openness^0.55.
test "the shell is drawn as far open as its label says, and shut after a snap" {
  set_time_limit(120s)
  tab = open_with("1353 1353 1353 1353 137. .... .... ....")
  for (beats, openness, expected) in [(1, 20, 14), (17, 78, 29), (1, 0, 0), (1, 2, 4)] {
    play_beats(tab, beats)
    expect tab.is_visible(role(:img, "The clam is {openness}% open"))
    expect gape(tab) == expected
  }
}

test "the beat that's heard is lit, and the next fish's shadow is over the clam" {
  set_time_limit(120s)
  tab = open_with("1.5. .... .... .... .... .... .... ....")
  play_beats(tab, 2)
  expect tab.count(css(".spot.lit")) == 8 and tab.count(css("#spot-1-0.lit")) == 1
  expect tab.count(css(".shadow")) == 2
  expect tab.count(css(`.shadow[style*="translate: 0px -34px"]`)) == 1
}

test "a lantern fish casts a shadow only on its own laps" {
  set_time_limit(120s)
  var tune = Tune {}
  tune.plant(32 + 2, 6, 2)
  tab = open_tune(tune)
  expect tab.count(css(".shadow")) == 0 and tab.texts(css(".swimmer small")) == ["1/2"]
  play_beats(tab, 32)
  expect tab.count(css(".shadow")) == 1
}

// The notes of the fish on this beat that are drawn larger than the rest, as the one that sounds
// is.
fn swollen(tab: BrowserTab, step: Int) -> List<Note> {
  var notes = List<Note>()
  for degree, note in Scale.major.notes() {
    (spot, fish) = (css("#spot-{step}-{degree}"), css("#spot-{step}-{degree} .swimmer"))
    if tab.count(fish) > 0 and tab.bounding_box(fish).width > 1.4 * tab.bounding_box(spot).width {
      notes.push(note)
    }
  }

  notes
}

// A B takes the E's place on the first lap, and on every other one after it.
fn open_with_lantern_fish() -> BrowserTab {
  var tune = Tune { beats: songs.bars("135. .... .... .... .... .... .... ....") }
  tune.plant(1, 6, 2)
  open_tune(tune)
}

test "the lantern fish swells when it's stepped to, and not the fish that it stands in for" {
  set_time_limit(120s)
  tab = open_with_lantern_fish()
  step_beats(tab, 2)
  expect swollen(tab, 1) == [:b]
}

test "however a beat is played, the only fish that swells is the one that's heard" {
  set_time_limit(120s)
  tab = open_with_lantern_fish()
  laps_before = each(0, 1)
  if laps_before > 0 { play_beats(tab, 32 * laps_before) }

  // Each of these ends part of the way through the second beat.
  match each("playing", "paused", "lead-in", "suggestion") {
    "playing" => {
      tab.click("Play")
      wait(450ms)
    }
    "paused" => play_beats(tab, 2)
    "lead-in" => {
      play_beats(tab, 4)
      tab.click("Mark bar 2, beat 2")
      tab.click("Preview")
      wait(100ms)
    }
    else => {
      tab.click("Mark bar 1, beat 2")
      tab.click("Preview")
      wait(if laps_before == 0 { 350ms } else { 1100ms })
    }
  }

  expect tab.count(css("#spot-1-0.lit")) == 1
  expect swollen(tab, 1) == [plucked().last() else panic("nothing was played")]
}

test "nothing is heard while it's paused, and starting over brings a new clam" {
  tab = open_with(riff)
  play_beats(tab, 40)
  before = tab.screen()
  wait(10s)
  expect tab.screen() == before
  expect tab.count(css(".strip .last")) == 32

  tab.click("Play")
  tab.click("Start over with a new clam")
  wait(1s)
  expect caption(tab) == ["Wary", "It hasn't heard a thing yet."] and tab.is_visible("Lap 1")
  expect tab.count(css(".strip .last, .splash")) == 0
}
