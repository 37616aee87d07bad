import random
import test_tabs { BrowserTab, css, role, wait }
import ./clam { Threshold }
import ./helpers { QuietSpeaker, caption, open_with, played, plucked, suggestion }
import ./notes { Degree, Note, Scale }
import ./prediction { plain_points }
import ./speaker { Speaker }
import ./tune { place_name }

with test_tabs, Speaker = QuietSpeaker {}

// Each of these acts on the coming beat, which is then played.
type Move =
  | leave_it
  | preview(is_cut_short: Bool)
  | add_suggestion(is_lantern_fish: Bool)
  | click_water(Degree)
  | set_scale(Scale)
  | set_threshold(Threshold)
  | start_over
  | go_back

// The odds against a note, in tenths and rounded up, for a clam that has heard just these beats.
fn plain_surprise(heard: [Note?], note: Note) -> Int {
  (10 * Note.all.sum(any_note => plain_points(heard, any_note))).ceil_div(plain_points(heard, note))
}

fn shown(tenths: Int) -> Text { "{tenths / 10}.{tenths % 10}" }

fn check_offer(tab: BrowserTab, heard: [Note?], scale: Scale, threshold: Int) {
  offer = suggestion(tab)
  note = scale.notes().first_where(note => offer[0] == "It least expects {note.label}.")
    else panic("the suggestion is out of the scale: {offer[0]}")
  expect scale.notes().all(other => plain_points(heard, note) <= plain_points(heard, other))

  surprise = plain_surprise(heard, note)
  outcome = if surprise > 10 * threshold { "so it would snap" } else { "too little for a snap" }
  expect offer[1] == "Surprise {shown(surprise)}, {outcome}."
}

// Plays a beat, checks the clam's answer to whatever the player heard, and returns that.
fn check_beat(tab: BrowserTab, heard: [Note?], threshold: Int) -> Note? {
  outlook = tab.attribute(css("#moment-{heard.size}"), "data-tip")
  (sounds_before, notes_before) = (played().size, plucked().size)
  tab.click("Play one beat")
  thumps = played()[sounds_before..].count(sound => sound is :thump(_))
  is_shut = tab.is_visible(role(:img, "The clam is 0% open"))

  note = plucked().get(notes_before) else {
    expect caption(tab)[1] == "A rest." and outlook == "On lap 1: a rest"
    expect thumps == 0 and not is_shut
    return none
  }

  surprise = plain_surprise(heard, note)
  snaps = surprise > 10 * threshold
  (verb, ending) = if snaps {
    ("Snapped at", ", a snap")
  } else if surprise > 5 * threshold {
    ("Flinched at", ", a flinch")
  } else {
    (if surprise > 20 { "Didn't mind" } else { "Expected" }, "")
  }

  expect caption(tab)[1] == "{verb} {note.label}: surprise {shown(surprise)}"
  expect outlook == "On lap 1: {note.label}, surprise {shown(surprise)}{ending}"
  expect is_shut == snaps and thumps == Int(snaps)
  note
}

fn play_out(moves: [Move]) {
  tab = open_with("1351 3.35 1351 .531 1351 3.35 .... ....")
  var heard = List<Note?>(), scale = Scale.major, threshold = 16
  for move in moves {
    if move == :start_over and not heard.is_empty() {
      tab.click("Start over with a new clam")
      heard.clear()
    }

    if move == :go_back {
      tab.press("b")
      heard.truncate(max(heard.size - 4, 0))
    }

    place = place_name(heard.size)
    tab.click("Mark {place.lower_ascii()}")
    match move {
      :leave_it | :start_over | :go_back => {}
      :preview(is_cut_short) => {
        tab.click("Preview")
        wait(if is_cut_short { 300ms } else { 2s })
      }
      :add_suggestion(is_lantern_fish) => {
        tab.type("How often it swims", if is_lantern_fish { "1 lap in 3" } else { "Every lap" })
        tab.click(css(".accept"))
      }
      :click_water(degree) => tab.click(css("#spot-{heard.size}-{degree}"))
      :set_scale(chosen) => {
        tab.type("Scale", chosen.label)
        scale = chosen
      }
      :set_threshold(chosen) => {
        tab.type("Threshold", "{chosen}")
        threshold = chosen
      }
    }

    check_offer(tab, heard, scale, threshold)
    heard.push(check_beat(tab, heard, threshold))
    tab.click("Remove the mark")
  }
}

// Generated parameters would open the page 200 times, so this plays a few long sessions instead.
test "whatever the player does, the clam answers from the beats that were played and nothing else" {
  set_time_limit(120s)
  var dice = random.new(each(0..4))
  play_out(List.filled_by(24, _ => match dice.below(18) {
    0..=2 => Move.leave_it
    3..=6 => :preview(dice.below(2) == 0)
    7..=8 => :add_suggestion(dice.below(2) == 0)
    9..=10 => :click_water(dice.below(8))
    11..=12 => :set_scale(Scale.all[dice.below(5)])
    13..=14 => :set_threshold(4 + dice.below(61))
    15..=16 => :go_back
    else => :start_over
  }))
}

test "the clam keeps to the plain model through every kind of move" {
  set_time_limit(120s)
  play_out([
    :preview(false),
    :set_scale(:hijaz),
    :add_suggestion(true),
    :set_threshold(64),
    :preview(true),
    :leave_it,
    :click_water(7),
    :set_threshold(5),
    :preview(false),
    :set_scale(:minor),
    :go_back,
    :start_over,
    :add_suggestion(false),
    :click_water(4),
  ])
}
