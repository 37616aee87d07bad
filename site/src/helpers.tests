// What the page tests share. A helper that only one file needs stays in that file.
import json
import test_tabs { BrowserTab, css, open_blank_tab, role, wait }
import ./notes { Note }
import ./piece { Piece }
import ./songs { Song }
import ./sounds { Sound }
import ./speaker { Speaker }
import ./tune { Tune }

pub const silence = ".... .... .... .... .... .... .... ...."
pub const riff = "1353 1353 1353 1353 1353 1353 1353 1353"
pub const lagoon_code = "major-200-16-13565030135686501356503235321050"

// Opens the page with this tune saved, at a tempo of four beats a second.
pub fn open_tune(tune: Tune) -> BrowserTab {
  tab = open_blank_tab()
  tab.store(:local, "clam.piece", json.encode(Piece { tune, tempo: 240 }))
  tab.visit("/")
  tab
}

pub fn open_with(notation: Str) -> BrowserTab { open_tune(Tune { beats: songs.bars(notation) }) }

pub fn open_song(song: Song) -> BrowserTab { open_tune(song.piece().tune) }

pub fn open_chart(song: Song) -> BrowserTab {
  tab = open_song(song)
  tab.click("Laps ahead")
  tab
}

// Lets the loop's clock play this many beats, and pauses.
pub fn play_beats(tab: BrowserTab, beats: Int) {
  beat_length = 1m / (tab.value("Tempo").to_int() else panic("the tempo isn't a number"))
  tab.click("Play")
  wait(beat_length * beats - beat_length / 2)
  tab.click("Pause")
}

// Plays them one at a time, by the key, so that no time passes.
pub fn step_beats(tab: BrowserTab, beats: Int) {
  for _ in 0..beats { tab.press("n") }
}

pub fn choose_from_menu(tab: BrowserTab, menu: Str, item: Str) {
  tab.click(role(:button, menu))
  tab.click(role(:menuitem, item))
}

pub fn middle_of(tab: BrowserTab, target: Str) -> (F64, F64) {
  box = tab.bounding_box(target)
  (box.x + box.width / 2.0, box.y + box.height / 2.0)
}

pub fn saved_piece(tab: BrowserTab) -> Piece {
  json.decode<Piece>(tab.stored(:local, "clam.piece") else panic("nothing is saved"))
}

// The end of the loop's link in Share.
pub fn loop_code(tab: BrowserTab) -> Text {
  tab.click("Share")
  address = tab.value("Link")
  tab.click("Close")
  address.cut('=').1 else panic("the link has no code")
}

pub fn fish_count(tab: BrowserTab) -> Int { tab.count(css(".water .fish")) }

pub fn has_fish(tab: BrowserTab, spot: Str) -> Bool {
  tab.attribute(spot, "aria-pressed") == "true"
}

// The clam's mood, and what it made of the last beat.
pub fn caption(tab: BrowserTab) -> List<Text> { tab.texts(css(".mood > *")) }

pub fn earned_pearls(tab: BrowserTab) -> List<Text> { tab.texts(css(".earned b")) }

// The note that's suggested for the marked beat, and whether it would snap.
pub fn suggestion(tab: BrowserTab) -> List<Text> { tab.texts(css(".offer p > *")) }

// The lines of "Will the trick last?".
pub fn prospects(tab: BrowserTab) -> List<Text> { tab.texts(css(".prospects li")) }

// Which beat the counts are for.
pub fn subject(tab: BrowserTab) -> Text { tab.texts(css(".subject")).join("") }

pub fn count_rows(tab: BrowserTab) -> List<Text> {
  tab.texts(css(".counts tbody td")).chunks(6).list().map(cells => cells.join(" | "))
}

pub const picked_cell = css(`.cell[aria-pressed="true"]`)

// Each note that's offered for the picked cell, with its surprise and its reaction.
pub fn lantern_fish_offers(tab: BrowserTab) -> List<Text> {
  tab.texts(css(".lantern-fish-panel .note"))
}

// One column of the figures beside the chart, from its first lap to its last.
pub fn lap_figures(tab: BrowserTab, column: Str) -> Text { tab.texts(css(column)).join(" ") }

// The name of each cell that's drawn as a snap.
pub fn snaps_charted(tab: BrowserTab) -> List<Text> {
  var names = List<Text>()
  for lap in tab.texts(css(".lap-number")).filter_map(number => number.to_int()) {
    for time in (lap - 1) * 32..lap * 32 {
      if tab.count(css("#cell-{time} .is-snap")) > 0 {
        names.push(tab.name_of(css("#cell-{time}")))
      }
    }
  }

  names
}

pub data QuietSpeaker {}

pub QuietSpeaker is Speaker {
  fn play(self, _sounds: [Sound], _lateness: Duration) {}
}

// Every sound that the page has made so far.
pub fn played() -> List<Sound> { Speaker.play.calls.flat_map(call => call.args.sounds.list()) }

// The notes among those sounds.
pub fn plucked() -> List<Note> {
  played().filter_map(sound => if sound is :pluck(note) { some(note) } else { none })
}
