import json
import test_tabs { BrowserTab, css, open_blank_tab, role, wait }
import ./notes { Note }
import ./piece { Piece }
import ./songs { Song }
import ./sounds { Sound }
import ./speaker { Speaker }
import ./tune { Tune }

// Opens the page with these bars saved, at a tempo of four beats a second.
pub fn open_with(notation: Str) -> BrowserTab { open_tune(Tune { beats: songs.bars(notation) }) }

pub fn open_tune(tune: Tune) -> BrowserTab {
  tab = open_blank_tab()
  tab.store(:local, "clam.piece", json.encode(Piece { tune, tempo: 240 }))
  tab.visit("/")
  tab
}

pub fn open_chart(song: Song) -> BrowserTab {
  tab = open_tune(song.piece().tune)
  tab.click("Laps ahead")
  tab
}

// One column of the figures beside the chart, from its first lap to its last.
pub fn lap_figures(tab: BrowserTab, column: Str) -> Text { tab.texts(css(column)).join(" ") }

// The name of each cell that's drawn as a snap.
pub fn snaps_charted(tab: BrowserTab) -> List<Text> {
  var names = List<Text>()
  for lap in tab.texts(css(".lap-number")).filter_map(number => number.to_int()) {
    for time in (lap - 1) * 32..lap * 32 {
      if tab.count(css("#cell-{time} .is-snap")) > 0 {
        names.push(tab.name_of(css("#cell-{time}")))
      }
    }
  }

  names
}

pub fn saved_piece(tab: BrowserTab) -> Piece {
  json.decode<Piece>(tab.stored(:local, "clam.piece") else panic("nothing is saved"))
}

// The end of the loop's link in Share.
pub fn loop_code(tab: BrowserTab) -> Text {
  tab.click("Share")
  address = tab.value("Link")
  tab.click("Close")
  address.cut('=').1 else panic("the link has no code")
}

pub const lagoon_code = "major-200-16-13565030135686501356503235321050"

pub fn pick(tab: BrowserTab, menu: Str, item: Str) {
  tab.click(role(:button, menu))
  tab.click(role(:menuitem, item))
}

pub const silence = ".... .... .... .... .... .... .... ...."

pub fn fish_count(tab: BrowserTab) -> Int { tab.count(css(".water .fish")) }

pub fn has_fish(tab: BrowserTab, spot: Str) -> Bool {
  tab.attribute(spot, "aria-pressed") == "true"
}

pub const riff = "1353 1353 1353 1353 1353 1353 1353 1353"

// Plays this many beats at `open_with`'s tempo, and pauses.
pub fn play_beats(tab: BrowserTab, beats: Int) {
  tab.click("Play")
  wait(250ms * beats - 125ms)
  tab.click("Pause")
}

// The clam's mood, and what it made of the last beat.
pub fn caption(tab: BrowserTab) -> List<Text> { tab.texts(css(".mood > *")) }

pub fn count_rows(tab: BrowserTab) -> List<Text> {
  tab.texts(css(".counts tbody td")).chunks(6).list().map(cells => cells.join(" | "))
}

// Which beat the counts are for.
pub fn subject(tab: BrowserTab) -> Text { tab.texts(css(".subject")).join("") }

pub data QuietSpeaker {}

pub QuietSpeaker is Speaker {
  fn play(self, _sounds: [Sound], _lateness: Duration) {}
}

// Every sound that the page has made so far.
pub fn played() -> List<Sound> { Speaker.play.calls.flat_map(call => call.args.sounds.list()) }

// The notes among those sounds.
pub fn plucked() -> List<Note> {
  played().filter_map(sound => if sound is :pluck(note) { some(note) } else { none })
}
