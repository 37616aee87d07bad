// The loops that come with the page.
import ./notes { Degree }
import ./piece { Piece }
import ./tune { Beat, Beats, Tune, step_count }

// A "visitor" in these blurbs is a lantern fish.
pub table Song | title: Str   | blurb: Str {
  lagoon       | "Lagoon"     | "Easy to learn, and soon dull"
  ambush       | "Ambush"     | "A lullaby with a rare visitor"
  night_dive   | "Night dive" | "Four visitors take turns"
  hiccup       | "Hiccup"     | "One note that it never gets used to"
  empty        | "Open water" | "Start from nothing"
}

pub fn Song.piece(self) -> Piece {
  match self {
    :lagoon => Piece { tune: Tune { beats: bars("1356 5.3. 1356 865. 1356 5.32 3532 1.5.") } }
    :ambush => ambush()
    :night_dive => night_dive()
    :hiccup => hiccup()
    :empty => Piece {}
  }
}

fn ambush() -> Piece {
  var tune = Tune { scale: :lydian, beats: bars("1.53 1.53 2.64 2.64 1.53 1.53 2.64 5.1.") }
  tune.plant(2 * step_count + 22, 6, 4)
  Piece { tune, tempo: 220 }
}

fn night_dive() -> Piece {
  var tune = Tune { scale: :hijaz, beats: bars("1.12 3.21 1.12 3454 3.34 5.43 2.32 1.1.") }
  tune.plant(step_count + 8, 7, 4)
  tune.plant(2 * step_count + 20, 6, 4)
  tune.plant(3 * step_count + 14, 5, 4)
  tune.plant(4 * step_count + 28, 7, 4)
  Piece { tune, tempo: 240 }
}

// The phrase is so much commoner than its one exception that learning doesn't help the clam.
fn hiccup() -> Piece {
  tune = Tune { scale: :dorian, beats: bars("1351 3513 5135 1351 3513 5135 1371 35..") }
  Piece { tune, tempo: 260, threshold: 8 }
}

// Reads a digit for each note of the scale, from 1 to 8, and a dot for each rest.
pub fn bars(notation: Str) -> Beats {
  notation.replace(" ", "").bytes.map(mark => Beat { fish: Degree.of(Int(mark) - Int('1')) })
}
