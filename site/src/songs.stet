// The loops that come with the page.
import ./notes { Degree }
import ./piece { Piece }
import ./tune { Beat, Beats, Tune }

pub const first_song = Piece { tune: Tune { beats: bars("1356 5.3. 1356 865. 1356 5.32 3532 1.5.") } }

// Reads a digit for each note of the scale, from 1 to 8, and a dot for each rest.
pub fn bars(notation: Str) -> Beats {
  notation.replace(" ", "").bytes.map(mark => Beat { fish: Degree.of(Int(mark) - Int('1')) })
}
