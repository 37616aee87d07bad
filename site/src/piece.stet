// A tune with the settings that it's meant to be played at. This is what's saved and shared.
import json { Json }
import ./clam { Threshold }
import ./tune { Tune }

pub const slowest_tempo = 80
pub const fastest_tempo = 280

// Beats a minute.
pub type Tempo = Int where slowest_tempo <= it <= fastest_tempo

pub data Piece { tune: Tune = Tune {}, tempo: Tempo = 200, threshold: Threshold = 16 }

pub Piece is Json

pub fn Piece.beat_length(self) -> Duration { 1m / @tempo }
