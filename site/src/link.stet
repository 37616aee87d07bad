// A piece written as a short code for a link, such as "major-200-16-13565030…-22_6_4_2". The parts
// are its scale, tempo, threshold and fish, and then any lantern fish.
import ./clam { Threshold }
import ./notes { Degree, Scale }
import ./piece { Piece, Tempo }
import ./tune { Beat, Beats, LanternFish, Period, Step, Tune }

pub fn encode(piece: Piece) -> Text {
  var code = "{piece.tune.scale.name}-{piece.tempo}-{piece.threshold}-"
  for beat in piece.tune.beats { code.add("{beat.fish.map(degree => degree + 1) else 0}") }
  for step, beat in piece.tune.beats {
    lantern_fish = beat.lantern_fish else continue
    code.add("-{step}_{lantern_fish.degree}_{lantern_fish.period}_{lantern_fish.turn}")
  }

  code
}

// Returns none if any part of the code is missing or out of range.
pub fn decode(code: Str) -> Piece? {
  parts = code.split('-').list()
  [scale, tempo, threshold, fish, ..] = parts else return none
  var beats = try decode_fish(fish)
  for part in parts[4..] {
    (step, lantern_fish) = try decode_lantern_fish(part)
    beats[step].lantern_fish = lantern_fish
  }

  Piece {
    tune: Tune { scale: try Scale.from_name(scale), beats },
    tempo: try Tempo.of(try tempo.to_int()),
    threshold: try Threshold.of(try threshold.to_int()),
  }
}

fn decode_fish(digits: Str) -> Beats? {
  if not digits.bytes.all(digit => digit is '0'..='8') { return none }
  Beats.of(digits.bytes.map(digit => Beat { fish: Degree.of(Int(digit) - Int('1')) }))
}

fn decode_lantern_fish(part: Str) -> (Step, LanternFish)? {
  numbers = part.split('_').list().map(number => number.to_int())
  [some(step), some(degree), some(period), some(turn)] = numbers else return none
  if not (0 <= turn < period) { return none }
  (
    try Step.of(step),
    LanternFish { degree: try Degree.of(degree), period: try Period.of(period), turn },
  )
}
