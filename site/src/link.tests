import ./songs { Song }
import ./tune { Time }

const ambush = "lydian-220-16-10531053206420641053105320645010-22_6_4_2"

expect encode(Song.ambush.piece()) == ambush

test "a piece reads back from its code" (
  scale: Scale,
  tempo: Tempo,
  threshold: Threshold,
  plantings: List<(Time, Degree, Period?)>,
) {
  var piece = Piece { tune: Tune { scale }, tempo, threshold }
  for (time, degree, period) in plantings { piece.tune.plant(time, degree, period) }
  expect decode(encode(piece)) == piece
}

test "a code with a bad part is refused" {
  (good, bad) = each(
    ("lydian", "polka"),
    ("220", "0"),
    ("-16-", "-65-"),
    ("5010", "501"),
    ("5010", "5019"),
    ("22_", "32_"),
    ("_6_", "_8_"),
    ("_4_2", "_4_4"),
    ("_4_2", "_5_2"),
    ("_4_2", "_4"),
  )
  expect decode(ambush.replace(good, bad)) is none
}

test "whatever a damaged code is read as has a code of its own" (cut: Step, text: Text) {
  piece = decode("{ambush.first_bytes(2 * cut)}{text}") else return
  expect decode(encode(piece)) == piece
}
