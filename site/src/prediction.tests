import ./memory { remembering }

test "a clam that has heard nothing gives all 13 notes the same chance" (note: Note) {
  prediction = predict(Memory())
  expect prediction.surprise(note).text() == "13.0"
  expect prediction.favorite() is none
}

test "a note scores most for having followed the same two notes" {
  // The strengths run from 124 up to 128.
  prediction = predict(remembering([Note.c, Note.e, Note.g, Note.c, Note.e]))
  expect prediction.points(:g) == 128 + 126 + 1260 + 12600
  expect prediction.points(:c) == 128 + 124 + 127
  expect prediction.points(:a) == 128
  expect prediction.total_points() == 16154
  expect prediction.favorite() == Note.g

  // These are 1.14… and 126.20…, rounded up.
  expect prediction.surprise(:g).text() == "1.2"
  expect prediction.surprise(:a).text() == "126.3"
}

expect [9, 160, 123456].map(tenths => Surprise { tenths }.text()) == ["0.9", "16.0", "12,345.6"]

test "a note that followed only the last note scores less" {
  prediction = predict(remembering([Note.c, Note.e, Note.g, Note.d, Note.e]))
  expect prediction.points(:g) == 128 + 126 + 1260
}

test "the least expected note stays in the scale, though others were never heard at all" {
  var sounds = Scale.major.notes().map(note => some(note))
  sounds.extend([Note.c, Note.d, Note.e, Note.g, Note.a, Note.b, Note.high_c])
  prediction = predict(remembering(sounds))
  expect Scale.major.note(prediction.least_expected(:major)) == :f
  expect prediction.points(:f) > prediction.points(:f_sharp)
}

test "a tie goes to the longest leap, and then to the highest note" {
  expect predict(remembering([Note.a])).least_expected(:major) == 0
  expect predict(remembering([Note.d])).least_expected(:major) == 7
  expect predict(remembering([Note.f_sharp])).least_expected(:lydian) == 7
  expect predict(Memory()).least_expected(:minor) == 7
}

// A second way to score a note, from the whole record of beats, which is never faded or trimmed.
pub fn plain_points(beats: [Note?], note: Note) -> Int {
  var heard = List<(Note, Int)>()
  for at, beat in beats {
    age = beats.size - 1 - at
    if beat is some(played) and age < 128 { heard.push((played, 128 - age)) }
  }

  notes = heard.map(entry => entry.0)
  var points = 128
  for at, (played, strength) in heard {
    if played != note { continue }
    points += strength
    if at >= 1 and notes.ends_with(notes[at - 1..at]) { points += 10 * strength }
    if at >= 2 and notes.ends_with(notes[at - 2..at]) { points += 100 * strength }
  }

  points
}

test "points match a plain model, even once notes are being forgotten" (
  phrase: List<Note?>,
  ending: List<Note?>,
) {
  beats = phrase.first_items(12).repeat(each(1, 3, 40)) + ending
  prediction = predict(remembering(beats))
  for note in Note.all { expect prediction.points(note) == plain_points(beats, note) }
}
