// Lays out the counts behind a prediction, a row for each note.
import fields
import ./clam { Hearing }
import ./memory { Count, full_strength }
import ./notes { Note, Scale }

// Points are in 128ths, and the chance is a percentage.
pub data Tally {
  note: Note,
  after_two: Count,
  after_one: Count,
  anywhere: Count,
  points: Int,
  chance: F64,
}

pub Tally is fields.Fields

spec fn is_of_interest(note: Note, hearing: Hearing, scale: Scale) -> Bool {
  hearing.sound == note
    or scale.notes().has(note)
    or hearing.prediction.evidence_for(note).anywhere.times > 0
}

// The highest note comes first, as in the water. A note outside the scale is left out unless the
// clam remembers it or it's the one that was played, which can happen after a change of scale.
pub fn tallies(hearing: Hearing, scale: Scale) -> List<Tally> {
  // Each row has the very counts and points that the prediction was made from.
  claim every row in result {
    evidence = hearing.prediction.evidence_for(row.note)
    (row.after_two, row.after_one, row.anywhere)
        == (evidence.after_two, evidence.after_one, evidence.anywhere)
      and row.points == hearing.prediction.points(row.note)
  }

  // No note is listed twice, and none is hidden that was played, could be, or is remembered.
  claim every i in 1..result.size { Int(result[i - 1].note) > Int(result[i].note) }
  claim every note: Note {
    result.any(row => row.note == note) == is_of_interest(note, hearing, scale)
  }

  prediction = hearing.prediction
  var rows = List<Tally>()
  for at, note in reverse Note.all {
    invariant every other: Note {
      rows.any(row => row.note == other)
        == (Int(other) >= at and is_of_interest(other, hearing, scale))
    }

    evidence = prediction.evidence_for(note)
    if scale.notes().has(note) or evidence.anywhere.times > 0 or hearing.sound == note {
      rows.push(Tally {
        note,
        after_two: evidence.after_two,
        after_one: evidence.after_one,
        anywhere: evidence.anywhere,
        points: evidence.points(),
        chance: 100.0 * F64(evidence.points()) / F64(prediction.total_points()),
      })
    }
  }

  rows
}

// Turns a strength or a score from 128ths into whole hearings or points.
pub fn in_wholes(amount: Int, places: Int) -> Text {
  (F64(amount) / F64(full_strength)).to_fixed(places)
}
