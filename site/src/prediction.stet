// How the clam guesses the next note. Each note scores points for the times that it's remembered,
// and a note's chance is its share of all the points. It's all in whole numbers, so nothing hangs
// on a rounding error.
import ./memory { Count, Memory, full_strength }
import ./notes { Note, Scale }

// What a fresh hearing is worth, by how much of the lead-in it shares with the present moment.
pub const points_anywhere = 1
pub const points_after_one = 10
pub const points_after_two = 100

// The counts behind the clam's opinion of one note.
pub data Evidence { anywhere: Count, after_one: Count, after_two: Count }

// Points are kept in 128ths, as strengths are. Every note starts with one whole point, so nothing
// is ever thought impossible.
pub fn Evidence.points(self) -> Int {
  claim result >= 128
  claim result == 128 + @anywhere.strength + 10 * @after_one.strength + 100 * @after_two.strength

  full_strength
    + points_anywhere * @anywhere.strength
    + points_after_one * @after_one.strength
    + points_after_two * @after_two.strength
}

// Only `predict` makes one of these, and all that it's given is a memory.
pub type Prediction {
  pub readonly second_last: Note?,
  pub readonly last: Note?,
  pub readonly evidence: List<Evidence>,
}
  claim @evidence.size == Note.all.size

pub fn predict(memory: Memory) -> Prediction {
  claim result.last == memory.recent(1) and result.second_last == memory.recent(2)
  claim every note: Note {
    result.evidence_for(note) == Evidence {
      anywhere: memory.count(0, note),
      after_one: memory.count(1, note),
      after_two: memory.count(2, note),
    }
  }

  claim every note: Note {
    result.points(note)
      == 128
        + memory.count(0, note).strength
        + 10 * memory.count(1, note).strength
        + 100 * memory.count(2, note).strength
  }

  evidence = Note.all.map(note => Evidence {
    anywhere: memory.count(0, note),
    after_one: memory.count(1, note),
    after_two: memory.count(2, note),
  })

  Prediction { second_last: memory.recent(2), last: memory.recent(1), evidence }
}

pub fn Prediction.evidence_for(self, note: Note) -> Evidence { @evidence[Int(note)] }

pub fn Prediction.points(self, note: Note) -> Int { @evidence_for(note).points() }

pub fn Prediction.total_points(self) -> Int {
  claim result == @evidence.sum(evidence => evidence.points())

  // No note is ever thought certain.
  claim every note: Note { @points(note) < result }

  Note.all.sum(note => @points(note))
}

// A surprise of 20 means that the clam gave the note one chance in 20.
pub data Surprise { tenths: Int }

// It's rounded up, so that what's shown is over a threshold exactly when the true odds are.
pub fn Prediction.surprise(self, note: Note) -> Surprise {
  claim (result.tenths - 1) * @points(note) < 10 * @total_points() <= result.tenths * @points(note)

  Surprise { tenths: (10 * @total_points()).ceil_div(@points(note)) }
}

pub fn Surprise.passes(self, limit: Int) -> Bool { @tenths > 10 * limit }

pub fn Surprise.text(self) -> Text { "{(@tenths / 10).with_commas()}.{@tenths % 10}" }

// The note of the scale that would surprise the clam most. Of those that tie, it's the one that's
// the longest leap from the last note, and then the highest.
pub fn Prediction.least_expected(self, scale: Scale) -> notes.Degree {
  claim every degree in 0..notes.degree_count {
    @points(scale.note(result)) <= @points(scale.note(degree))
  }

  spec from = Int(@last else Note.c)
  spec leap = (Int(scale.note(result)) - from).abs()
  claim every degree in 0..notes.degree_count {
    rival_leap = (Int(scale.note(degree)) - from).abs()
    if @points(scale.note(degree)) == @points(scale.note(result)) {
      rival_leap < leap or (rival_leap == leap and degree <= result)
    }
  }

  var best: notes.Degree = 0
  for degree in 1..notes.degree_count {
    (note, rival) = (scale.note(degree), scale.note(best))
    is_rarer = @points(note) < @points(rival)
    wins_tie = @points(note) == @points(rival) and @leap_to(note) >= @leap_to(rival)
    if is_rarer or wins_tie { best = degree }
  }

  best
}

fn Prediction.leap_to(self, note: Note) -> Int { note.semitones_from(@last else Note.c) }

// The note that the clam would bet on, unless none is ahead of all the others.
pub fn Prediction.favorite(self) -> Note? {
  claim every note: Note {
    (result == some(note))
      == (every other: Note { other == note or @points(other) < @points(note) })
  }

  Note.all.first_where(
    note => Note.all.all(other => other == note or @points(other) < @points(note))
  )
}
