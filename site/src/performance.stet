// A tune being played to a clam, and what would happen if it went on.
import ./clam { Clam, Hearing, Threshold }
import ./notes { Degree, Note }
import ./prediction { Surprise }
import ./tune { Period, Step, Time, Tune, next_arrival, step_count }

// `now` is the beat that will be played next.
pub data Performance { clam: Clam = Clam(), now: Time = 0 }

// Returns how the clam takes the next beat, and the performance as it is afterward.
pub fn Performance.next(self, tune: Tune, threshold: Threshold) -> (Hearing, Performance) {
  claim (result.0, result.1.clam) == @clam.hear(tune.sound_at(@now), threshold)
  claim result.1.now == @now + 1

  (hearing, clam) = @clam.hear(tune.sound_at(@now), threshold)
  (hearing, Performance { clam, now: @now + 1 })
}

// The prover can't rule out that the clock overflows, and reads such a call as none here.
fn one_beat_on(start: Performance, tune: Tune, threshold: Threshold) -> Performance? {
  start.next(tune, threshold).1
}

pub spec fn played_on(
  start: Performance,
  tune: Tune,
  threshold: Threshold,
  beats: Int,
) -> Performance? {
  if beats <= 0 { return start }
  one_beat_on(try played_on(start, tune, threshold, beats - 1), tune, threshold)
}

// How the clam would take each of the coming beats, soonest first. It's a copy that hears them.
pub fn Performance.rehearse(self, tune: Tune, threshold: Threshold, beats: Size) -> List<Hearing> {
  claim result.size == beats
  claim every ahead in 0..beats {
    played_on(self, tune, threshold, ahead) is some(then)
      and result[ahead] == then.next(tune, threshold).0
      and played_on(self, tune, threshold, ahead + 1) is not none
  }

  var hearings = List<Hearing>(), rehearsal = copy self
  for done in 0..beats {
    invariant hearings.size == done
      and identical(some(rehearsal), played_on(self, tune, threshold, done))
    invariant every ahead in 0..done {
      played_on(self, tune, threshold, ahead) is some(then)
        and hearings[ahead] == then.next(tune, threshold).0
        and played_on(self, tune, threshold, ahead + 1) is not none
    }

    (hearing, later) = rehearsal.next(tune, threshold)
    hearings.push(hearing)
    rehearsal = later
  }

  hearings
}

// How the clam will take each beat of the coming lap, soonest first, if nothing is changed. It
// keeps the tune and the threshold that it was made for, so a suggestion can't be given others.
pub type Forecast {
  pub readonly tune: Tune,
  pub readonly threshold: Threshold,
  pub readonly start: Time,
  pub readonly hearings: List<Hearing>,
}
  claim @hearings.size == step_count

pub fn Performance.forecast(self, tune: Tune, threshold: Threshold) -> Forecast {
  claim result.start == @now and result.tune == tune and result.threshold == threshold
  claim every ahead in 0..step_count {
    played_on(self, tune, threshold, ahead) is some(then)
      and result.hearings[ahead] == then.next(tune, threshold).0
  }

  Forecast { tune, threshold, start: @now, hearings: @rehearse(tune, threshold, step_count) }
}

// What will happen the next time that the loop reaches a step.
pub fn Forecast.at(self, step: Step) -> Hearing {
  claim every ahead, hearing in @hearings {
    if (@start + ahead) % step_count == step { result == hearing }
  }

  @hearings[next_arrival(step, @start) - @start]
}

// The note to play at `time` for the biggest surprise, and what the clam would make of it.
pub data Suggestion { time: Time, degree: Degree, note: Note, surprise: Surprise, would_snap: Bool }

pub fn Forecast.suggest(self, step: Step) -> Suggestion {
  spec expected = @at(step).prediction
  spec in_scale = @tune.scale.notes()
  claim result.time == next_arrival(step, @start)
  claim result.note == in_scale[result.degree] and in_scale.has(result.note)
  claim every note in in_scale { expected.points(result.note) <= expected.points(note) }
  claim result.degree == expected.least_expected(@tune.scale)
  claim result.surprise == expected.surprise(result.note)
  claim result.would_snap == (expected.points(result.note) * @threshold < expected.total_points())

  prediction = @at(step).prediction
  degree = prediction.least_expected(@tune.scale)
  note = @tune.scale.note(degree)
  surprise = prediction.surprise(note)
  Suggestion {
    time: next_arrival(step, @start),
    degree,
    note,
    surprise,
    would_snap: surprise.passes(@threshold),
  }
}

pub spec fn sound_alike(tune: Tune, other: Tune, from: Int, until: Int) -> Bool {
  every time: Time {
    if from <= time < until { tune.sound_at(time) == other.sound_at(time) }
  }
}

proof fn same_notes_leave_the_same_clam(
  start: Performance,
  tune: Tune,
  other: Tune,
  threshold: Threshold,
  beats: Int,
) {
  require beats >= 0
  require sound_alike(tune, other, start.now, start.now + beats)
  claim identical(
    played_on(start, tune, threshold, beats),
    played_on(start, other, threshold, beats),
  )
  claim if played_on(start, tune, threshold, beats) is some(then) { then.now == start.now + beats }

  if beats > 0 {
    same_notes_leave_the_same_clam(start, tune, other, threshold, beats - 1)
  }
}

// The clam can't peek. If two tunes are the same up to a beat, then so is its prediction for that
// beat, whatever either has there or later.
pub proof fn predictions_ignore_what_is_to_come(
  start: Performance,
  tune: Tune,
  other: Tune,
  threshold: Threshold,
  beats: Size,
) {
  require sound_alike(tune, other, start.now, start.now + beats)
  claim if played_on(start, tune, threshold, beats) is some(then) {
    played_on(start, other, threshold, beats) is some(otherwise)
      and then.next(tune, threshold).0.prediction == otherwise.next(other, threshold).0.prediction
  }

  same_notes_leave_the_same_clam(start, tune, other, threshold, beats)
}

spec fn planted(tune: Tune, suggestion: Suggestion, period: Period?) -> Tune {
  var changed = tune
  changed.plant(suggestion.time, suggestion.degree, period)
  changed
}

// A suggestion that's added, as a regular fish or a lantern fish, does just what was said of it.
pub proof fn suggestions_keep_their_promise(
  start: Performance,
  tune: Tune,
  threshold: Threshold,
  step: Step,
  period: Period?,
) {
  spec offer = start.forecast(tune, threshold).suggest(step)
  spec changed = planted(tune, offer, period)
  spec beats = offer.time - start.now
  claim played_on(start, tune, threshold, beats) is some(then)
    and then.next(tune, threshold).0 == start.forecast(tune, threshold).at(step)
    and played_on(start, changed, threshold, beats) is some(otherwise)
    and keeps_promise(otherwise.next(changed, threshold).0, offer)

  same_notes_leave_the_same_clam(start, tune, changed, threshold, beats)
}

spec fn keeps_promise(hearing: Hearing, offer: Suggestion) -> Bool {
  hearing.sound == offer.note
    and hearing.surprise() == offer.surprise
    and (hearing.reaction == :snap) == offer.would_snap
}
