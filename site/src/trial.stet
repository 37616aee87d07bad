// What would come of adding a fish, worked out on copies of the tune and the clam's memory.
import ./chart { horizon }
import ./clam { Reaction, Threshold, reaction_to }
import ./notes { Degree, Note }
import ./performance { Performance, Suggestion, played_on }
import ./prediction { Surprise, predict }
import ./tune { Period, Time, Tune, step_at }

// How the clam would take a note.
pub data Trial { note: Note, surprise: Surprise, reaction: Reaction }

// Whether playing on until `time` would give just that.
spec fn comes_true(
  trial: Trial,
  start: Performance,
  tune: Tune,
  threshold: Threshold,
  time: Time,
) -> Bool {
  if played_on(start, tune, threshold, time - start.now) is some(then) {
    hearing = then.next(tune, threshold).0
    hearing.sound == trial.note
      and hearing.surprise() == trial.surprise
      and hearing.reaction == trial.reaction
  }
}

// Dozens of these are made on every beat, so it predicts only the one that's asked about.
fn trial_at(start: Performance, tune: Tune, threshold: Threshold, time: Time) -> Trial {
  require time >= start.now
  claim comes_true(result, start, tune, threshold, time)

  var memory = copy start.clam.memory
  for earlier in start.now..time { memory = memory.after(tune.sound_at(earlier)) }

  note = tune.sound_at(time) else panic("a trial is made of a fish, and this is a rest")
  surprise = predict(memory).surprise(note)
  Trial { note, surprise, reaction: reaction_to(surprise, threshold) }
}

// How the clam would take a lantern fish at `time`, once it's placed there.
pub fn lantern(
  start: Performance,
  tune: Tune,
  threshold: Threshold,
  time: Time,
  degree: Degree,
  period: Period,
) -> Trial {
  require time >= start.now
  claim result.note == tune.scale.notes()[degree]
  claim comes_true(result, start, tune.planted(time, degree, period), threshold, time)

  trial_at(start, tune.planted(time, degree, period), threshold, time)
}

// How a fish would do on its visits to come in the chart's laps.
pub data Prospect { snaps: Int = 0, visits: Int = 0 }

pub fn prospect(
  start: Performance,
  tune: Tune,
  threshold: Threshold,
  offer: Suggestion,
  period: Period?,
) -> Prospect {
  changed = tune.planted(offer.time, offer.degree, period)
  var found = Prospect {}
  for time in start.now..horizon(start.now) {
    if step_at(time) != step_at(offer.time) or changed.degree_at(time) != offer.degree { continue }
    found.visits += 1
    if trial_at(start, changed, threshold, time).reaction == :snap { found.snaps += 1 }
  }

  found
}
