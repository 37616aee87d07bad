// What would come of adding a fish, worked out on copies of the tune and the clam's memory.
import ./chart { Chart, horizon }
import ./clam { Hearing, Reaction, Threshold, reaction_to }
import ./notes { Degree, Note }
import ./performance { Performance, Suggestion, played_on }
import ./prediction { Surprise, predict }
import ./tune { Period, Time, Tune, step_at }

// How the clam would take the note that sounds at `time`.
pub data Trial { time: Time, note: Note, surprise: Surprise, reaction: Reaction }

// Whether playing on would give just that. It says nothing if the count of beats overflows.
spec fn comes_true(trial: Trial, start: Performance, tune: Tune, threshold: Threshold) -> Bool {
  beats = trial.time - start.now
  if played_on(start, tune, threshold, beats + 1) is not none {
    played_on(start, tune, threshold, beats) is some(then)
      and agrees(then.next(tune, threshold).0, trial)
  }
}

spec fn agrees(hearing: Hearing, trial: Trial) -> Bool {
  hearing.sound == trial.note
    and hearing.surprise() == trial.surprise
    and hearing.reaction == trial.reaction
}

spec fn with_fish(tune: Tune, time: Time, degree: Degree, period: Period?) -> Tune {
  var changed = tune
  changed.plant(time, degree, period)
  changed
}

// Dozens of these are made on every beat, so it predicts only the one that's asked about.
fn trial_at(start: Performance, tune: Tune, threshold: Threshold, time: Time) -> Trial {
  require time >= start.now
  claim result.time == time and result.note == tune.sound_at(time)
  claim comes_true(result, start, tune, threshold)

  var memory = copy start.clam.memory
  for earlier in start.now..time {
    invariant if played_on(start, tune, threshold, earlier - start.now) is some(then) {
      then.now == earlier and identical(then.clam.memory, memory)
    }

    memory = memory.after(tune.sound_at(earlier))
  }

  note = tune.sound_at(time) else panic("a trial is made of a fish, and this is a rest")
  surprise = predict(memory).surprise(note)
  Trial { time, note, surprise, reaction: reaction_to(surprise, threshold) }
}

// How the clam would take a lantern fish at `time`, once it's placed there.
pub fn lantern_fish(
  start: Performance,
  tune: Tune,
  threshold: Threshold,
  time: Time,
  degree: Degree,
  period: Period,
) -> Trial {
  require time >= start.now
  claim result.time == time and result.note == tune.scale.notes()[degree]
  claim comes_true(result, start, with_fish(tune, time, degree, period), threshold)

  trial_at(start, tune.planted(time, degree, period), threshold, time)
}

// The player is never offered one figure and then shown another.
pub proof fn a_placed_fish_is_charted_as_it_was_offered(
  start: Performance,
  tune: Tune,
  threshold: Threshold,
  time: Time,
  degree: Degree,
  period: Period,
) {
  require start.now <= time < horizon(start.now)

  spec placed = with_fish(tune, time, degree, period)
  claim if lantern_fish(start, tune, threshold, time, degree, period) returns offer {
    if Chart(start, placed, threshold) returns shown {
      shown.at(time) is some(cell) and cell.is_visit and agrees(cell.hearing, offer)
    }
  }
}

// How a fish would do on each of its visits to come in the chart's laps.
pub data Prospect { visits: List<Trial> }

pub fn Prospect.snaps(self) -> Int { @visits.count(visit => visit.reaction == :snap) }

// The times from `now` until `end` that are a whole number of periods from `first`.
spec fn visit_times(first: Time, period: Period?, now: Int, end: Int) -> [Int] {
  range_list(now, end).filter(
    time => time % 32 == first % 32
      and if period is some(laps) { (time / 32 - first / 32) % laps == 0 }
  )
}

pub fn prospect(
  start: Performance,
  tune: Tune,
  threshold: Threshold,
  offer: Suggestion,
  period: Period?,
) -> Prospect {
  claim result.visits.map(visit => Int(visit.time))
    == visit_times(offer.time, period, start.now, (start.now / 32 + 12) * 32)
  claim every visit in result.visits {
    visit.note == tune.scale.notes()[offer.degree]
      and comes_true(visit, start, with_fish(tune, offer.time, offer.degree, period), threshold)
  }

  changed = tune.planted(offer.time, offer.degree, period)
  var visits = List<Trial>()
  for time in start.now..horizon(start.now) {
    if step_at(time) == step_at(offer.time) and changed.degree_at(time) == offer.degree {
      visits.push(trial_at(start, changed, threshold, time))
    }
  }

  Prospect { visits }
}
