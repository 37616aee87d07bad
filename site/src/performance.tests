import ./notes { Scale }
import ./tune { Beat, Period }

fn tune_of(phrase: [Degree?], scale: Scale) -> Tune {
  if phrase.is_empty() { return Tune { scale } }
  Tune {
    scale,
    beats: List.filled_by(step_count, step => Beat { fish: phrase[step % phrase.size] }),
  }
}

pub fn played_until(time: Time, tune: Tune, start: Performance = Performance {}) -> Performance {
  var performance = copy start
  while performance.now < time { performance = performance.next(tune, 16).1 }

  performance
}

test "the forecast for a step that has just gone by is for the next lap" {
  tune = tune_of([0, 2, 4, 2], :major)
  forecast = played_until(3, tune).forecast(tune, 16)
  expect forecast.at(3).prediction.evidence_for(:c).anywhere.times == 1
  expect forecast.at(2).prediction.evidence_for(:c).anywhere.times == 9
}

test "a suggestion that's taken does just what it promised" (
  phrase: List<Degree?>,
  scale: Scale,
  now: Step,
  mark: Step,
  period: Period?,
) {
  var tune = tune_of(phrase, scale)
  start = played_until(now + 16, tune)
  suggestion = start.forecast(tune, 16).suggest(mark)

  tune.plant(suggestion.time, suggestion.degree, period)
  (hearing, _) = played_until(suggestion.time, tune, start: start).next(tune, 16)
  expect hearing.sound == suggestion.note and hearing.surprise() == suggestion.surprise
  expect (hearing.reaction == :snap) == suggestion.would_snap
}

// The laps, out of the first nine, on which a B in a plain riff makes the clam snap.
fn laps_with_a_snap(period: Period?) -> List<Int> {
  var tune = tune_of([0, 2, 4, 2, 0, 2, 5, 2], :major)
  tune.plant(30, 6, period)
  laps = List.filled_by(9, lap => lap)
  laps.filter(lap => played_until(lap * 32 + 30, tune).next(tune, 16).0.reaction == :snap)
}

test "a regular fish soon stops startling the clam, but a lantern fish goes on working" {
  // On the second lap, B has been heard there once in 15 times, for a surprise of 16.8.
  expect laps_with_a_snap(none) == [0, 1]
  expect laps_with_a_snap(4) == [0, 4, 8]
}
