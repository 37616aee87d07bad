import ./performance { played_until }
import ./songs { Song }
import ./tune { Step, lap_at }

test "a suggestion's snaps and visits are what playing on gives, once it's added" (
  song: Song,
  age: u8,
  mark: Step,
  period: Period?,
) {
  var tune = song.piece().tune
  var performance = played_until(age, tune)
  offer = performance.forecast(tune, 16).suggest(mark)
  promised = prospect(performance, tune, 16, offer, period)

  tune.plant(offer.time, offer.degree, period)
  var snaps = 0, visits = 0, next_visit = offer.time
  while lap_at(performance.now) < lap_at(age) + 12 {
    (hearing, later) = performance.next(tune, 16)
    if performance.now == next_visit {
      visits += 1
      snaps += Int(hearing.reaction == :snap)
      next_visit += 32 * (period else 1)
    }

    performance = later
  }

  expect (promised.snaps(), promised.visits.size) == (snaps, visits)
}
