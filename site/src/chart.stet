// What every beat of the next twelve laps will bring, if nothing is changed.
import ./clam { Hearing, Threshold }
import ./performance { Performance, played_on, predictions_ignore_what_is_to_come, sound_alike }
import ./tune { Time, Tune, lap_at, step_count }

// Lantern fish come on one lap in 2, 3 or 4, so every piece repeats within this many.
pub const laps_shown = 12

// The first beat that's too far off for the chart, whose laps begin with the one that `now` is in.
pub fn horizon(now: Time) -> Time {
  claim result == (now / 32 + 12) * 32

  (lap_at(now) + laps_shown) * step_count
}

pub data Cell { hearing: Hearing, is_visit: Bool }

pub fn Cell.leaves_it_asleep(self) -> Bool { @hearing.mood_after() == :asleep }

// It has a cell for each beat from `start` to the horizon.
pub type Chart { pub readonly start: Time, cells: List<Cell> }

pub fn Chart.new(performance: Performance, tune: Tune, threshold: Threshold) -> Chart {
  spec now = performance.now
  claim result.start == now

  // It has just the beats to come in its twelve laps.
  claim every time: Time {
    (result.at(time) is not none) == (now <= time and time / 32 < now / 32 + 12)
  }

  // Each goes as it would if the loop played on.
  claim every time: Time {
    if result.at(time) is some(cell) {
      played_on(performance, tune, threshold, time - now) is some(then)
        and cell.hearing == then.next(tune, threshold).0
        and played_on(performance, tune, threshold, time - now + 1) is some(later)
        and cell.leaves_it_asleep() == (later.clam.mood() == :asleep)
    }
  }

  claim every time: Time {
    if result.at(time) is some(cell) {
      cell.is_visit
        == (tune.beats[time % 32].lantern_fish is some(lantern_fish)
          and time / 32 % lantern_fish.period == lantern_fish.turn)
    }
  }

  start = performance.now
  hearings = performance.rehearse(tune, threshold, horizon(start) - start)
  cells = List.filled_by(hearings.size, ahead => Cell {
    hearing: hearings[ahead],
    is_visit: tune.is_visited_at(start + ahead),
  })

  Chart { start, cells }
}

// This is none for a beat that has been played, or is past the horizon.
pub fn Chart.at(self, time: Int) -> Cell? { @cells.get(time - @start) }

// A cell's prediction owes nothing to its own note, or to any later one.
pub proof fn cells_use_only_the_notes_before_them(
  start: Performance,
  tune: Tune,
  other: Tune,
  threshold: Threshold,
  time: Time,
) {
  require sound_alike(tune, other, start.now, time)
  claim if (Chart(start, tune, threshold), Chart(start, other, threshold)) returns (one, another) {
    one.at(time)?.hearing.prediction == another.at(time)?.hearing.prediction
  }

  if start.now <= time < horizon(start.now) {
    predictions_ignore_what_is_to_come(start, tune, other, threshold, time - start.now)
  }
}

// What's still to come in one lap.
pub data Totals { snaps: Int = 0, asleep: Int = 0 }

pub fn Chart.totals(self, lap: Int) -> Totals {
  spec steps = range_list(0, 32)
  claim result.snaps
    == steps.count(step => @at(lap * 32 + step) is some(cell) and cell.hearing.reaction == :snap)
  claim result.asleep
    == steps.count(step => @at(lap * 32 + step) is some(cell) and cell.leaves_it_asleep())

  var totals = Totals {}
  for step in 0..step_count {
    cell = @at(lap * step_count + step) else continue
    if cell.hearing.reaction == :snap { totals.snaps += 1 }
    if cell.leaves_it_asleep() { totals.asleep += 1 }
  }

  totals
}
