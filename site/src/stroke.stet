// The fish that a stroke of the mouse leaves as it goes from one spot in the water to another.
import ./notes { Degree }
import ./tune { Step, Tune }

pub data Spot { step: Step, degree: Degree }

// The row that's nearest the straight line between two spots, at a beat that's between them.
fn nearest_row(from: Spot, to: Spot, step: Step) -> Degree {
  require min(from.step, to.step) < step < max(from.step, to.step)

  // Any other row is further from the line, or else is as near and lower.
  claim every row: Degree {
    (own, other) = (off_line(from, to, step, result), off_line(from, to, step, row))
    own < other or (own == other and row <= result)
  }

  // A stroke never strays above or below both of its ends.
  claim min(from.degree, to.degree) <= result <= max(from.degree, to.degree)

  (behind, ahead) = ((step - from.step).abs(), (to.step - step).abs())
  width = behind + ahead
  (from.degree * ahead + to.degree * behind + width / 2) / width
}

// How far a row is from the line at a beat, times the line's width in beats.
spec fn off_line(from: Spot, to: Spot, step: Int, row: Int) -> Int {
  (
    (row - from.degree) * (to.step - from.step) - (to.degree - from.degree) * (step - from.step)
  ).abs()
}

// Carries a stroke on to `to`. A fast mouse is only seen now and then, so it may be far from
// `from`.
pub fn extend_stroke(edit tune: Tune, from: Spot, to: Spot) {
  claim every step: Step {
    tune.beats[step].fish
      == if step == to.step {
        some(to.degree)
      } else if from.step < step < to.step or to.step < step < from.step {
        some(nearest_row(from, to, step))
      } else {
        old tune.beats[step].fish
      }
  }

  claim every step: Step {
    tune.beats[step].lantern_fish == old tune.beats[step].lantern_fish
  }

  claim tune.scale == old tune.scale

  for step in (min(from.step, to.step) + 1)..max(from.step, to.step) {
    tune.add_fish(step, nearest_row(from, to, step))
  }

  tune.add_fish(to.step, to.degree)
}
