// One clam's time with the player: all that the beats so far have led to.
import ./clam { Clam, Hearing, Threshold }
import ./dares { Dare, Judge }
import ./performance { Performance }
import ./tune { Step, Time, Tune, step_at }

pub type Session {
  clam: Clam,
  judge: Judge,

  // The beat that will be played next.
  pub readonly now: Time,

  // How the clam took each step, the last time that it came around.
  pub readonly past: Map<Step, Hearing>,
}

pub fn Session.new() -> Session {
  Session { clam: Clam(), judge: Judge(), now: 0, past: Map() }
}

pub fn Session.performance(self) -> Performance { Performance { clam: @clam, now: @now } }

// Plays the next beat, and returns how the clam took it and the dares that it met.
pub fn Session.play(
  edit self,
  tune: Tune,
  threshold: Threshold,
  marked: Step?,
) -> (Hearing, List<Dare>) {
  (hearing, clam) = @clam.hear(tune.sound_at(@now), threshold)
  dares = @judge.watch(@now, hearing, clam.mood(), marked)
  @past[step_at(@now)] = hearing
  @clam = clam
  @now += 1
  (hearing, dares)
}
