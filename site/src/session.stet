// One clam's time with the player: the beats so far, what they've led to, and the way back.
import ./clam { Clam, Hearing, Threshold }
import ./dares { Dare, Judge }
import ./notes { Note }
import ./performance { Performance }
import ./tune { Step, Time, Tune, beats_per_bar, lap_at, step_at, step_count }

// A beat as it was played, whatever has become of the piece since.
data Played { sound: Note?, threshold: Threshold }

// The two who hear every beat, and remember it.
data Audience { clam: Clam = Clam(), judge: Judge = Judge() }

fn Audience.hear(edit self, time: Time, beat: Played, marked: Step?) -> (Hearing, List<Dare>) {
  (hearing, clam) = @clam.hear(beat.sound, beat.threshold)
  @clam = clam
  (hearing, @judge.watch(time, hearing, @clam.mood(), marked))
}

pub type Session {
  played: List<Played>,
  audience: Audience,

  // How the clam took each step, the last time that it came around.
  pub readonly past: Map<Step, Hearing>,

  // The audience as each lap began. A loop may be left playing for hours, and a copy for every beat
  // would fill the page's memory.
  lap_starts: List<Audience>,
}

pub fn Session.new() -> Session {
  Session { played: [], audience: Audience {}, past: Map(), lap_starts: [Audience {}] }
}

// The beat that will be played next.
pub fn Session.now(self) -> Time { @played.size }

pub fn Session.performance(self) -> Performance {
  Performance { clam: @audience.clam, now: @now() }
}

// Plays the next beat, and returns how the clam took it and the dares that it met.
pub fn Session.play(
  edit self,
  tune: Tune,
  threshold: Threshold,
  marked: Step?,
) -> (Hearing, List<Dare>) {
  time = @now()
  beat = Played { sound: tune.sound_at(time), threshold }
  (hearing, dares) = @audience.hear(time, beat, marked)
  @played.push(beat)
  @past[step_at(time)] = hearing
  if step_at(time + 1) == 0 { @lap_starts.push(@audience) }
  (hearing, dares)
}

// Forgets the last four beats, or as many as there have been.
pub fn Session.go_back(edit self) {
  until = max(@now() - beats_per_bar, 0)

  // `past` has a whole lap of beats, so they're heard again from the start of the lap before.
  first_lap = max(lap_at(until) - 1, 0)
  var audience = copy @lap_starts[first_lap], past = Map<Step, Hearing>()
  for time in first_lap * step_count..until {
    past[step_at(time)] = audience.hear(time, @played[time], none).0
  }

  @played.truncate(until)
  @lap_starts.truncate(lap_at(until) + 1)
  @audience = audience
  @past = past
}
