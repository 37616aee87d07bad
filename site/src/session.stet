// One clam's time with the player: the beats so far, what they've led to, and the way back.
import ./clam { Clam, Hearing, Threshold }
import ./dares { Dare, Judge }
import ./notes { Note }
import ./performance { Performance, played_on }
import ./tune { Step, Time, Tune, beats_per_bar, lap_at, step_at, step_count }

// A beat as it was played, whatever has become of the piece since.
data Played { sound: Note?, threshold: Threshold, marked: Step? }

// The two who hear every beat, and remember it.
data Audience { clam: Clam = Clam(), judge: Judge = Judge() }

// What came of one beat.
data Outcome { hearing: Hearing, dares: List<Dare>, audience: Audience }

fn Audience.hear(self, time: Time, beat: Played) -> Outcome {
  (hearing, clam) = @clam.hear(beat.sound, beat.threshold)
  var judge = copy @judge
  dares = judge.watch(time, hearing, clam.mood(), beat.marked)
  Outcome { hearing, dares, audience: Audience { clam, judge } }
}

// The prover reads a call that doesn't return as none here.
fn heard_by(audience: Audience, time: Time, beat: Played) -> Outcome? { audience.hear(time, beat) }

// A new audience, once it has heard the first `beats` of these and nothing else.
spec fn audience_at(played: [Played], beats: Int) -> Audience? {
  if beats <= 0 or beats > played.size { return Audience {} }
  heard_by(try audience_at(played, beats - 1), beats - 1, played[beats - 1])?.audience
}

spec fn hearing_at(played: [Played], time: Int) -> Hearing? {
  if time < 0 or time >= played.size { return none }
  heard_by(try audience_at(played, time), time, played[time])?.hearing
}

// The last time before `now` that the loop was at a step, which is negative if there was none.
spec fn last_visit(step: Int, now: Int) -> Int {
  now / 32 * 32 + step - if step < now % 32 { 0 } else { 32 }
}

proof fn later_beats_change_nothing(played: [Played], other: [Played], shared: Int) {
  require 0 <= shared <= min(played.size, other.size)
  require every time in 0..shared { played[time] == other[time] }
  claim every time in 0..=shared {
    identical(audience_at(played, time), audience_at(other, time))
  }

  claim every time in 0..shared { identical(hearing_at(played, time), hearing_at(other, time)) }

  if shared > 0 { later_beats_change_nothing(played, other, shared - 1) }
}

pub type Session {
  played: List<Played>,
  audience: Audience,

  // How the clam took each step, the last time that it came around.
  pub readonly past: Map<Step, Hearing>,

  // The audience as each lap began. A loop may be left playing for hours, and a copy for every beat
  // would fill the page's memory.
  lap_starts: List<Audience>,
}
  // It's all just what `played` leads to, so a beat that was gone back over leaves no trace.
  claim identical(some(@audience), audience_at(@played, @played.size))
  claim every step: Step {
    identical(@past.get(step), hearing_at(@played, last_visit(step, @played.size)))
  }
  claim @lap_starts.size == @played.size / 32 + 1
  claim every lap, start in @lap_starts { identical(some(start), audience_at(@played, lap * 32)) }

pub fn Session.new() -> Session {
  claim result.played.is_empty()

  Session { played: [], audience: Audience {}, past: Map(), lap_starts: [Audience {}] }
}

// The beat that will be played next.
pub fn Session.now(self) -> Time { @played.size }

pub fn Session.performance(self) -> Performance {
  Performance { clam: @audience.clam, now: @now() }
}

// Plays the next beat, and returns how the clam took it and the dares that it met.
pub fn Session.play(
  edit self,
  tune: Tune,
  threshold: Threshold,
  marked: Step?,
) -> (Hearing, List<Dare>) {
  claim @played == old @played + [Played { sound: tune.sound_at(old @now()), threshold, marked }]
  claim hearing_at(@played, old @now()) == result.0

  // It's the beat that the forecast and the chart rehearse.
  claim (result.0, @performance()) == (old self).performance().next(tune, threshold)

  spec before = @played
  time = @now()
  beat = Played { sound: tune.sound_at(time), threshold, marked }
  Outcome { hearing, dares, audience } = @audience.hear(time, beat)
  @played.push(beat)
  @audience = audience
  @past[step_at(time)] = hearing
  if step_at(time + 1) == 0 { @lap_starts.push(@audience) }
  proof later_beats_change_nothing(before, @played, time)
  (hearing, dares)
}

// Forgets the last four beats, or as many as there have been.
pub fn Session.go_back(edit self) {
  claim @played == (old @played)[..max(old @now() - 4, 0)]

  spec before = @played
  until = max(@now() - beats_per_bar, 0)

  // `past` has a whole lap of beats, so they're heard again from the start of the lap before.
  first_lap = max(lap_at(until) - 1, 0)
  var audience = copy @lap_starts[first_lap], past = Map<Step, Hearing>()
  for time in first_lap * step_count..until {
    invariant identical(some(audience), audience_at(before, time))
    invariant every step: Step {
      visit = last_visit(step, time)
      identical(
        past.get(step),
        if visit >= first_lap * 32 { hearing_at(before, visit) } else { none },
      )
    }

    outcome = audience.hear(time, @played[time])
    past[step_at(time)] = outcome.hearing
    audience = outcome.audience
  }

  @played.truncate(until)
  @lap_starts.truncate(lap_at(until) + 1)
  @audience = audience
  @past = past
  proof later_beats_change_nothing(before, @played, until)
}

// Only the proof below calls this, since a claim can't edit a session. As a spec fn, it would have
// to show that `go_back` never panics. As a plain one, the claim can say "if it returns".
fn gone_back(session: Session) -> Session {
  var changed = copy session
  changed.go_back()
  changed
}

// If `later` is `earlier` with another bar played, or less from the start, then going back brings
// the same clam, the same record of snaps for the pearls, and the same dots on the strip.
pub proof fn going_back_brings_the_earlier_session(earlier: Session, later: Session) {
  require earlier.played == later.played[..max(later.played.size - 4, 0)]
  claim if gone_back(later) returns back {
    identical(back.performance(), earlier.performance())
      and identical(back.audience.judge, earlier.audience.judge)
      and every step: Step { identical(back.past.get(step), earlier.past.get(step)) }
  }
}

// If the tune and the threshold are those that the beats were played with, then each beat that was
// gone back over goes as it did. `back` may be any number of bars before `session`.
pub proof fn the_same_beats_come_again(
  session: Session,
  back: Session,
  tune: Tune,
  threshold: Threshold,
  time: Time,
) {
  require back.now() <= time < session.now() and back.played == session.played[..back.now()]
  require every again in back.now()..=time {
    session.played[again].sound == tune.sound_at(again)
      and session.played[again].threshold == threshold
  }

  claim if played_on(back.performance(), tune, threshold, time - back.now()) is some(then) {
    then.now == time
      and identical(some(then.clam), audience_at(session.played, time)?.clam)
      and hearing_at(session.played, time) == then.next(tune, threshold).0
  }

  later_beats_change_nothing(back.played, session.played, back.now())
  every_beat_was_heard(session.played, time + 1)
  if time > back.now() {
    the_same_beats_come_again(session, back, tune, threshold, time - 1)
  }
}

proof fn every_beat_was_heard(played: [Played], beats: Int) {
  require 0 <= beats <= played.size and audience_at(played, played.size) is not none
  claim audience_at(played, beats) is not none

  if beats < played.size { every_beat_was_heard(played, beats + 1) }
}
