// The one real clam, and the clock that plays the tune to it. No other file can change the clam.
import ./clam { Clam, Hearing }
import ./editor
import ./lookahead
import ./pearls
import ./performance { Performance }
import ./piece { Piece }
import ./plan
import ./session { Session }
import ./sounds { sounds_of }
import ./speaker
import ./tune { Step, Time, lap_at, step_at }

const warm_up = 80ms

// The claims in preview.stet and planner.stet keep a preview away from this var by name, so all of
// the clam has to stay in it.
var session = Session()

pub var is_playing = false

// When the clam last snapped, if its splash is to be drawn.
pub var last_snap: Time? = none

// The splash is drawn afresh whenever this changes, so every snap has to set it.
tested claim (@latest?.reaction == :snap) == (@last_snap == @now - 1)

pub live now = @session.now()
pub live clam: Clam = @so_far.clam
pub live forecast = @so_far.forecast(editor.tune, editor.threshold)
pub live past: Map<Step, Hearing> = @session.past

// A copy to look further ahead from.
pub live so_far: Performance = @session.performance()

// The beat that was played last, if there has been one.
pub live playhead: Step? = if @now == 0 { none } else { step_at(@now - 1) }
pub live latest: Hearing? = if @playhead is some(step) { @past.get(step) } else { none }
pub live lap = lap_at(max(@now - 1, 0)) + 1

pub fn toggle() { @is_playing = not @is_playing }

pub fn pause() { @is_playing = false }

pub fn step_once() {
  pause()
  play_beat(0s)
}

pub fn go_back() {
  // It's silent, can't start the loop, and can't so much as read the piece, Undo or the pearls.
  claim never uses speaker.Speaker
  claim never uses toggle
  claim never uses editor.saved
  claim never uses editor.history
  claim never uses pearls.hoard

  if @now == 0 { return }
  pause()
  @session.go_back()

  // An earlier snap's splash would be drawn afresh, as if the clam had only just snapped.
  @last_snap = if @latest?.reaction == :snap { @now - 1 } else { none }
  lookahead.drop_pick()
}

// Goes back to the first bar, with a clam that has heard nothing.
pub fn start_over() {
  pause()
  @session = Session()
  @last_snap = none
  lookahead.drop_pick()
}

// A piece's tricks are timed for a clam that hears it from the start.
pub fn open(piece: Piece) {
  editor.replace_piece(piece)
  start_over()
}

task keep_time {
  run while @is_playing

  // Starting the sound takes a moment, which would otherwise come out of the first beat.
  speaker.play([])
  await sleep(warm_up)

  var due = Clock.monotonic()
  loop {
    play_beat(Clock.monotonic() - due)

    // Each beat is timed from when the last was due, so late timers don't add up. After a long
    // stall, the loop carries on from where it was, and doesn't rush to catch up.
    due += editor.current.beat_length()
    if due < Clock.monotonic() { due = Clock.monotonic() + editor.current.beat_length() }
    await sleep(due - Clock.monotonic())
  }
}

fn play_beat(lateness: Duration) {
  time = copy @now
  (hearing, dares) = @session.play(editor.tune, editor.threshold, plan.marked)
  if hearing.reaction == :snap { @last_snap = time }

  var sounds = sounds_of(hearing)
  if time % 2 == 0 and @clam.openness() > 0 {
    sounds.push(:hum(@clam.openness(), editor.current.beat_length() * 2))
  }

  speaker.play(sounds, lateness: lateness)
  for dare in dares { pearls.award(dare) }
}
