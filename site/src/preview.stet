// Plays a suggestion to the player alone. The loop is paused, and the clam hears none of it.
import ./audition { Cue }
import ./editor
import ./plan
import ./player
import ./speaker
import ./tune { Step, step_at }

// Only the claims below need these.
import ./clam
import ./memory

// The beat that's being previewed, if any is.
pub var playing: Cue? = none

pub live playhead: Step? = @playing.map(cue => step_at(cue.time))

pub action play(cues: List<Cue>) {
  restart if running

  // Nothing that a preview calls can so much as read the var that has the real clam and the record
  // of how it took each beat.
  claim never uses player.session
  claim never uses player.last_snap

  // It can't learn a note, or make a new clam.
  claim never uses memory.Memory.after
  claim never uses clam.Clam.new

  // Nor can it play a beat or start over, or set the loop going to play one.
  claim never uses player.play_beat
  claim never uses player.start_over
  claim never uses player.toggle

  player.pause()
  for cue in cues {
    @playing = cue
    speaker.play(cue.sounds)
    await sleep(editor.current.beat_length())
  }

  // The note is left to ring for a moment.
  await sleep(500ms)
  @playing = none
}

// A preview is out of date once the loop has moved on, or the mark or the piece has changed.
task stop_when_stale {
  restart on player.now, plan.marked, editor.current

  claim never uses player.session except [player.now]

  cancel()
}

task stop_for_the_loop {
  run while player.is_playing

  claim never uses player.session

  cancel()
}

fn cancel() {
  play.stop()
  @playing = none
}
