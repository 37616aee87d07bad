// Plays a suggestion to the player alone. The loop is paused, and the clam hears none of it.
import ./clam
import ./editor
import ./performance { Suggestion }
import ./plan
import ./player
import ./sounds { Sound }
import ./speaker
import ./tune { Step, Time, step_at }

const lead_in_beats = 4

// The beat that's being previewed, if any is.
pub var playhead: Step? = none

pub action play(suggestion: Suggestion) {
  restart if running

  // These are the only two functions that change the clam.
  claim never uses player.play_beat
  claim never uses player.start_over

  player.pause()
  for time in max(suggestion.time - lead_in_beats, 0)..suggestion.time {
    await sound_beat(
      time,
      if editor.tune.sound_at(time) is some(note) { [:pluck(note)] } else { [] },
    )
  }

  var ending: List<Sound> = [:pluck(suggestion.note)]
  if suggestion.would_snap { ending.push(:thump(force_of(suggestion))) }
  await sound_beat(suggestion.time, ending)

  // The note is left to ring for a moment.
  await sleep(500ms)
  @playhead = none
}

fn sound_beat(time: Time, heard: List<Sound>) {
  @playhead = step_at(time)
  speaker.play(heard)
  await sleep(editor.current.beat_length())
}

fn force_of(suggestion: Suggestion) -> Int {
  clam.openness_at(player.forecast.at(step_at(suggestion.time)).ease_before)
}

// A preview is out of date once the loop has moved on, or the mark or the piece has changed.
task stop_when_stale {
  restart on player.now, plan.marked, editor.current

  cancel()
}

task stop_for_the_loop {
  run while player.is_playing

  cancel()
}

fn cancel() {
  play.stop()
  @playhead = none
}
