// The page's way out to the loudspeaker. It's a port, so that a test can listen in.
import browser
import ./sounds { Sound }
import ./synth { Synth }

pub port Speaker {
  // `lateness` is how long ago these sounds were due.
  play(sounds: [Sound], lateness: Duration)
}

// Sounds are scheduled this many seconds after they're due, so a late timer doesn't upset the beat.
const latency = 0.06

// A browser allows sound only after a click or a key press, so this is made for the first note.
var output: (AudioContext, Synth)? = none

pub var is_muted = false

pub fn toggle_mute() { @is_muted = not @is_muted }

pub fn play(sounds: [Sound], lateness: Duration = 0s) {
  if not @is_muted { Speaker.play(sounds, lateness) }
}

pub data WebAudio {}

pub WebAudio is Speaker {
  fn play(self, sounds: [Sound], lateness: Duration) {
    (context, synth) = connect() else return
    if context.state != :running { wake(context) }
    at = context.current_time + delay_for(lateness)
    for sound in sounds { perform(synth, sound, at) }
  }
}

fn delay_for(lateness: Duration) -> F64 { max(latency - seconds(lateness), 0.0) }

expect [0ms, 25ms, 60ms, 1s].map(late => delay_for(late).to_fixed(3))
  == ["0.060", "0.035", "0.000", "0.000"]

fn connect() -> (AudioContext, Synth)? {
  if @output is none and window.supports("AudioContext") {
    context = AudioContext()
    @output = (context, Synth(context))
  }

  @output
}

// A phone suspends a page's sound for a call, and doesn't always bring it back.
action wake(context: AudioContext) {
  restart if running

  await context.resume() catch _ {}
}

pub fn perform(synth: Synth, sound: Sound, at: F64) {
  match sound {
    :pluck(note) => synth.pluck(note.hertz(), at)
    :thump(force) => synth.thump(F64(force) / 100.0, at)
    :gulp => synth.gulp(at)
    :hum(openness, length) => synth.hum(F64(openness) / 100.0, seconds(length), at)
  }
}

fn seconds(duration: Duration) -> F64 { F64(duration.ms()) / 1000.0 }
