// The instruments, all made from oscillators. Times are in seconds on the audio context's clock.
import browser

// Everything is played into `dry`, or into `wet` to have it echo as well.
pub type Synth { context: BaseAudioContext, dry: GainNode, wet: GainNode }

pub fn Synth.new(context: BaseAudioContext) -> Synth {
  limiter = DynamicsCompressorNode(context, threshold: -10, knee: 6, ratio: 12, attack: 0.002)
  dry = GainNode(context, gain: 0.7)
  dry.connect(limiter)
  limiter.connect(context.destination)

  wet = GainNode(context)
  wet.connect(dry)
  add_echo(context, wet, dry, 0.23, -0.6)
  add_echo(context, wet, dry, 0.37, 0.6)
  Synth { context, dry, wet }
}

// Each repeat is duller than the last, as it would be under water.
fn add_echo(context: BaseAudioContext, from: GainNode, to: GainNode, seconds: F64, pan: F64) {
  delay = DelayNode(context, delay_time: seconds)
  murk = BiquadFilterNode(context, type: :lowpass, frequency: 1400)
  feedback = GainNode(context, gain: 0.24)
  side = StereoPannerNode(context, pan: pan)
  from.connect(delay)
  delay.connect(murk)
  murk.connect(feedback)
  feedback.connect(delay)
  feedback.connect(side)
  side.connect(to)
}

// A fish's note, like a thumb piano's: a round tone with a short, bright ping on top.
pub fn Synth.pluck(self, hertz: F64, at: F64) {
  _ = @tone(@wet, :sine, hertz, at, Envelope { peak: 0.19, decay: 1.3 })
  _ = @tone(@wet, :triangle, hertz * 2.0, at, Envelope { peak: 0.055, decay: 0.45 })
  _ = @tone(@wet, :sine, hertz * 5.04, at, Envelope { peak: 0.03, decay: 0.09 })
}

// The shell slamming, with a `force` from 0 to 1. The upper parts are for small speakers, which
// can't play the bass.
pub fn Synth.thump(self, force: F64, at: F64) {
  level = 0.5 + 0.5 * force
  bass = @tone(@dry, :sine, 150.0, at, Envelope { peak: level, decay: 0.7 + 0.7 * force })
  bass.frequency.exponential_ramp_to_value_at_time(44, at + 0.16)
  body = @tone(@dry, :triangle, 260.0, at, Envelope { peak: 0.5 * level, decay: 0.4 })
  body.frequency.exponential_ramp_to_value_at_time(65, at + 0.12)
  clack = @tone(@wet, :square, 1100.0, at, Envelope { peak: 0.12 * level, decay: 0.05 })
  clack.frequency.exponential_ramp_to_value_at_time(240, at + 0.04)
}

// The bubble that a flinch squeezes out.
pub fn Synth.gulp(self, at: F64) {
  bubble = @tone(@wet, :sine, 170.0, at, Envelope { peak: 0.13, attack: 0.02, decay: 0.2 })
  bubble.frequency.exponential_ramp_to_value_at_time(620, at + 0.14)
}

// One swell of the clam's hum. The wider it's open, from 0 to 1, the louder and brighter that is.
pub fn Synth.hum(self, openness: F64, seconds: F64, at: F64) {
  mouth = BiquadFilterNode(@context, type: :lowpass, frequency: 180.0 + 620.0 * openness)
  mouth.connect(@dry)
  swell = Envelope { peak: 0.005 + 0.028 * openness, attack: seconds * 0.35, decay: seconds * 4.0 }

  // C and G belong to every scale. The two Cs are slightly out of tune, which makes them shimmer.
  for hertz in [65.41, 98.0, 130.5, 131.2] { _ = @tone(mouth, :sawtooth, hertz, at, swell) }
}

data Envelope { peak: F64, attack: F64 = 0.004, decay: F64 }

// Plays one oscillator, which stops by itself, and returns it so that its pitch can be bent.
fn Synth.tone(
  self,
  output: AudioNode,
  shape: OscillatorType,
  hertz: F64,
  at: F64,
  envelope: Envelope,
) -> OscillatorNode {
  end = at + envelope.attack + envelope.decay
  volume = GainNode(@context, gain: 0)
  volume.gain.set_value_at_time(0, at)
  volume.gain.linear_ramp_to_value_at_time(envelope.peak, at + envelope.attack)
  volume.gain.exponential_ramp_to_value_at_time(0.0005, end)
  volume.connect(output)

  oscillator = OscillatorNode(@context, type: shape, frequency: hertz)
  oscillator.frequency.set_value_at_time(hertz, at)
  oscillator.connect(volume)
  oscillator.start(at)
  oscillator.stop(end)
  oscillator
}
