// The clam itself: how it takes each beat, and how it feels afterward.
import ./memory { Memory }
import ./notes { Note }
import ./prediction { Prediction, Surprise, predict }

pub const lowest_threshold = 4
pub const highest_threshold = 64

// The clam snaps at a note whose surprise is more than this.
pub type Threshold = Int where lowest_threshold <= it <= highest_threshold

const wide_open = 100
const fast_asleep = 240

// The shell is shut at 0 and wide open at 100. Any more ease than that turns into boredom.
pub type Ease = Int where 0 <= it <= fast_asleep

pub table Mood | label: Str {
  shut         | "Shut tight"
  wary         | "Wary"
  curious      | "Curious"
  comfortable  | "Comfortable"
  bored        | "Bored"
  asleep       | "Asleep"
}

pub table mood_at(ease: Ease) -> Mood {
  0         => :shut
  1..=34    => :wary
  35..=84   => :curious
  85..=169  => :comfortable
  170..=239 => :bored
  else      => :asleep
}

// How far open the shell is, in percent.
pub fn openness_at(ease: Ease) -> Int {
  claim 0 <= result <= 100 and (result == 0) == (mood_at(ease) == :shut)

  min(ease, wide_open)
}

// From mildest to strongest: a silent beat, a note that it saw coming, one that it can live with,
// one that's over half way to its threshold, and one that's past it.
pub type Reaction = rest | relax | accept | flinch | snap

// A note counts as foreseen if it was given at least one chance in this many.
const foreseen = 2

pub fn reaction_to(surprise: Surprise, threshold: Threshold) -> Reaction {
  if surprise.passes(threshold) { return :snap }
  if 2 * surprise.tenths > 10 * threshold { return :flinch }
  if surprise.passes(foreseen) { :accept } else { :relax }
}

fn ease_after(ease: Ease, reaction: Reaction) -> Ease {
  match reaction {
    :rest => min(ease + 2, fast_asleep)
    :relax => min(ease + 6, fast_asleep)
    :accept => min(ease + 3, fast_asleep)
    // A flinch ends any boredom, but never shuts the shell.
    :flinch => max(openness_at(ease) * 2 / 3, 1)
    :snap => 0
  }
}

// One beat as the clam met it, with the prediction that it had made beforehand.
pub data Hearing { prediction: Prediction, sound: Note?, reaction: Reaction, ease_before: Ease }

pub fn Hearing.surprise(self) -> Surprise? { @prediction.surprise(try @sound) }

pub fn Hearing.mood_after(self) -> Mood { mood_at(ease_after(@ease_before, @reaction)) }

pub type Clam { pub readonly memory: Memory, pub readonly ease: Ease }

// A new clam has heard nothing, and is peeping out.
pub fn Clam.new() -> Clam {
  claim result.memory.traces.is_empty() and result.openness() > 0

  Clam { memory: Memory(), ease: 30 }
}

pub fn Clam.mood(self) -> Mood { mood_at(@ease) }

pub fn Clam.openness(self) -> Int { openness_at(@ease) }

// Returns how the clam takes a beat, and the clam as it is afterward. This one isn't changed, so
// asking what would happen teaches it nothing.
pub fn Clam.hear(self, sound: Note?, threshold: Threshold) -> (Hearing, Clam) {
  spec hearing = result.0
  spec later = result.1

  // The prediction is made before the note is learned.
  claim hearing.prediction == predict(@memory) and hearing.sound == sound
  claim later.memory == @memory.after(sound) and hearing.ease_before == @ease
  claim hearing.mood_after() == later.mood()

  // It snaps exactly when it gave the note less than one chance in `threshold`.
  claim (hearing.reaction == :snap) == match sound {
    some(note) => hearing.prediction.points(note) * threshold < hearing.prediction.total_points()
    none => false
  }

  // Short of that, it flinches exactly when it's past half way. A rest does neither.
  claim (hearing.reaction is :flinch | :snap) == match sound {
    some(note) =>
      hearing.prediction.points(note) * threshold < 2 * hearing.prediction.total_points()
    none => false
  }

  // The surprise that's shown is over the threshold exactly when it snaps.
  claim (hearing.reaction == :snap)
    == (hearing.surprise() is some(shown) and shown.tenths > 10 * threshold)

  // The shell never shuts without a snap, or stays open after one, and comfort never closes it.
  claim (later.openness() == 0) == (hearing.reaction == :snap)
  claim if hearing.reaction is :rest | :relax | :accept {
    later.openness() > @openness() or later.openness() == 100
  }

  prediction = predict(@memory)
  reaction: Reaction = match sound {
    some(note) => reaction_to(prediction.surprise(note), threshold)
    none => :rest
  }

  (
    Hearing { prediction, sound, reaction, ease_before: @ease },
    Clam { memory: @memory.after(sound), ease: ease_after(@ease, reaction) },
  )
}
