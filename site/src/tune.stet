// The loop that the player arranges: eight bars of four beats, each with a fish or a rest.
import json { Json }
import ./notes { Degree, Note, Scale }

pub const bar_count = 8
pub const beats_per_bar = 4
pub const step_count = bar_count * beats_per_bar

pub type Bar = Int where 0 <= it < bar_count

// A place in the loop.
pub type Step = Int where 0 <= it < step_count

// How many beats have been played since the clam was new. It goes on rising as the loop repeats.
pub type Time = Int where it >= 0

pub fn step_at(time: Time) -> Step { time % step_count }

pub fn lap_at(time: Time) -> Int {
  claim time == result * 32 + step_at(time)

  time / step_count
}

// The first time, from `now` on, that the loop is at this step.
pub fn next_arrival(step: Step, now: Time) -> Time {
  claim now <= result < now + step_count and step_at(result) == step

  now + (step - now).floor_mod(step_count)
}

// Names a step as a musician would.
pub fn place_name(step: Step) -> Text {
  "Bar {step / beats_per_bar + 1}, beat {step % beats_per_bar + 1}"
}

pub fn moment_name(time: Time) -> Text {
  "Lap {lap_at(time) + 1}, {place_name(step_at(time)).lower_ascii()}"
}

pub type Period = Int where 2 <= it <= 4

// A fish that comes only on one lap in `period`, which gives the clam time to forget it.
pub data LanternFish { degree: Degree, period: Period, turn: Int } where 0 <= turn < period

pub fn LanternFish.is_due(self, time: Time) -> Bool { lap_at(time) % @period == @turn }

// Whatever its turn, a lantern fish stays away for the laps in between, and then does come back.
pub proof fn visits_are_a_period_apart(lantern_fish: LanternFish, visit: Time, later: Time) {
  require lantern_fish.is_due(visit)

  spec laps_later = lap_at(later) - lap_at(visit)
  claim if 0 < laps_later < lantern_fish.period { not lantern_fish.is_due(later) }
  claim if laps_later == lantern_fish.period { lantern_fish.is_due(later) }
}

// A lantern fish takes the regular fish's place on the laps that it comes.
pub data Beat { fish: Degree? = none, lantern_fish: LanternFish? = none }

// A regular fish is hidden, and silent, for as long as a lantern fish has the same spot.
fn Beat.visible_fish(self) -> Degree? {
  if @lantern_fish?.degree == @fish { none } else { @fish }
}

pub type Beats = List<Beat> where it.size == step_count

pub data Tune { scale: Scale = :major, beats: Beats = List.filled(step_count, Beat {}) }

pub LanternFish is Json
pub Tune is Json

// Players' saved loops call a lantern fish "visitor", so that name has to stay here.
pub Beat is Json { lantern_fish as "visitor" }

pub fn Tune.degree_at(self, time: Time) -> Degree? {
  spec here = @beats[time % 32]
  claim result == match here.lantern_fish {
    some(lantern_fish) if lantern_fish.is_due(time) => some(lantern_fish.degree)
    some(lantern_fish) if here.fish == lantern_fish.degree => none
    else => here.fish
  }

  // A lantern fish's note is never heard on a lap that it skips, however the tune was made.
  claim if here.lantern_fish is some(lantern_fish) and not lantern_fish.is_due(time) {
    result != lantern_fish.degree
  }

  beat = @beats[step_at(time)]
  if beat.lantern_fish is some(lantern_fish) and lantern_fish.is_due(time) {
    return lantern_fish.degree
  }

  beat.visible_fish()
}

pub fn Tune.sound_at(self, time: Time) -> Note? {
  claim result == @degree_at(time).map(degree => @scale.notes()[degree])

  @scale.note(try @degree_at(time))
}

pub fn Tune.is_visited_at(self, time: Time) -> Bool {
  @beats[step_at(time)].lantern_fish is some(lantern_fish) and lantern_fish.is_due(time)
}

pub fn Tune.has_fish(self, step: Step, degree: Degree) -> Bool {
  @beats[step].fish == degree or @beats[step].lantern_fish?.degree == degree
}

// A beat has room for one regular fish, so this replaces any that's there.
pub fn Tune.add_fish(edit self, step: Step, degree: Degree) { @beats[step].fish = degree }

// If a lantern fish shares its spot with a regular fish, the lantern fish goes first.
pub fn Tune.remove_fish(edit self, step: Step, degree: Degree) {
  edit beat = @beats[step]
  if beat.lantern_fish?.degree == degree {
    beat.lantern_fish = none
  } else if beat.fish == degree {
    beat.fish = none
  }
}

pub fn Tune.remove_lantern_fish(edit self, step: Step) {
  claim @beats[step] == Beat { fish: old @beats[step].fish } and @scale == old @scale
  claim every other in 0..step_count { other == step or @beats[other] == old @beats[other] }

  @beats[step].lantern_fish = none
}

// Makes a note sound at `time`, and again every `period` laps, or on every lap if that's none.
pub fn Tune.plant(edit self, time: Time, degree: Degree, period: Period?) {
  claim @sound_at(time) == some(@scale.note(degree)) and @scale == old @scale
  claim every step in 0..step_count { step == step_at(time) or @beats[step] == old @beats[step] }

  // On the laps that a lantern fish skips, the beat has the regular fish that it had before, unless
  // that's the very same note.
  spec regular = old @beats[step_at(time)].fish
  spec stand_in = if regular == degree { none } else { regular }
  claim every other: Time {
    if step_at(other) == step_at(time) {
      is_skipped = period is some(laps) and (lap_at(other) - lap_at(time)) % laps != 0
      @degree_at(other) == if is_skipped { stand_in } else { some(degree) }
    }
  }

  edit beat = @beats[step_at(time)]
  match period {
    some(laps) => beat.lantern_fish = LanternFish {
      degree,
      period: laps,
      turn: lap_at(time) % laps,
    }
    none => beat = Beat { fish: degree }
  }
}

// The tune as `plant` would leave it.
pub fn Tune.planted(self, time: Time, degree: Degree, period: Period?) -> Tune {
  var changed = copy self
  changed.plant(time, degree, period)
  changed
}

// Lantern fish stay where they are, since a trick that's in every bar is no trick.
pub fn Tune.copy_bar(edit self, from: Bar, to: Bar) {
  // Copying a bar never changes that bar.
  claim every step: Step {
    if step / 4 == from { @beats[step] == old @beats[step] }
  }

  claim @scale == old @scale
  claim every step: Step {
    @beats[step]
      == if step / 4 == to and to != from { copied(old self, from, step) } else { old @beats[step] }
  }

  if to == from { return }
  for beat in 0..beats_per_bar {
    @beats[to * beats_per_bar + beat].fish = @beats[from * beats_per_bar + beat].visible_fish()
  }
}

pub fn Tune.copy_to_every_bar(edit self, from: Bar) {
  claim @scale == old @scale
  claim every step: Step {
    @beats[step] == if step / 4 == from { old @beats[step] } else { copied(old self, from, step) }
  }

  for to in 0..bar_count { @copy_bar(from, to) }
}

// A beat that's copied over keeps its own lantern fish, and gets a rest in place of a hidden fish.
spec fn copied(tune: Tune, from: Bar, step: Step) -> Beat {
  source = tune.beats[from * 4 + step % 4]
  is_hidden = source.lantern_fish is some(lantern_fish) and source.fish == lantern_fish.degree
  Beat {
    fish: if is_hidden { none } else { source.fish },
    lantern_fish: tune.beats[step].lantern_fish,
  }
}

pub fn Tune.clear_bar(edit self, bar: Bar) {
  for beat in 0..beats_per_bar { @beats[bar * beats_per_bar + beat] = Beat {} }
}
