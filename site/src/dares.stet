// Five things to try, each of which teaches something about the clam and earns a pearl.
import json { Json }
import ./clam { Hearing, Mood, mood_at }
import ./notes { Note }
import ./tune { Step, Time, lap_at, step_at }

pub table Dare   | title: Str       | goal: Str {
  lullaby        | "Lullaby"        | "Bore it to sleep."
  on_the_mark    | "On the mark"    | "Snap it on a marked beat."
  rude_awakening | "Rude awakening" | "Snap it in its sleep."
  old_trick      | "Old trick"      | "Rest a snap for a lap, then repeat it."
  hat_trick      | "Hat trick"      | "Three snaps in any lap but the first."
}

pub Dare is Json

data Trick { step: Step, note: Note? }

// Watches one clam, and keeps the latest lap on which each trick snapped it.
pub type Judge { last_laps: Map<Trick, Int> }

pub fn Judge.new() -> Judge { Judge { last_laps: Map() } }

// Returns the dares that this beat meets. `mood` is the clam's once it has heard the beat.
pub fn Judge.watch(
  edit self,
  time: Time,
  hearing: Hearing,
  mood: Mood,
  marked: Step?,
) -> List<Dare> {
  if hearing.reaction != :snap {
    return if mood == :asleep and hearing.sound is not none { [:lullaby] } else { [] }
  }

  (step, lap) = (step_at(time), lap_at(time))
  trick = Trick { step, note: hearing.sound }
  is_old_trick = @last_laps.get(trick) is some(earlier) and lap - earlier >= 2
  @last_laps[trick] = lap

  var met = List<Dare>()
  if marked == step { met.push(:on_the_mark) }
  if mood_at(hearing.ease_before) == :asleep { met.push(:rude_awakening) }
  if is_old_trick { met.push(:old_trick) }
  if lap > 0 and @last_laps.count((_, last_lap) => last_lap == lap) >= 3 { met.push(:hat_trick) }
  met
}
