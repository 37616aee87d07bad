// What a preview plays: the beats that lead up to a suggestion, and then the suggestion itself.
import ./clam { openness_at }
import ./performance { Forecast }
import ./sounds { Sound }
import ./tune { Step, Time, Tune }

const lead_in_beats = 4

pub data Cue { time: Time, sounds: List<Sound> }

pub fn audition(forecast: Forecast, marked: Step) -> List<Cue> {
  spec offer = forecast.suggest(marked)
  spec last = result.size - 1

  // It plays the four beats before the suggestion, or as many as there have been, without a gap.
  claim last == min(offer.time, 4)
  claim every i in 0..=last { result[i].time == offer.time - last + i }

  // Each has the note that the loop has at that very time, and so on that lap.
  claim every i in 0..last {
    match forecast.tune.sound_at(result[i].time) {
      some(note) => result[i].sounds == [Sound.pluck(note)]
      none => result[i].sounds.is_empty()
    }
  }

  claim result[last].sounds
    == if offer.would_snap {
      [Sound.pluck(offer.note), Sound.thump(openness_at(forecast.at(marked).ease_before))]
    } else {
      [Sound.pluck(offer.note)]
    }

  suggestion = forecast.suggest(marked)
  length = min(suggestion.time, lead_in_beats)
  var cues = List.filled_by(length, i => lead_in_at(forecast.tune, suggestion.time - length + i))

  var ending: List<Sound> = [:pluck(suggestion.note)]
  if suggestion.would_snap {
    ending.push(:thump(openness_at(forecast.at(marked).ease_before)))
  }

  cues.push(Cue { time: suggestion.time, sounds: ending })
  cues
}

fn lead_in_at(tune: Tune, time: Time) -> Cue {
  Cue { time, sounds: if tune.sound_at(time) is some(note) { [:pluck(note)] } else { [] } }
}
