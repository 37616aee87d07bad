// How a beat is put in words wherever it's named, as in "B, surprise 456.4, a snap".
import ./clam { Hearing, Reaction }
import ./notes { Note }
import ./prediction { Surprise }

pub fn summary(hearing: Hearing) -> Text {
  note = hearing.sound else return "a rest"
  note_summary(note, hearing.prediction.surprise(note), hearing.reaction)
}

pub fn note_summary(note: Note, surprise: Surprise, reaction: Reaction) -> Text {
  ending = match reaction {
    :snap => ", a snap"
    :flinch => ", a flinch"
    else => ""
  }

  "{note.label}, surprise {surprise.text()}{ending}"
}
