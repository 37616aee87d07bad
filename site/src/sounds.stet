// What there is to hear on each beat.
import ./clam { Hearing, openness_at }
import ./notes { Note }

// A thump's force and a hum's openness are percentages.
pub type Sound = pluck(Note) | thump(force: Int) | gulp | hum(openness: Int, length: Duration)

// The wider the shell was open, the harder it slams.
pub fn sounds_of(hearing: Hearing) -> List<Sound> {
  claim result.any(sound => sound is :thump(_)) == (hearing.reaction == :snap)

  var sounds = List<Sound>()
  if hearing.sound is some(note) { sounds.push(:pluck(note)) }
  if hearing.reaction == :snap { sounds.push(:thump(openness_at(hearing.ease_before))) }
  if hearing.reaction == :flinch { sounds.push(:gulp) }
  sounds
}
