// What there is to hear on each beat.
import ./clam { Hearing, openness_at }
import ./notes { Note }

// A thump's force and a hum's openness are percentages.
pub type Sound = pluck(Note) | thump(force: Int) | gulp | hum(openness: Int, length: Duration)

// The wider the shell was open, the harder it slams.
pub fn sounds_of(hearing: Hearing) -> List<Sound> {
  claim result.any(sound => sound is :thump(_)) == (hearing.reaction == :snap)
  claim result.any(sound => sound is :gulp) == (hearing.reaction == :flinch)
  claim every sound in result {
    if sound is :thump(force) { force == openness_at(hearing.ease_before) }
  }

  // The player hears the note that the clam heard, once, and no other.
  claim result.count(sound => sound is :pluck(_)) == Int(hearing.sound is not none)
  claim every sound in result {
    if sound is :pluck(note) { hearing.sound == note }
  }

  var sounds = List<Sound>()
  if hearing.sound is some(note) { sounds.push(:pluck(note)) }
  if hearing.reaction == :snap { sounds.push(:thump(openness_at(hearing.ease_before))) }
  if hearing.reaction == :flinch { sounds.push(:gulp) }
  sounds
}
