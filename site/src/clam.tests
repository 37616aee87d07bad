fn after_hearing(sounds: [Note?]) -> Clam {
  var clam = Clam()
  for sound in sounds { clam = clam.hear(sound, 16).1 }

  clam
}

const riff_notes: List<Note?> = [Note.c, Note.e, Note.g, Note.e]

test "a surprise that only reaches the threshold doesn't make it snap" {
  // A new clam gives every note exactly one chance in 13.
  expect Clam().hear(Note.c, 13).0.reaction == :flinch
  expect Clam().hear(Note.c, 12).0.reaction == :snap
}

test "the stronger the surprise, the stronger the reaction" {
  reactions = [20, 21, 80, 81, 160, 161].map(tenths => reaction_to(Surprise { tenths }, 16))
  expect reactions == [:relax, :accept, :accept, :flinch, :flinch, :snap]
}

test "a riff makes it comfortable, then bored, and then puts it to sleep" {
  moods = [0, 3, 6, 10, 14].map(times => after_hearing(riff_notes.repeat(times)).mood())
  expect moods == [:wary, :curious, :comfortable, :bored, :asleep]
}

test "a flinch wakes it up and half closes it" {
  expect ease_after(240, :flinch) == 66
  expect ease_after(1, :flinch) == 1
}

test "silence never startles it" (sounds: List<Note?>, threshold: Threshold) {
  expect after_hearing(sounds).hear(none, threshold).0.reaction == :rest
}

test "a trick wears off when it's repeated, and works again once it has faded" {
  lulled = after_hearing(riff_notes.repeat(8))
  expect lulled.hear(Note.b, 16).0.reaction == :snap

  tricked: List<Note?> = riff_notes.repeat(8) + [some(Note.b)]
  expect after_hearing(tricked + riff_notes.repeat(4)).hear(Note.b, 16).0.reaction != :snap
  expect after_hearing(tricked + riff_notes.repeat(28)).hear(Note.b, 16).0.reaction == :snap
}
