// The notes that the clam can hear, and the scales that a tune picks them from.
import fields
import json { Json }

// One octave, a semitone at a time, so `Int(note)` is its distance above middle C.
pub table Note | label: Str {
  c            | "C"
  d_flat       | "D♭"
  d            | "D"
  e_flat       | "E♭"
  e            | "E"
  f            | "F"
  f_sharp      | "F♯"
  g            | "G"
  a_flat       | "A♭"
  a            | "A"
  b_flat       | "B♭"
  b            | "B"
  high_c       | "C′"
}

pub Note is fields.Fields

const middle_c_hertz = 261.6256

pub fn Note.hertz(self) -> F64 { middle_c_hertz * 2.0.pow(F64(Int(self)) / 12.0) }

pub fn Note.semitones_from(self, other: Note) -> Int { (Int(self) - Int(other)).abs() }

pub const degree_count = 8

// A place in a scale, counted up from its lowest note. It's also the depth that a fish swims at.
pub type Degree = Int where 0 <= it < degree_count

pub table Scale | label: Str {
  major         | "Major"
  lydian        | "Lydian"
  dorian        | "Dorian"
  minor         | "Minor"
  hijaz         | "Hijaz"
}

pub Scale is Json

pub table Scale.notes(self) -> [Note; degree_count] {
  :major  => [:c, :d, :e, :f, :g, :a, :b, :high_c]
  :lydian => [:c, :d, :e, :f_sharp, :g, :a, :b, :high_c]
  :dorian => [:c, :d, :e_flat, :f, :g, :a, :b_flat, :high_c]
  :minor  => [:c, :d, :e_flat, :f, :g, :a_flat, :b_flat, :high_c]
  :hijaz  => [:c, :d_flat, :e, :f, :g, :a_flat, :b_flat, :high_c]
}

pub fn Scale.note(self, degree: Degree) -> Note { @notes()[degree] }

// A fish that swims higher always sounds higher.
claim every scale: Scale {
  every degree in 1..degree_count { Int(scale.notes()[degree - 1]) < Int(scale.notes()[degree]) }
}

expect Note.a.hertz().to_fixed(1) == "440.0"
expect Note.high_c.hertz().to_fixed(1) == "523.3"
expect Note.all.map(note => note.label).join(" ") == "C D♭ D E♭ E F F♯ G A♭ A B♭ B C′"

test "each scale has its own notes, in semitones above C" {
  (scale, semitones) = each(
    (Scale.major, [0, 2, 4, 5, 7, 9, 11, 12]),
    (Scale.lydian, [0, 2, 4, 6, 7, 9, 11, 12]),
    (Scale.dorian, [0, 2, 3, 5, 7, 9, 10, 12]),
    (Scale.minor, [0, 2, 3, 5, 7, 8, 10, 12]),
    (Scale.hijaz, [0, 1, 4, 5, 7, 8, 10, 12]),
  )
  expect scale.notes().map(note => Int(note)) == semitones
}
