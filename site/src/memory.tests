pub fn remembering(sounds: [Note?]) -> Memory {
  var memory = Memory()
  for sound in sounds { memory = memory.after(sound) }

  memory
}

test "a note fades by one each beat, and is gone after 128" {
  var memory = remembering([Note.e])
  expect memory.count(0, :e) == Count { times: 1, strength: 128 }
  for _ in 0..127 { memory = memory.after(none) }
  expect memory.count(0, :e) == Count { times: 1, strength: 1 }
  expect memory.after(none).traces.is_empty()
}

test "counts are of what followed the latest notes" {
  // The strengths run from 121 up to 128.
  memory = remembering([Note.c, Note.e, Note.g, Note.d, Note.e, Note.a, Note.c, Note.e])
  expect memory.count(2, :g) == Count { times: 1, strength: 123 }
  expect memory.count(2, :a) == Count {}
  expect memory.count(1, :a) == Count { times: 1, strength: 126 }
  expect memory.count(1, :c) == Count {}
  expect memory.count(0, :e) == Count { times: 3, strength: 122 + 125 + 128 }
  expect memory.recent(1) == Note.e and memory.recent(2) == Note.c
}

test "a rest doesn't break up a phrase" {
  memory = remembering([Note.c, none, none, Note.g, Note.c, none])
  expect memory.count(1, :g) == Count { times: 1, strength: 126 }
}

test "an empty memory has nothing to count" (note: Note) {
  expect Memory().count(each(0, 1, 2), note) == Count {}
  expect Memory().recent(1) is none
}
