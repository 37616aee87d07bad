// What the clam remembers: the notes that it has heard, in order, each fading a little every beat.
import fields
import ./notes { Note }

// A note is remembered this strongly at first. It loses 1 a beat, so it lasts for four laps.
pub const full_strength = 128

pub type Strength = Int where 1 <= it <= full_strength

pub data Trace { note: Note, strength: Strength }

// How often a phrase is remembered, and what those times add up to now that they've faded.
pub data Count { times: Int = 0, strength: Int = 0 } where times >= 0 and strength >= 0

pub Count is fields.Fields

// The oldest trace comes first. Only `after` makes a memory that has anything in it.
pub type Memory { pub readonly traces: List<Trace> }
  // An older note is always fainter than a newer one.
  claim every later in 0..@traces.size {
    every earlier in 0..later { @traces[earlier].strength < @traces[later].strength }
  }

pub fn Memory.new() -> Memory {
  claim result.traces.is_empty()

  Memory { traces: [] }
}

spec fn faded(traces: [Trace]) -> [Trace] {
  traces
    .filter(trace => trace.strength > 1)
    .map(trace => Trace { note: trace.note, strength: max(trace.strength - 1, 1) })
}

// The memory one beat later. A silent beat fades it too, but doesn't break up a phrase.
pub fn Memory.after(self, sound: Note?) -> Memory {
  claim result.traces == match sound {
    some(note) => faded(@traces) + [Trace { note, strength: full_strength }]
    none => faded(@traces)
  }

  // It never remembers a note that it hasn't heard.
  claim every trace in result.traces {
    sound == some(trace.note) or @traces.any(earlier => earlier.note == trace.note)
  }

  var traces = List<Trace>()
  for trace in @traces {
    if trace.strength > 1 {
      traces.push(Trace { note: trace.note, strength: trace.strength - 1 })
    }
  }

  if sound is some(note) { traces.push(Trace { note, strength: full_strength }) }
  Memory { traces }
}

// The note that was heard this many notes ago, where 1 is the latest.
pub fn Memory.recent(self, notes_ago: Int) -> Note? {
  require 1 <= notes_ago <= 2
  claim result
    == if notes_ago <= @traces.size { some(@traces[@traces.size - notes_ago].note) } else { none }

  @traces.get(@traces.size - notes_ago)?.note
}

// Whether the `length` notes before the trace at `at` are the same as the latest `length` notes.
pub spec fn has_same_lead_in(traces: [Trace], at: Int, length: Int) -> Bool {
  length <= at <= traces.size
    and every back in 1..=length { traces[at - back].note == traces[traces.size - back].note }
}

// The places before `end` where `note` followed the same `length` notes as have just been heard.
pub spec fn precedents(traces: [Trace], length: Int, note: Note, end: Int) -> [Int] {
  range_list(0, end).filter(at => traces[at].note == note and has_same_lead_in(traces, at, length))
}

// Counts the times that `note` came after the latest `length` notes. With 0, that's every time.
pub fn Memory.count(self, length: Int, note: Note) -> Count {
  require 0 <= length <= 2
  claim result.times == precedents(@traces, length, note, @traces.size).size
  claim result.strength
    == precedents(@traces, length, note, @traces.size).sum(at => @traces[at].strength)

  var count = Count {}
  for at, trace in @traces {
    invariant count.times == precedents(@traces, length, note, at).size
    invariant count.strength == precedents(@traces, length, note, at).sum(i => @traces[i].strength)

    if trace.note == note and @repeats_lead_in(at, length) {
      count = Count { times: count.times + 1, strength: count.strength + trace.strength }
    }
  }

  count
}

fn Memory.repeats_lead_in(self, at: Int, length: Int) -> Bool {
  if at < length { return false }
  for back in 1..=length {
    if @traces[at - back].note != @traces[@traces.size - back].note { return false }
  }

  true
}
