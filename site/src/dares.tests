import ./memory { Memory }
import ./prediction { predict }

// What the last of these snaps earns.
fn earned_by(
  snaps: [(Time, Note)],
  marked: Step? = none,
  ease_before: clam.Ease = 100,
) -> List<Dare> {
  var judge = Judge(), met = List<Dare>()
  for (time, note) in snaps {
    hearing = Hearing { prediction: predict(Memory()), sound: note, reaction: :snap, ease_before }
    met = judge.watch(time, hearing, :shut, marked)
  }

  met
}

test "a snap has to be on the mark, or in the clam's sleep, to count as that" {
  expect earned_by([(37, :b)], marked: 5) == [:on_the_mark]
  expect earned_by([(37, :b)], marked: 6, ease_before: 239).is_empty()
  expect earned_by([(37, :b)], ease_before: 240) == [:rude_awakening]
}

test "an old trick is the same note on the same beat, after a lap off" {
  expect earned_by([(5, :b), (69, :b)]) == [:old_trick]
  expect earned_by([(5, :b), (37, :b), (69, :b)]).is_empty()
  expect earned_by([(5, :b), (69, :a)]).is_empty()
  expect earned_by([(5, :b), (70, :b)]).is_empty()
}

test "a snap has had its lap off even if another note snapped in its place" {
  expect earned_by([(5, :b), (37, :a), (69, :b)]) == [:old_trick]
}

test "a hat trick is within one lap, and the first doesn't count" {
  expect earned_by([(32, :b), (40, :a), (63, :d)]) == [:hat_trick]
  expect earned_by([(33, :b), (40, :a), (64, :d)]).is_empty()
  expect earned_by([(0, :b), (8, :a), (31, :d)]).is_empty()
}

// Each lap has a rest, an A or a B on each of three beats, and every note snaps.
type Choice = Int where 0 <= it <= 2

test "the dares that look back agree with a search of all the snaps so far" (
  laps: List<[Choice; 3]>,
) {
  var snaps = List<(Time, Note)>()
  for lap, choices in laps {
    for step, choice in choices {
      if choice == 0 { continue }
      (time, note) = (lap * 32 + step, if choice == 1 { Note.a } else { Note.b })
      has_snapped = snaps.any(((then, heard)) => then % 32 == step and heard == note)
      has_rested = lap > 0 and not snaps.has((time - 32, note))
      snaps.push((time, note))

      met = earned_by(snaps)
      expect met.has(:old_trick) == (has_snapped and has_rested)
      expect met.has(:hat_trick) == (lap > 0 and snaps.count(snap => snap.0 / 32 == lap) == 3)
    }
  }
}
