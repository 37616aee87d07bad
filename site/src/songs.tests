import ./clam { Mood, mood_at }
import ./performance { Performance }

// The lap, step and earlier mood of each snap, on laps 1 to 8. Lap 0 is all new to the clam.
fn snaps_in(song: Song) -> List<(Int, Int, Mood)> {
  piece = song.piece()
  var performance = Performance {}, snaps = List<(Int, Int, Mood)>()
  for time in 0..9 * step_count {
    (hearing, later) = performance.next(piece.tune, piece.threshold)
    if hearing.reaction == :snap and time >= step_count {
      snaps.push((time / step_count, time % step_count, mood_at(hearing.ease_before)))
    }

    performance = later
  }

  snaps
}

test "each song does what its blurb says" {
  expect snaps_in(:lagoon).is_empty()
  expect snaps_in(:ambush) == [(2, 22, :bored), (6, 22, :asleep)]
  expect snaps_in(:night_dive).map(snap => snap.1) == [8, 20, 14, 28, 8, 20, 14, 28]
  expect snaps_in(:hiccup).map(snap => snap.1) == List.filled(8, 26)
  expect Song.empty.piece().tune == Tune {}
}
