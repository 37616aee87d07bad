test "steps are named by bar and beat" {
  expect [0, 6, 31].map(step => place_name(step))
    == ["Bar 1, beat 1", "Bar 2, beat 3", "Bar 8, beat 4"]
}

test "a beat holds one regular fish, which sounds in the tune's scale" {
  var tune = Tune { scale: :minor }
  tune.add_fish(5, 0)
  tune.add_fish(5, 2)
  expect not tune.has_fish(5, 0)
  expect [4, 5, 37].map(time => tune.sound_at(time)) == [none, Note.e_flat, Note.e_flat]
  tune.remove_fish(5, 3)
  expect tune.has_fish(5, 2)
  tune.remove_fish(5, 2)
  expect tune == Tune { scale: :minor }
}

test "a lantern fish stands in for the regular fish on its own laps" {
  var tune = Tune {}
  tune.add_fish(5, 0)
  tune.plant(37, 6, 3)
  expect List.filled_by(6, lap => tune.degree_at(lap * 32 + 5)) == [0, 6, 0, 0, 6, 0]
  tune.remove_fish(5, 6)
  expect tune.beats[5] == Beat { fish: 0 }
}

test "a lantern fish comes on one lap in its period, whichever lap it starts on" {
  (first_lap, period, laps) = each(
    (0, 2, "x.x.x.x.x"),
    (1, 2, ".x.x.x.x."),
    (0, 3, "x..x..x.."),
    (4, 3, ".x..x..x."),
    (2, 3, "..x..x..x"),
    (8, 4, "x...x...x"),
    (1, 4, ".x...x..."),
    (2, 4, "..x...x.."),
    (1_000_003, 4, "...x...x."),
  )
  step = each(0, 31)
  var tune = Tune {}
  tune.plant(first_lap * 32 + step, 6, period)
  heard = List.filled_by(9, lap => if tune.sound_at(lap * 32 + step) == Note.b { "x" } else { "." })
  expect heard.join("") == laps
}

test "planting a regular fish sends the lantern fish away" {
  var tune = Tune {}
  tune.plant(5, 6, 2)
  tune.plant(5, 3, none)
  expect tune.beats[5] == Beat { fish: 3 }
}

test "a bar is copied with its rests, and without its lantern fish" {
  var tune = Tune {}
  tune.add_fish(4, 1)
  tune.add_fish(7, 2)
  tune.plant(5, 6, 2)
  tune.add_fish(29, 7)
  tune.copy_bar(1, 7)
  expect tune.beats[28..] == [Beat { fish: 1 }, Beat {}, Beat {}, Beat { fish: 2 }]
  tune.clear_bar(1)
  expect tune.beats[..28].all(beat => beat == Beat {})
}

test "drawing or copying a fish onto a lantern fish's spot doesn't make its note sound on every lap" {
  var tune = Tune {}
  tune.add_fish(1, 6)
  tune.plant(5, 6, 2)
  if each(true, false) { tune.add_fish(5, 6) } else { tune.copy_bar(0, 1) }
  expect [5, 37].map(time => tune.degree_at(time)) == [6, none]
}

test "a fish that's hidden by a lantern fish isn't copied, and is back once the lantern fish goes" {
  var tune = Tune {}
  tune.add_fish(5, 6)
  tune.plant(5, 6, 2)
  tune.copy_bar(1, 2)
  expect tune.beats[9] == Beat {}
  tune.remove_fish(5, 6)
  expect [5, 37].map(time => tune.degree_at(time)) == [6, 6]
}
