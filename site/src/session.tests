import ./songs { Song }

type Stretch = play(song: Song, threshold: Threshold, beats: Step) | go_back(times: Step)

// The plain way to go back is to keep the whole session as it was after every beat.
test "going back brings the very session that there was a bar ago" (stretches: List<Stretch>) {
  set_time_limit(120s)
  var session = Session(), kept: List<Session> = [Session()]
  for stretch in stretches[..min(stretches.size, 12)] {
    match stretch {
      :play(song, threshold, beats) => for _ in 0..beats {
        _ = session.play(song.piece().tune, threshold, none)
        kept.push(session)
      }
      :go_back(times) => for _ in 0..times % 4 {
        session.go_back()
        kept.truncate(max(kept.size - 4, 1))
        expect session == kept[kept.size - 1]
      }
    }
  }
}

test "it goes all the way back, past what the clam has forgotten and every change of piece" {
  set_time_limit(120s)
  var session = Session(), kept = List<Session>()
  for time in 0..each(288, 289, 290, 291) {
    kept.push(session)
    _ = session.play(Song.all[time / 23 % 5].piece().tune, 4 + time % 61, none)
  }

  while session.now() > 0 {
    until = max(session.now() - 4, 0)
    session.go_back()
    expect session == kept[until]
  }

  session.go_back()
  expect session == Session()
}
