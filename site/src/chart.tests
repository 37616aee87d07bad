import ./performance { played_until }
import ./songs { Song }

fn chart_of(song: Song, beats: Int) -> Chart {
  tune = song.piece().tune
  Chart(played_until(beats, tune), tune, 16)
}

fn all_totals(chart: Chart) -> List<Totals> {
  List.filled_by(12, row => chart.totals(lap_at(chart.start) + row))
}

test "Ambush snaps at its lantern fish, and lulls the clam to sleep in between" {
  chart = chart_of(:ambush, 0)
  expect all_totals(chart).map(lap => lap.snaps) == [5, 0, 1, 0, 0, 0, 1, 0, 0, 0, 1, 0]
  expect all_totals(chart).map(lap => lap.asleep) == [0, 0, 0, 0, 18, 32, 22, 0, 18, 32, 22, 0]

  visits = List.filled_by(384, time => time).filter(time => chart.at(time)?.is_visit == true)
  expect visits == [86, 214, 342]
  expect visits.filter_map(time => chart.at(time)?.hearing.surprise()).map(odds => odds.text())
    == ["456.4", "507.8", "507.8"]
}

test "the chart begins at the next beat, and ends with the twelfth lap" {
  (beats, last) = each((0, 383), (31, 383), (32, 415), (90, 447))
  chart = chart_of(:ambush, beats)
  expect chart.at(beats - 1) is none and chart.at(beats) is not none
  expect chart.at(last) is not none and chart.at(last + 1) is none
}

test "a lap's totals leave out the beats that have been played" {
  (beats, lap, snaps, asleep) = each((86, 2, 1, 0), (87, 2, 0, 0), (170, 5, 0, 22), (213, 6, 1, 1))
  expect chart_of(:ambush, beats).totals(lap) == Totals { snaps, asleep }
}
