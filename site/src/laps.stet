// The chart under the strip, which has a row for each of the laps ahead.
import ./chart { laps_shown }
import ./gauge { summary }
import ./lookahead
import ./player
import ./tune { Time, bar_count, beats_per_bar, lap_at, moment_name, step_count }

live first_lap = lap_at(player.now)

pub view LapsAhead() {
  <div class="chart" role="group" aria-label="The next twelve laps">
    <div class="headings" aria-hidden="true">
      <div class="figures"><span>"Lap"</span><span>"Snaps"</span><span>"Asleep"</span></div>
      for bar in 0..bar_count { <span class="bar-name">"Bar {bar + 1}"</span> }
    </div>
    for lap in @first_lap..@first_lap + laps_shown { <Lap lap={lap}/> }
  </div>
}

view Lap(lap: Int) {
  live totals = lookahead.chart.totals(lap)
  live snaps = @totals.snaps.with_noun("snap", "snaps")
  live asleep = @totals.asleep.with_noun("beat", "beats")

  <div class="lap-row" role="group" aria-label="Lap {lap + 1}: {@snaps}, {@asleep} asleep">
    <div class="figures" aria-hidden="true">
      <b class="lap-number">{lap + 1}</b>
      <span class="snaps" class.any={@totals.snaps > 0}>{@totals.snaps}</span>
      <span class="naps" class.any={@totals.asleep > 0}>{@totals.asleep}</span>
    </div>
    for step in 0..step_count { <CellButton time={lap * step_count + step}/> }
  </div>
}

view CellButton(time: Time) {
  live cell = lookahead.chart.at(time)
  live name = "{moment_name(time)}: {@cell.map(cell => summary(cell.hearing)) else "played"}"
  live is_visit = @cell?.is_visit == true
  live is_asleep = @cell?.leaves_it_asleep() == true

  <button
    id="cell-{time}"
    class="cell plain"
    class.downbeat={time % beats_per_bar == 0}
    class.blank={@cell is none}
    class.asleep={@is_asleep}
    aria-label={@name}
    aria-description={description(@is_visit, @is_asleep)}
    aria-disabled={@cell is none}
    data-tip={if @cell is none { none } else { some(@name) }}
  >
    if @cell is some(cell) { <span class="sign is-{cell.hearing.reaction.name}"></span> }
    if @is_visit { <span class="lamp"></span> }
  </button>
}

table description(is_visit: Bool, is_asleep: Bool) -> Str? {
  true  | true  => "A lantern fish visits, and the clam sleeps"
  true  | false => "A lantern fish visits"
  false | true  => "The clam sleeps"
  false | false => none
}

// The chart's part of the legend. Its colors are the strip's, which the rest explains.
pub view ChartKeys() {
  <ul>
    <li><span class="key"><span class="sign is-rest"></span></span>"A rest"</li>
    <li><span class="key"><span class="lamp"></span></span>"A lantern fish visits"</li>
    <li><span class="key asleep"></span>"The clam sleeps"</li>
  </ul>
}
