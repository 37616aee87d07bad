// The chart under the strip, which has a row for each of the laps ahead.
import browser
import extra/data_table/cells
import ./chart { laps_shown }
import ./lookahead
import ./player
import ./summaries { summary }
import ./tune {
  Time, bar_count, beats_per_bar, lap_at, moment_name, next_arrival, step_at, step_count,
}

// Only the claims below need these.
import ./editor
import ./pearls
import ./speaker

live first_lap = lap_at(player.now)

var last_focused: Time = 0

// The one cell that the Tab key stops at. Once its lap is out of the chart, it's that beat's next.
live cursor: Time = if @first_lap <= lap_at(@last_focused) < @first_lap + laps_shown {
  @last_focused
} else {
  next_arrival(step_at(@last_focused), player.now)
}

fn move_cursor(event: KeyEvent) {
  move = cells.move_for(event.key, event.ctrl or event.meta, false) else return
  event.prevent_default()
  here = cells.Cell { line: lap_at(@cursor) - @first_lap, column: step_at(@cursor) }
  there = here.after(move, cells.Cell { line: laps_shown - 1, column: step_count - 1 }, laps_shown)
  Window.focus("cell-{(@first_lap + there.line) * step_count + there.column}")
}

// The chart is left with the focus when the lap that had it goes. The player may have scrolled
// away by then, and mustn't be pulled back on every lap.
fn pass_focus_on() {
  if document.get_element_by_id("cell-{@cursor}") is some(cell) { cell.focus(prevent_scroll: true) }
}

pub view LapsAhead() {
  // Moving about the chart and picking in it only read the clam and the piece, and are silent. The
  // exceptions are live values, which can't change anything.
  claim never uses player.session except [player.now, lookahead.chart]
  claim never uses player.toggle except [lookahead.chart]
  claim never uses editor.saved except [lookahead.chart]
  claim never uses speaker.Speaker except [lookahead.chart]
  claim never uses pearls.hoard except [lookahead.chart]

  <div
    class="chart"
    role="group"
    aria-label="The next twelve laps"
    tabindex="-1"
    on.focus={pass_focus_on()}
    on.keydown={move_cursor(event)}
  >
    <div class="headings" aria-hidden="true">
      <div class="figures"><span>"Lap"</span><span>"Snaps"</span><span>"Asleep"</span></div>
      for bar in 0..bar_count { <span class="bar-name">"Bar {bar + 1}"</span> }
    </div>
    for lap in @first_lap..@first_lap + laps_shown { <Lap lap={lap}/> }
  </div>
}

view Lap(lap: Int) {
  live totals = lookahead.chart.totals(lap)
  live snaps = @totals.snaps.with_noun("snap", "snaps")
  live asleep = @totals.asleep.with_noun("beat", "beats")

  <div class="lap-row" role="group" aria-label="Lap {lap + 1}: {@snaps}, {@asleep} asleep">
    <div class="figures" aria-hidden="true">
      <b class="lap-number">{lap + 1}</b>
      <span class="snaps" class.any={@totals.snaps > 0}>{@totals.snaps}</span>
      <span class="naps" class.any={@totals.asleep > 0}>{@totals.asleep}</span>
    </div>
    for step in 0..step_count { <CellButton time={lap * step_count + step}/> }
  </div>
}

view CellButton(time: Time) {
  live cell = lookahead.chart.at(time)
  live name = "{moment_name(time)}: {@cell.map(cell => summary(cell.hearing)) else "played"}"
  live is_visit = @cell?.is_visit == true
  live is_asleep = @cell?.leaves_it_asleep() == true
  live is_cursor = @cursor == time
  live is_picked = lookahead.picked == time

  <button
    id="cell-{time}"
    class="cell plain"
    class.downbeat={time % beats_per_bar == 0}
    class.blank={@cell is none}
    class.asleep={@is_asleep}
    aria-label={@name}
    aria-description={description(@is_visit, @is_asleep)}
    aria-pressed={@is_picked}
    aria-disabled={@cell is none}
    data-tip={if @cell is none { none } else { some(@name) }}
    tabindex={if @is_cursor { 0 } else { -1 }}
    on.focus={@last_focused = time}
    on.click={lookahead.toggle_pick(time)}
  >
    if @cell is some(cell) { <span class="sign is-{cell.hearing.reaction.name}"></span> }
    if @is_visit { <span class="lamp"></span> }
  </button>
}

table description(is_visit: Bool, is_asleep: Bool) -> Str? {
  true  | true  => "A lantern fish visits, and the clam sleeps"
  true  | false => "A lantern fish visits"
  false | true  => "The clam sleeps"
  false | false => none
}

// The chart's part of the legend. Its colors are the strip's, which the rest explains.
pub view ChartLegend() {
  <ul>
    <li><span class="swatch"><span class="sign is-rest"></span></span>"A rest"</li>
    <li><span class="swatch"><span class="lamp"></span></span>"A lantern fish visits"</li>
    <li><span class="swatch asleep"></span>"The clam sleeps"</li>
  </ul>
}
