// The panel that opens up a prediction: the picked cell's, the marked beat's or the playhead's.
import extra/data_table
import widgets/tabs
import ./clam { Hearing }
import ./editor
import ./lookahead
import ./memory { Count }
import ./notes { Note }
import ./plan
import ./player
import ./prediction { Prediction, points_after_one, points_after_two }
import ./summaries { summary }
import ./tally { Tally, in_wholes, tallies }
import ./tune { Step, Time, moment_name, place_name, step_at }

type Source = pick | mark | playhead

// A pick comes before the mark, and the mark before the playhead.
live source: Source = match (lookahead.picked, plan.marked) {
  (some(_), _) => :pick
  (none, some(_)) => :mark
  (none, none) => :playhead
}

// Each source has its own row of tabs.
table Tab    | source: Source | label: Str {
  picked     | :pick          | "Picked"
  last_time  | :mark          | "Last time"
  next_time  | :mark          | "Next time"
  just_heard | :playhead      | "Just heard"
  up_next    | :playhead      | "Up next"
}

// A beat's name, and its prediction.
data Subject { place: Text, hearing: Hearing }

// What a tab shows. It's none if there's no such beat yet, as when the mark's hasn't been played.
fn subject_of(tab: Tab) -> Subject? {
  match tab {
    :picked => charted_at(try lookahead.picked)
    :last_time => heard_at(try plan.marked)
    :next_time => forecast_at(try plan.marked)
    :just_heard => heard_at(try player.playhead)
    :up_next => forecast_at(step_at(player.now))
  }
}

fn charted_at(time: Time) -> Subject? {
  Subject { place: moment_name(time), hearing: try lookahead.chart.at(time)?.hearing }
}

fn heard_at(step: Step) -> Subject? {
  Subject { place: place_name(step), hearing: try player.past.get(step) }
}

fn forecast_at(step: Step) -> Subject {
  Subject { place: place_name(step), hearing: player.forecast.at(step) }
}

pub view Counts() {
  // Each row keeps its own choice while another row is shown.
  var chosen = Map.of([Tab.picked, :next_time, :just_heard], tab => (tab.source, tab))

  live row = Tab.all.filter(tab => tab.source == @source)
  live enabled = @row.filter(tab => subject_of(tab) is not none)
  live disabled = @row.filter_map(tab => if @enabled.has(tab) { none } else { @row.find(tab) })
  live selected = if @enabled.has(@chosen[@source]) { @chosen[@source] } else { @enabled[0] }
  live subject = subject_of(@selected) else panic("an enabled tab has a subject")

  <section class="panel counts" aria-label="The clam's counts">
    <header>
      <h2>"What it expects"</h2>
      <tabs.Tabs
        id="prediction"
        aria-label="Which prediction"
        items={@row}
        selected={@selected}
        disabled={@disabled}
        on.select={@chosen[value.source] = value}
      >
        view label(tab) { {tab.label} }
      </tabs.Tabs>
    </header>
    <tabs.Panel id="prediction">
      <p class="subject">"{@subject.place}: {summary(@subject.hearing)}"</p>
      <Workings hearing={@subject.hearing}/>
    </tabs.Panel>
  </section>
}

fn columns_for(prediction: Prediction) -> List<data_table.Column> {
  last = prediction.last?.label else "one"
  last_two = prediction.second_last.map(note => "{note.label} {last}") else "two"
  [
    data_table.column("note", "Note", sortable: false),
    data_table.column("after_two.strength", "After {last_two}", sortable: false),
    data_table.column("after_one.strength", "After {last}", sortable: false),
    data_table.column("anywhere.strength", "Anywhere", sortable: false),
    data_table.column("points", "Points", sortable: false),
    data_table.column("chance", "Chance"),
  ]
}

view Workings(hearing: Hearing) {
  live rows = tallies(hearing, editor.tune.scale)
  live table = data_table.table(@rows, row => row.note.name, columns_for(hearing.prediction))

  <data_table.Table table={@table} label="Counts" cards={false} class="tallies">
    view cell(row, field) {
      <Cell row={row} field={field} is_played={hearing.sound == row.note}/>
    }
  </data_table.Table>
  <p class="footnote">
    "“1.50 of 2” means heard twice, and faded to 1.50. "
    "A note gets 1 point, plus {points_after_two}, {points_after_one} and 1 times its three counts. "
    "All {Note.all.size} notes of the octave share "
    <b>{in_wholes(hearing.prediction.total_points(), 1)}</b>
    " points."
  </p>
}

view Cell(row: Tally, field: Str, is_played: Bool) {
  match field {
    "note" => <b class.played={is_played}>{row.note.label}</b>
    "after_two.strength" => <Faded count={row.after_two}/>
    "after_one.strength" => <Faded count={row.after_one}/>
    "anywhere.strength" => <Faded count={row.anywhere}/>
    "points" => "{in_wholes(row.points, 1)}"
    else => <span class="chance" style.--share="{row.chance.round_to(1)}%">
      "{row.chance.to_fixed(1)}%"
    </span>
  }
}

view Faded(count: Count) {
  if count.times == 0 {
    <small>"0"</small>
  } else {
    "{in_wholes(count.strength, 2)} "
    <small>"of {count.times}"</small>
  }
}
