// The panel that opens up a prediction: the picked cell's, the marked beat's or the playhead's.
import extra/data_table
import widgets/tabs
import ./clam { Hearing }
import ./editor
import ./gauge { summary }
import ./lookahead
import ./memory { Count }
import ./notes { Note }
import ./plan
import ./player
import ./prediction { Prediction, points_after_one, points_after_two }
import ./tally { Tally, in_wholes, tallies }
import ./tune { moment_name, place_name, step_at }

table Occasion | at_mark: Str | at_playhead: Str {
  last         | "Last time"  | "Just heard"
  next         | "Next time"  | "Up next"
  picked       | "Picked"     | "Picked"
}

pub view Counts() {
  var at_mark = Occasion.next
  var at_playhead = Occasion.last

  live last_step = plan.marked else player.playhead else 0
  live last = player.past.get(@last_step)
  live chosen = if plan.marked is none { @at_playhead } else { @at_mark }
  live occasion = if @last is none { Occasion.next } else { @chosen }
  live step = if @occasion == :last { @last_step } else { plan.marked else step_at(player.now) }
  live place = lookahead.picked.map(time => moment_name(time)) else place_name(@step)
  live hearing = if lookahead.picked is some(time) and lookahead.chart.at(time) is some(cell) {
    cell.hearing
  } else if @occasion == :last and @last is some(heard) {
    heard
  } else {
    player.forecast.at(@step)
  }

  // A picked cell has just one occasion, and leaves the choice between the others as it was.
  live is_picked = lookahead.picked is not none
  live occasions: List<Occasion> = if @is_picked { [:picked] } else { [:last, :next] }

  fn choose(occasion: Occasion) {
    if occasion == :picked { return }
    if plan.marked is none { @at_playhead = occasion } else { @at_mark = occasion }
  }

  <section class="panel counts" aria-label="The clam's counts">
    <header>
      <h2>"What it expects"</h2>
      <tabs.Tabs
        id="occasion"
        aria-label="Which prediction"
        items={@occasions}
        selected={if @is_picked { :picked } else { @occasion }}
        disabled={if @last is none and not @is_picked { [0] } else { [] }}
        on.select={choose(value)}
      >
        view label(item) {
          if plan.marked is none { {item.at_playhead} } else { {item.at_mark} }
        }
      </tabs.Tabs>
    </header>
    <tabs.Panel id="occasion">
      <p class="subject">"{@place}: {summary(@hearing)}"</p>
      <Workings hearing={@hearing}/>
    </tabs.Panel>
  </section>
}

fn columns_for(prediction: Prediction) -> List<data_table.Column> {
  last = prediction.last?.label else "one"
  last_two = prediction.second_last.map(note => "{note.label} {last}") else "two"
  [
    data_table.column("note", "Note", sortable: false),
    data_table.column("after_two.strength", "After {last_two}", sortable: false),
    data_table.column("after_one.strength", "After {last}", sortable: false),
    data_table.column("anywhere.strength", "Anywhere", sortable: false),
    data_table.column("points", "Points", sortable: false),
    data_table.column("chance", "Chance"),
  ]
}

view Workings(hearing: Hearing) {
  live rows = tallies(hearing, editor.tune.scale)
  live table = data_table.table(@rows, row => row.note.name, columns_for(hearing.prediction))

  <data_table.Table table={@table} label="Counts" cards={false} class="tallies">
    view cell(row, field) {
      <Cell row={row} field={field} is_played={hearing.sound == row.note}/>
    }
  </data_table.Table>
  <p class="footnote">
    "“1.50 of 2” means heard twice, and faded to 1.50. "
    "A note gets 1 point, plus {points_after_two}, {points_after_one} and 1 times its three counts. "
    "All {Note.all.size} notes of the octave share "
    <b>{in_wholes(hearing.prediction.total_points(), 1)}</b>
    " points."
  </p>
}

view Cell(row: Tally, field: Str, is_played: Bool) {
  match field {
    "note" => <b class.played={is_played}>{row.note.label}</b>
    "after_two.strength" => <Faded count={row.after_two}/>
    "after_one.strength" => <Faded count={row.after_one}/>
    "anywhere.strength" => <Faded count={row.anywhere}/>
    "points" => "{in_wholes(row.points, 1)}"
    else => <span class="chance" style.--share="{row.chance.round_to(1)}%">
      "{row.chance.to_fixed(1)}%"
    </span>
  }
}

view Faded(count: Count) {
  if count.times == 0 {
    <small>"0"</small>
  } else {
    "{in_wholes(count.strength, 2)} "
    <small>"of {count.times}"</small>
  }
}
