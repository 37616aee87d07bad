// The strip under the water, which shows how surprising each beat is, and is where one is marked.
import ./editor
import ./plan
import ./player
import ./prediction { Surprise }
import ./summaries { summary }
import ./tune { Step, beats_per_bar, lap_at, next_arrival, place_name, step_count }

// The scale is logarithmic, and reaches the top at a surprise of 2^8.
const doublings_shown = 8.0

// How far up the strip a surprise is, in percent.
fn height_of(surprise: Surprise) -> F64 {
  min((F64(surprise.tenths) / 10.0).log2() / doublings_shown * 100.0, 100.0).round_to(1)
}

expect [10, 160, 2560, 99999].map(tenths => height_of(Surprise { tenths }))
  == [0.0, 50.0, 100.0, 100.0]

fn move_mark(from: Step, event: KeyEvent) {
  across = match event.key {
    "ArrowLeft" => -1
    "ArrowRight" => 1
    else => return
  }

  event.prevent_default()
  step = (from + across).floor_mod(step_count)
  plan.mark(step)
  Window.focus("moment-{step}")
}

pub view Strip() {
  live threshold = Surprise { tenths: 10 * editor.threshold }

  <div class="strip" role="group" aria-label="Surprise">
    <span class="title">"Surprise"</span>
    for step in 0..step_count { <Moment step={step}/> }
    <div class="threshold" style.bottom="{height_of(@threshold)}%"></div>
  </div>
}

view Moment(step: Step) {
  live next = player.forecast.at(step)
  live is_marked = plan.marked == step

  // An open tooltip keeps its words while the loop plays on, so it can't just say "next time".
  live lap = lap_at(next_arrival(step, player.now)) + 1

  <button
    id="moment-{step}"
    class="moment plain"
    class.downbeat={step % beats_per_bar == 0}
    class.lit={player.playhead == step}
    aria-label="Mark {place_name(step).lower_ascii()}"
    aria-pressed={@is_marked}
    data-tip="On lap {@lap}: {summary(@next)}"
    tabindex={if (plan.marked else 0) == step { 0 } else { -1 }}
    on.click={plan.mark(if @is_marked { none } else { step })}
    on.keydown={move_mark(step, event)}
  >
    if @next.surprise() is some(surprise) {
      <span class="next is-{@next.reaction.name}" style.height="{height_of(surprise)}%"></span>
    }
    if player.past.get(step) is some(last) and last.surprise() is some(surprise) {
      <span class="last is-{last.reaction.name}" style.bottom="{height_of(surprise)}%"></span>
    }
  </button>
}

pub view Legend(children: view()) {
  <div class="legend">
    <ul>
      <li><span class="swatch-next"></span>"Next time around"</li>
      <li><span class="swatch-last"></span>"Last time"</li>
      <li><span class="swatch-threshold"></span>"It snaps above {editor.threshold}"</li>
    </ul>
    <ul>
      <li><span class="swatch-color is-relax"></span>"Green is calm"</li>
      <li><span class="swatch-color is-flinch"></span>"Yellow is a flinch"</li>
      <li><span class="swatch-color is-snap"></span>"Red is a snap"</li>
    </ul>
    children()
  </div>
}
