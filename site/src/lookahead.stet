// Whether the chart of the laps ahead is shown, what's in it, and which of its cells is picked.
import ./chart { Chart }
import ./editor
import ./player
import ./tune { Time }

pub var is_shown = false

pub live chart = Chart(player.so_far, editor.tune, editor.current.threshold)

var last_picked: Time? = none

// A pick lapses once its beat has been played.
pub live picked: Time? = if @last_picked is some(time) and time >= player.now { time } else { none }

// The panels that follow the pick rely on this.
tested claim if @picked is some(time) { @is_shown and @chart.at(time) is not none }

pub fn toggle() {
  @is_shown = not @is_shown
  drop_pick()
}

pub fn toggle_pick(time: Time) {
  if time < player.now { return }
  @last_picked = if @picked == time { none } else { time }
}

pub fn drop_pick() { @last_picked = none }
