// Whether the chart of the laps ahead is shown, what's in it, and which of its cells is picked.
import ./chart { Chart }
import ./editor
import ./notes { Degree }
import ./player
import ./trial { Trial }
import ./tune { Period, Time, step_at }

// Only the claims below need these.
import ./pearls
import ./speaker

pub var is_shown = false

pub live chart = Chart(player.so_far, editor.tune, editor.threshold)

var last_picked: Time? = none

// A pick lapses once its beat has been played.
pub live picked: Time? = if @last_picked is some(time) and time >= player.now { time } else { none }

// The panels that follow the pick rely on this.
tested claim if @picked is some(time) { @is_shown and @chart.at(time) is not none }

pub fn toggle() {
  claim never uses player.session
  claim never uses player.toggle
  claim never uses editor.saved
  claim never uses speaker.Speaker
  claim never uses pearls.hoard

  @is_shown = not @is_shown
  drop_pick()
}

pub fn toggle_pick(time: Time) {
  if time < player.now { return }
  @last_picked = if @picked == time { none } else { time }
}

pub fn drop_pick() { @last_picked = none }

// What `place_lantern_fish` would make of the picked cell.
pub fn try_lantern_fish(degree: Degree, period: Period) -> Trial? {
  trial.lantern_fish(player.so_far, editor.tune, editor.threshold, try @picked, degree, period)
}

pub fn place_lantern_fish(degree: Degree, period: Period) {
  time = @picked else return
  editor.change(it => it.plant(time, degree, period))
}

pub fn remove_lantern_fish() {
  time = @picked else return
  editor.change(it => it.remove_lantern_fish(step_at(time)))
}
