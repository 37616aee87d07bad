// The ruler, the water, the gauge and the chart, which scroll sideways together on a narrow screen.
import ./commands
import ./gauge { Gauge }
import ./laps { LapsAhead }
import ./lookahead
import ./player
import ./ruler { Ruler }
import ./tune { beats_per_bar }
import ./water { Water }

// A beat's width in pixels whenever the score has to scroll.
const narrowest_beat = 32

// While this runs, the score stays where the player put it.
action hold_still() {
  restart if running

  await sleep(8s)
}

// Going back can enter a bar on any of its beats.
live bar_start = player.playhead.map(step => step - step % beats_per_bar)

task follow_playhead {
  restart on @bar_start

  if not hold_still.running {
    Window.scroll("score", (@bar_start else 0) * narrowest_beat, 0)
  }
}

pub view Score() {
  <div
    id="score"
    class="score"
    on.pointerdown={hold_still()}
    on.wheel={hold_still()}
    on.keydown={hold_still()}
  >
    <div class="sheet" style.--beats-width="{tune.step_count * narrowest_beat}px">
      <Ruler/>
      <div on.keydown={commands.take_space(event)}>
        <Water/>
        <Gauge/>
        if lookahead.is_shown { <LapsAhead/> }
      </div>
    </div>
  </div>
}
