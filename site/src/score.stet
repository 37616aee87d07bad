// The ruler, the water, the gauge and the chart, which scroll sideways together on a narrow screen.
import browser
import ./commands
import ./gauge { Gauge }
import ./laps { LapsAhead }
import ./lookahead
import ./player
import ./ruler { Ruler }
import ./tune { beats_per_bar }
import ./water { Water }

// A beat's width in pixels whenever the score has to scroll.
const narrowest_beat = 32

// As in score.css. Not measuring the score there lets most page tests do without Chromium.
const whole_score_fits = "(width >= 1120px)"

// While this runs, the score stays where the player put it.
action hold_still() {
  restart if running

  await sleep(8s)
}

// Going back can enter a bar on any of its beats.
live bar_start = player.playhead.map(step => step - step % beats_per_bar)

task follow_playhead {
  restart on @bar_start

  if not hold_still.running {
    Window.scroll("score", (@bar_start else 0) * narrowest_beat, 0)
  }
}

// A slide that went on would carry other beats under a pointer that has just been pressed.
fn stop_sliding() {
  if Window.matches_media(whole_score_fits) { return }
  score = document.get_element_by_id("score") else return
  score.scroll_to(left: score.scroll_left, behavior: :instant)
}

pub view Score() {
  <div
    id="score"
    class="score"
    on.pointerdown={hold_still()}
    on.wheel={hold_still()}
    on.keydown={hold_still()}
  >
    <div
      class="sheet"
      style.--beats-width="{tune.step_count * narrowest_beat}px"
      on.pointerdown={stop_sliding()}
    >
      <Ruler/>
      <div on.keydown={commands.take_space(event)} on.keyup={commands.take_space_release(event)}>
        <Water/>
        <Gauge/>
        if lookahead.is_shown { <LapsAhead/> }
      </div>
    </div>
  </div>
}
