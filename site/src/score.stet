// The ruler, the water, the gauge and the chart, which scroll sideways together on a narrow screen.
import browser
import page
import ./commands
import ./gauge { Gauge }
import ./laps { LapsAhead }
import ./lookahead
import ./player
import ./ruler { Ruler }
import ./tune { beats_per_bar }
import ./water { Water }

// A beat's width in pixels whenever the score has to scroll.
const narrowest_beat = 32

// As in score.css. Not measuring the score there lets most page tests do without Chromium.
const whole_score_fits = "(width >= 1120px)"

// While this runs, the score stays where the player put it.
action hold_still(then_catch_up: Bool = false) {
  restart if running

  await sleep(8s)
  if then_catch_up and player.is_playing { slide_to_playhead() }
}

// At a slow tempo, the next bar can be too long to wait for.
pub fn hold_after_press() { hold_still(then_catch_up: true) }

// Going back can enter a bar on any of its beats.
live bar_start = player.playhead.map(step => step - step % beats_per_bar)

task follow_playhead {
  restart on @bar_start

  if not hold_still.running and not water.is_pressed { slide_to_playhead() }
}

fn slide_to_playhead() {
  Window.scroll("score", (@bar_start else 0) * narrowest_beat, 0)
}

// A slide that went on would carry other beats under a pointer that has just been pressed.
fn stop_sliding() {
  if Window.matches_media(whole_score_fits) { return }
  score = document.get_element_by_id("score") else return
  score.scroll_to(left: score.scroll_left, behavior: :instant)
}

// The panels can shrink as the loop plays. A page that then got shorter would scroll back, or lose
// its scroll bar, and either moves the water. So it keeps its height until the mouse is let go.
var height_at_press = 0.0

pub live least_page_height = if water.is_pressed { @height_at_press } else { 0.0 }

task measure_page {
  run while water.is_pressed

  @height_at_press = 0.0
  await until player.is_playing
  @height_at_press = page.rect("main")?.height else panic("the page is drawn")
}

pub view Score() {
  <div
    id="score"
    class="score"
    on.pointerdown={hold_still()}
    on.wheel={hold_still()}
    on.keydown={hold_still()}
  >
    <div
      class="sheet"
      style.--beats-width="{tune.step_count * narrowest_beat}px"
      on.pointerdown={stop_sliding()}
    >
      <Ruler/>
      <div on.keydown={commands.take_space(event)} on.keyup={commands.take_space_release(event)}>
        <Water/>
        <Gauge/>
        if lookahead.is_shown { <LapsAhead/> }
      </div>
    </div>
  </div>
}
