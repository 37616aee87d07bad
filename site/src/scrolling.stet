// When the score may move. In a narrow window it slides along to follow the playhead, but it
// mustn't fight the player's own scrolling, or carry other beats under a mouse that's down.
import browser
import page
import ./player
import ./tune { beats_per_bar, step_count }

// A beat's width in pixels whenever the score has to scroll.
const narrowest_beat = 32

// As in scrolling.css. Not measuring the score there lets most page tests do without Chromium.
const whole_score_fits = "(width >= 1120px)"

const time_held = 8s

// Why the score is staying where it is.
type Hold =
  // The mouse is down in the water. This lasts until it's let go, whatever else happens.
  | mouse_down
  // It was let go less than `time_held` ago. After that, a playing loop's score catches up at once,
  // since at a slow tempo the next bar can be too long to wait for.
  | mouse_let_go
  // The wheel, a finger, a key or any other press was used in the score less than `time_held` ago.
  // After that, the score waits for the next bar.
  | just_used

// The score slides only while this is none.
var hold: Hold? = none

pub fn press_water() {
  hold_for_a_while.stop()
  @hold = :mouse_down
}

pub fn release_water() {
  hold_for_a_while(:mouse_let_go)
  @least_page_height = 0.0
}

fn use_score() {
  if @hold != :mouse_down { hold_for_a_while(:just_used) }
}

action hold_for_a_while(reason: Hold) {
  restart if running

  @hold = reason
  await sleep(time_held)
  @hold = none
  if reason == :mouse_let_go and player.is_playing { slide_to_playhead() }
}

// Going back can enter a bar on any of its beats.
live bar_start = player.playhead.map(step => step - step % beats_per_bar)

task follow_playhead {
  restart on @bar_start

  if @hold is none { slide_to_playhead() }
}

fn slide_to_playhead() {
  Window.scroll("score", (@bar_start else 0) * narrowest_beat, 0)
}

// A hold only keeps new slides from starting. One that's under way would go on, and carry other
// beats under a pointer that has just been pressed.
fn stop_sliding() {
  if Window.matches_media(whole_score_fits) { return }
  score = document.get_element_by_id("score") else return
  score.scroll_to(left: score.scroll_left, behavior: :instant)
}

// The panels can shrink as the loop plays. A page that then got shorter would scroll back, or lose
// its scroll bar, and either moves the water. So the page keeps this height while the mouse is
// down.
pub var least_page_height = 0.0

task keep_page_height {
  run while @hold == :mouse_down

  await until player.is_playing
  @least_page_height = page.rect("main")?.height else panic("the page is drawn")
}

// The scroll bar is part of the outer element, and the beats are in the inner one. A press on
// either holds the score, but only one on the beats stops a slide, which leaves the bar to the
// browser.
pub view Scroller(children: view()) {
  <div
    id="score"
    class="score"
    on.pointerdown={use_score()}
    on.wheel={use_score()}
    on.keydown={use_score()}
  >
    <div
      class="sheet"
      style.--beats-width="{step_count * narrowest_beat}px"
      on.pointerdown={stop_sliding()}
    >
      children()
    </div>
  </div>
}
