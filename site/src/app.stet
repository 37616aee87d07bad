import widgets/dialog
import widgets/toasts
import widgets/tooltips
import ./commands
import ./counts { Counts }
import ./lantern_fish_panel { LanternFishPanel }
import ./laps { ChartLegend }
import ./lookahead
import ./pearls { Pearls }
import ./planner { Planner }
import ./score { Score }
import ./scrolling
import ./seabed { Seabed }
import ./speaker { Speaker, WebAudio }
import ./stage { Stage }
import ./strip { Legend }
import ./toolbar { Toolbar }

// Only the claims below need these.
import extra/undo
import ./editor
import ./memory
import ./performance
import ./player
import ./session
import ./trial

with Speaker = WebAudio {}

// Anywhere on the page, a note is learned only by playing a beat of the loop, or by the copy that a
// rehearsal or a trial throws away. Only the loop's clock and "Play one beat" play one. Going back
// rebuilds the clam from beats that it has heard, and only its button and its key do that.
claim never uses memory.Memory.after except [
  player.play_beat,
  player.go_back,
  performance.Performance.rehearse,
  trial.trial_at,
]

claim never uses session.Session.play except [player.play_beat]
claim never uses player.play_beat except [player.keep_time, player.step_once]
claim never uses player.step_once except [toolbar.Transport, commands.press]
claim never uses player.go_back except [toolbar.Transport, commands.press]

// Only one loop is saved, so the player is asked before another takes the place of their own.
claim before player.open(piece) {
  editor.would_lose_work(piece) returned false or dialog.confirm returned true
}

claim never uses editor.replace_piece except [player.open, editor.change, editor.continue_drag]

// Undo's steps are thrown away only when the saved loop is changed from outside.
claim never uses undo.History.clear except [editor.saved]
claim never uses undo.History.new except [editor.history]

view Page() {
  <main
    class="reef dark"
    class.charted={lookahead.is_shown}
    style.min-height="max(100dvh, {scrolling.least_page_height}px)"
    on.keydown={commands.press(event)}
  >
    <Toolbar/>
    <Score/>
    <Seabed>
      <Legend>
        if lookahead.is_shown { <ChartLegend/> }
      </Legend>
      if lookahead.picked is some(time) { <LanternFishPanel key={time} time={time}/> }
      <div class="side-panels"><Planner/><Pearls/></div>
      <Stage/>
      <Counts/>
    </Seabed>
    <dialog.ConfirmDialog/>
    <toasts.ToastList/>
    <tooltips.Tooltips/>
  </main>
}
