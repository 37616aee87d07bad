import widgets/dialog
import widgets/toasts
import widgets/tooltips
import ./commands
import ./counts { Counts }
import ./gauge { Legend }
import ./pearls { Pearls }
import ./planner { Planner }
import ./score { Score }
import ./seabed { Seabed }
import ./speaker { Speaker, WebAudio }
import ./stage { Stage }
import ./toolbar { Toolbar }

with Speaker = WebAudio {}

view Page() {
  <main class="reef dark" on.keydown={commands.press(event)}>
    <Toolbar/>
    <Score/>
    <Seabed>
      <Legend/>
      <div class="side-panels"><Planner/><Pearls/></div>
      <Stage/>
      <Counts/>
    </Seabed>
    <dialog.ConfirmDialog/>
    <toasts.ToastList/>
    <tooltips.Tooltips/>
  </main>
}
