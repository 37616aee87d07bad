import widgets/dialog
import widgets/toasts
import widgets/tooltips
import ./counts { Counts }
import ./gauge { Gauge, Legend }
import ./pearls { Pearls }
import ./planner { Planner }
import ./ruler { Ruler }
import ./seabed { Seabed }
import ./speaker { Speaker, WebAudio }
import ./stage { Stage }
import ./toolbar { Toolbar }
import ./water { Water }

with Speaker = WebAudio {}

view Page() {
  <main class="reef dark">
    <Toolbar/>
    <div class="score"><Ruler/><Water/><Gauge/></div>
    <Seabed>
      <Legend/>
      <div class="side-panels"><Planner/><Pearls/></div>
      <Stage/>
      <Counts/>
    </Seabed>
    <dialog.ConfirmDialog/>
    <toasts.ToastList/>
    <tooltips.Tooltips/>
  </main>
}
