import widgets/tooltips
import ./seabed { Seabed }
import ./speaker { Speaker, WebAudio }
import ./stage { Stage }
import ./toolbar { Toolbar }
import ./water { Water }

with Speaker = WebAudio {}

view Page() {
  <main class="reef dark">
    <Toolbar/>
    <div class="score"><Water/></div>
    <Seabed><div></div><Stage/></Seabed>
    <tooltips.Tooltips/>
  </main>
}
