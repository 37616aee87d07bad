import widgets/tooltips
import ./seabed { Seabed }
import ./stage { Stage }
import ./toolbar { Toolbar }
import ./water { Water }

view Page() {
  <main class="reef dark">
    <Toolbar/>
    <div class="score"><Water/></div>
    <Seabed><div></div><Stage/></Seabed>
    <tooltips.Tooltips/>
  </main>
}
