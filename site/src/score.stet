// The ruler, the water, the strip and the chart, which scroll sideways together on a narrow screen.
import ./commands
import ./laps { LapsAhead }
import ./lookahead
import ./ruler { Ruler }
import ./scrolling { Scroller }
import ./strip { Strip }
import ./water { Water }

pub view Score() {
  <Scroller>
    <Ruler/>
    <div on.keydown={commands.take_space(event)} on.keyup={commands.take_space_release(event)}>
      <Water/>
      <Strip/>
      if lookahead.is_shown { <LapsAhead/> }
    </div>
  </Scroller>
}
