// The moment that the player has marked for a snap, and the note that's suggested for it.
import ./editor
import ./lookahead
import ./performance { Suggestion }
import ./player
import ./tune { Period, Step }

pub var marked: Step? = none

pub live suggestion: Suggestion? = @marked.map(step => player.forecast.suggest(step))

pub fn mark(step: Step?) {
  if step != @marked { lookahead.drop_pick() }
  @marked = step
}

pub fn accept(period: Period?) {
  offered = copy @suggestion else return
  editor.change(it => it.plant(offered.time, offered.degree, period))
}
