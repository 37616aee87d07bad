// The moment that the player has marked for a snap, and the note that's suggested for it.
import ./editor
import ./lookahead
import ./performance { Suggestion }
import ./player
import ./trial { Prospect }
import ./tune { Period, Step }

pub var marked: Step? = none

pub live suggestion: Suggestion? = @marked.map(step => player.forecast.suggest(step))

pub fn mark(step: Step?) {
  if step != @marked { lookahead.drop_pick() }
  @marked = step
}

// How the suggestion would do, if it were added for one lap in `period`, or for every lap.
pub fn prospect(period: Period?) -> Prospect? {
  trial.prospect(player.so_far, editor.tune, editor.threshold, try @suggestion, period)
}

pub fn is_added(period: Period?) -> Bool {
  @suggestion is some(offered)
    and editor.tune.planted(offered.time, offered.degree, period) == editor.tune
}

pub fn accept(period: Period?) {
  offered = copy @suggestion else return
  editor.change(it => it.plant(offered.time, offered.degree, period))
}
