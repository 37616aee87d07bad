// The panel that offers each note of the scale as a lantern fish for the picked cell.
import icons { Icon }
import ./editor
import ./habits { Habit }
import ./lookahead
import ./notes { Degree, degree_count }
import ./summaries { note_summary }
import ./tune { Period, Time, moment_name, step_at }

// Only the claims below need these.
import ./pearls
import ./player
import ./speaker

pub view LanternFishPanel(time: Time) {
  // Comparing and placing only read the clam, and are silent. The piece changes only as a fish is
  // placed or removed.
  claim never uses player.session except [player.now, player.so_far]
  claim never uses player.toggle
  claim never uses editor.saved except [
    editor.current,
    lookahead.place_lantern_fish,
    lookahead.remove_lantern_fish,
  ]
  claim never uses speaker.Speaker
  claim never uses pearls.hoard

  var period: Period = 4

  <section class="panel lantern-fish-panel" aria-label="Place a lantern fish" tabindex="-1">
    <h2>"A lantern fish for {moment_name(time).lower_ascii()}"</h2>
    <div class="segmented" role="group" aria-label="How often it visits">
      for habit in Habit.all {
        laps = habit.period else continue
        <button class="small" aria-pressed={laps == @period} on.click={@period = laps}>
          {habit.label}
        </button>
      }
    </div>
    <div class="notes">
      for degree in 0..degree_count { <NoteButton degree={degree} period={@period}/> }
    </div>
    if editor.tune.beats[step_at(time)].lantern_fish is not none {
      <button class="remove small" on.click={lookahead.remove_lantern_fish()}>
        <Icon name={icons.x}/>"Remove lantern fish"
      </button>
    }
  </section>
}

view NoteButton(degree: Degree, period: Period) {
  trial = lookahead.try_lantern_fish(degree, period) else return

  <button
    class="note is-{trial.reaction.name}"
    aria-label="Place {note_summary(trial.note, trial.surprise, trial.reaction)}"
    on.click={lookahead.place_lantern_fish(degree, period)}
  >
    <span><b>{trial.note.label}</b>" {trial.surprise.text()} "</span>
    <small>
      if trial.reaction is :snap | :flinch { {trial.reaction.name} } else { "calm" }
    </small>
  </button>
}
