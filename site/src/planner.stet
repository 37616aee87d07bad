// The panel that offers a note for the marked moment.
import icons { Icon }
import ./audition { audition }
import ./clam { highest_threshold, lowest_threshold }
import ./editor
import ./fish { Fish }
import ./habits { Habit }
import ./performance { Suggestion }
import ./plan
import ./player
import ./preview
import ./summaries { summary }
import ./tune { place_name, step_at }

var habit = Habit.always

pub view Planner() {
  <section class="panel planner" aria-label="Plan a snap" tabindex="-1">
    if plan.suggestion is some(suggestion) {
      <Offer suggestion={suggestion} is_added={plan.is_added(@habit.period)}/>
      <ul class="prospects" aria-label="Will the trick last?">
        for choice in Habit.all { <ProspectLine choice={choice}/> }
      </ul>
    } else {
      <Invitation/>
    }
    <label class="slider">
      "Snaps above"
      <input
        type="range"
        aria-label="Threshold"
        min={lowest_threshold}
        max={highest_threshold}
        value={editor.threshold}
        on.input={editor.set_threshold(value)}
      />
      <output>{editor.threshold}</output>
    </label>
  </section>
}

view Invitation() {
  <h2>"Lull it, then startle it"</h2>
  <ol>
    <li>"Press " <b>"Play"</b> ". The clam learns your loop and opens up."</li>
    <li>"Click in the water to add, move or remove fish."</li>
    <li>
      "Click a beat in the "
      <b>"Surprise"</b>
      " strip to mark it for a snap, and see the note that it least expects."
    </li>
  </ol>
}

view Offer(suggestion: Suggestion, is_added: Bool) {
  // preview.stet's claims cover the preview itself. These cover the button that starts it, which
  // reaches the real clam only by reading the forecast and the suggestion.
  claim never uses player.session except [player.forecast]
  claim never uses clam.Clam.new except [player.forecast, plan.suggestion]
  claim never uses player.start_over
  claim never uses player.toggle

  // What's previewed is the audition of the beat that's on offer, and ends on that beat.
  claim before preview.play(cues) { cues == audition(player.forecast, step_at(suggestion.time)) }
  claim before preview.play(cues) {
    cues.last() is some(ending) and step_at(ending.time) == step_at(suggestion.time)
  }

  live step = step_at(suggestion.time)

  <header>
    <h2>"A snap at {place_name(@step).lower_ascii()}"</h2>
    <button class="ghost icon small" aria-label="Remove the mark" on.click={plan.mark(none)}>
      <Icon name={icons.x}/>
    </button>
  </header>
  <div class="offer">
    <div class="portrait"><Fish degree={suggestion.degree}/></div>
    <p>
      <strong>"It least expects {suggestion.note.label}."</strong>
      <span class="verdict">{verdict(suggestion)}</span>
    </p>
  </div>
  <div class="choices">
    <select
      aria-label="How often it swims"
      data-tip="A fish that skips laps is forgotten, so it can work again."
      value={edit @habit}
    >
      for choice in Habit.all { <option value={choice.name}>{choice.label}</option> }
    </select>
    <button on.click={preview.play(audition(player.forecast, @step))}>
      <Icon name={icons.headphones}/>"Preview"
    </button>
    <button class="accept" disabled={is_added} on.click={plan.accept(@habit.period)}>
      if is_added { "Added" } else { "Add {suggestion.note.label}" }
    </button>
  </div>
  <p class="outlook">"Next time, as it stands: {summary(player.forecast.at(@step))}."</p>
}

view ProspectLine(choice: Habit) {
  prospect = plan.prospect(choice.period) else return

  <li class.chosen={choice == @habit}>
    "{choice.label}: snaps on {prospect.snaps()} of {prospect.visits.size} visits"
  </li>
}

fn verdict(suggestion: Suggestion) -> Text {
  outcome = if suggestion.would_snap { "so it would snap" } else { "too little for a snap" }
  "Surprise {suggestion.surprise.text()}, {outcome}."
}
