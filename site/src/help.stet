// How the clam thinks, for anyone who wants to outwit it.
import widgets/dialog
import widgets/shortcuts
import ./commands { commands }
import ./memory { full_strength }
import ./tune { step_count }

pub view HelpDialog(on.close) {
  <dialog.Dialog class="help" aria-label="How the clam thinks" on.close={on.close()}>
    <h2 tabindex="-1" autofocus>"How the clam thinks"</h2>
    <p>
      <b>"It guesses every note. "</b>
      "It knows nothing about bars or scales. It just counts what has followed the last two notes, "
      "what has followed the last one, and what it has heard at all. Its best guess is in its bubble."
    </p>
    <p>
      <b>"Surprise is the odds against. "</b>
      "A surprise of 20 means that it gave the note one chance in 20. Past half its threshold it "
      "flinches, and past the threshold it snaps. Anything less opens it, until it's bored to sleep. "
      "The wider it's open, the bigger the thump."
    </p>
    <p>
      <b>"It forgets. "</b>
      "Each note fades away over {full_strength / step_count} laps. A trick that's played on every lap "
      "soon wears off, so add it as a lantern fish, which visits only on one lap in 2, 3 or 4."
    </p>
    <h3>"Keys"</h3>
    <p>"In the water, the arrow keys move, and Enter adds or removes a fish."</p>
    <shortcuts.Sheet commands={commands}/>
    <button class="primary" on.click={on.close()}>"Close"</button>
  </dialog.Dialog>
}
