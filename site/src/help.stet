// How the clam thinks, for anyone who wants to outwit it.
import widgets/dialog
import widgets/shortcuts
import ./commands { commands }
import ./memory { full_strength }
import ./tune { step_count }

pub view HelpDialog(on.close) {
  <dialog.Dialog class="help" aria-label="How the clam thinks" on.close={on.close()}>
    <h2 tabindex="-1" autofocus>"How the clam thinks"</h2>
    <p>
      <b>"It guesses every note. "</b>
      "It knows nothing about bars or scales. It just counts what has followed the last two notes, "
      "what has followed the last one, and what it has heard at all. Its best guess is in its bubble."
    </p>
    <p>
      <b>"Surprise is the odds against. "</b>
      "A surprise of 20 means that it gave the note one chance in 20. Past half its threshold it "
      "flinches, and past the threshold it snaps. Anything less opens it, until it's bored to sleep. "
      "The wider it's open, the bigger the thump."
    </p>
    <p>
      <b>"It forgets. "</b>
      "Each note fades away over {full_strength / step_count} laps. A trick that's played on every lap "
      "soon wears off, so add it as a lantern fish, which visits only on one lap in 2, 3 or 4."
    </p>
    <h3>"Going back"</h3>
    <p>
      <b>"“Back one bar”, or B, goes back four beats, "</b>
      "and pauses. Keep pressing to go as far as the start of lap 1. The clam is just as it was then, "
      "so those beats go the same way again, unless you change something. You keep your pearls, but a "
      "snap that you went back over counts toward another only if it happens again. It isn't a step "
      "for Undo."
    </p>
    <h3>"Planning ahead"</h3>
    <p>
      <b>"“Laps ahead” charts the next twelve laps, "</b>
      "as they'll go if you change nothing. A cell is a rest, calm, a flinch or a snap, and shows where "
      "a lantern fish visits and where the clam sleeps. Each row counts its snaps and its beats asleep "
      "that are still to come."
    </p>
    <p>
      <b>"Will the trick last? "</b>
      "A marked beat's panel says how many of the fish's visits in those laps would snap, for each "
      "choice of how often it swims. Its button reads “Added” if adding would change nothing."
    </p>
    <p>
      <b>"Pick a cell to see its counts, "</b>
      "and the surprise that each note would have there as a lantern fish. Press a note to place it. "
      "It comes on that lap, and every 2, 3 or 4 laps before and after, in place of the beat's lantern "
      "fish. “Remove lantern fish” takes just that away, and each is one step for Undo. Placed fish "
      "are saved and shared with the loop."
    </p>
    <p>
      <b>"Looking teaches the clam nothing. "</b>
      "The pick isn't saved. It goes when you pick it again, when its beat is played, when the mark "
      "changes, when the chart is hidden, when you go back, and with a new clam."
    </p>
    <h3>"Keys"</h3>
    <p>
      "In the water, the arrow keys move, and Enter adds or removes a fish. "
      "In the chart, they move too, and Enter picks a cell."
    </p>
    <shortcuts.Sheet commands={commands}/>
    <button class="primary" on.click={on.close()}>"Close"</button>
  </dialog.Dialog>
}
