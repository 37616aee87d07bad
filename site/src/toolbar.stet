// The bar along the top of the page.
import icons { Icon }
import ./editor
import ./player
import ./speaker

pub view Toolbar() {
  <header>
    <h1>"Surprise the Giant Clam"</h1>
    <Transport/>
    <div class="group">
      <Tool label="Undo" icon={icons.undo_2} disabled={not editor.can_undo} on.click={editor.undo_change()}/>
      <Tool label="Redo" icon={icons.redo_2} disabled={not editor.can_redo} on.click={editor.redo_change()}/>
      <Tool
        label={if speaker.is_muted { "Unmute" } else { "Mute" }}
        icon={if speaker.is_muted { icons.volume_x } else { icons.volume_2 }}
        on.click={speaker.toggle_mute()}
      />
    </div>
  </header>
}

view Transport() {
  <div class="group">
    <button class="play" on.click={player.toggle()}>
      if player.is_playing { <Icon name={icons.pause}/>"Pause" } else { <Icon name={icons.play}/>"Play" }
    </button>
    <Tool label="Play one beat" icon={icons.step_forward} on.click={player.step_once()}/>
    <Tool
      label="Start over with a new clam"
      icon={icons.rotate_ccw}
      disabled={player.now == 0}
      on.click={player.start_over()}
    />
    <span class="lap">"Lap {player.lap}"</span>
  </div>
}

view Tool(label: Str, icon: icons.Drawing, ...button) {
  <button class="ghost icon" aria-label={label} data-tip={label} ...><Icon name={icon}/></button>
}
