// The bar along the top of the page.
import icons { Icon }
import widgets/menus
import ./editor
import ./help { HelpDialog }
import ./lookahead
import ./notes { Scale }
import ./opening
import ./piece { fastest_tempo, slowest_tempo }
import ./player
import ./sharing { ShareDialog }
import ./songs { Song }
import ./speaker

pub view Toolbar() {
  var is_sharing = false
  var shows_help = false

  <header>
    <h1>"Surprise the Giant Clam"</h1>
    <Transport/>
    <Settings/>
    <div class="group">
      <Tool
        label="Undo"
        icon={icons.undo_2}
        disabled={not editor.can_undo}
        on.click={editor.undo_change()}
      />
      <Tool
        label="Redo"
        icon={icons.redo_2}
        disabled={not editor.can_redo}
        on.click={editor.redo_change()}
      />
      <Tool
        label={if speaker.is_muted { "Unmute" } else { "Mute" }}
        icon={if speaker.is_muted { icons.volume_x } else { icons.volume_2 }}
        on.click={speaker.toggle_mute()}
      />
      <Tool label="Share" icon={icons.share_2} on.click={@is_sharing = true}/>
      <Tool label="Help" icon={icons.circle_question_mark} on.click={@shows_help = true}/>
    </div>
    if @shows_help { <HelpDialog on.close={@shows_help = false}/> }
    if @is_sharing { <ShareDialog on.close={@is_sharing = false}/> }
  </header>
}

view Transport() {
  <div class="group">
    <button class="play" on.click={player.toggle()}>
      if player.is_playing {
        <Icon name={icons.pause}/>"Pause"
      } else {
        <Icon name={icons.play}/>"Play"
      }
    </button>
    <Tool
      label="Back one bar"
      icon={icons.step_back}
      disabled={player.now == 0}
      on.click={player.go_back()}
    />
    <Tool label="Play one beat" icon={icons.step_forward} on.click={player.step_once()}/>
    <Tool
      label="Start over with a new clam"
      icon={icons.rotate_ccw}
      disabled={player.now == 0}
      on.click={player.start_over()}
    />
    <span class="lap">"Lap {player.lap}"</span>
  </div>
}

view Settings() {
  <div class="group settings">
    <menus.Menu>
      view label() { <Icon name={icons.fish}/>"Loops" }
      for song in Song.all {
        <menus.MenuItem aria-label={song.title} on.click={opening.open_song(song)}>
          <span class="song">{song.title}<small>{song.blurb}</small></span>
        </menus.MenuItem>
      }
    </menus.Menu>
    <select
      aria-label="Scale"
      value={editor.tune.scale}
      on.change={editor.change(it => it.scale = value)}
    >
      for scale in Scale.all { <option value={scale.name}>{scale.label}</option> }
    </select>
    <label class="slider">
      "Tempo"
      <input
        type="range"
        aria-label="Tempo"
        min={slowest_tempo}
        max={fastest_tempo}
        value={editor.current.tempo}
        on.input={editor.set_tempo(value)}
      />
      <output>{editor.current.tempo}</output>
    </label>
    <button class="ahead" aria-pressed={lookahead.is_shown} on.click={lookahead.toggle()}>
      <Icon name={icons.telescope}/>"Laps ahead"
    </button>
  </div>
}

view Tool(label: Str, icon: icons.Drawing, ...button) {
  <button class="ghost icon" aria-label={label} data-tip={label} ...><Icon name={icon}/></button>
}
