// The keyboard shortcuts.
import widgets/shortcuts { Command }
import ./editor
import ./player
import ./speaker

pub type Shortcut = play | step | undo | redo | mute

pub const commands: List<Command<Shortcut>> = [
  Command { id: Shortcut.play, label: "Play or pause", keys: "space" },
  Command { id: Shortcut.step, label: "Play one beat", keys: "n" },
  Command { id: Shortcut.mute, label: "Mute or unmute", keys: "m" },
  Command { id: Shortcut.undo, label: "Undo", keys: "mod+z" },
  Command { id: Shortcut.redo, label: "Redo", keys: "mod+shift+z" },
]

var listener = shortcuts.Listener()

pub fn press(event: KeyEvent) {
  // Space is left to whichever control has the focus.
  if event.key == " " and not event.target_is_self { return }
  shortcut = @listener.press(event, commands) else return
  match shortcut {
    :play => if not event.repeat { player.toggle() }
    :step => player.step_once()
    :undo => editor.undo_change()
    :redo => editor.redo_change()
    :mute => if not event.repeat { speaker.toggle_mute() }
  }
}

// In the water, Space would undo the click that put the focus there, so it plays and pauses
// instead.
pub fn take_space(event: KeyEvent) {
  if event.key != " " { return }
  event.prevent_default()
  if not event.repeat { player.toggle() }
}
