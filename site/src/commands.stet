// The keyboard shortcuts.
import browser
import widgets/shortcuts { Command }
import ./editor
import ./player
import ./speaker

pub type Shortcut = play | step | back | undo | redo | mute

pub const commands: List<Command<Shortcut>> = [
  Command { id: Shortcut.play, label: "Play or pause", keys: "space" },
  Command { id: Shortcut.step, label: "Play one beat", keys: "n" },
  Command { id: Shortcut.back, label: "Back one bar", keys: "b" },
  Command { id: Shortcut.mute, label: "Mute or unmute", keys: "m" },
  Command { id: Shortcut.undo, label: "Undo", keys: "mod+z" },
  Command { id: Shortcut.redo, label: "Redo", keys: "mod+shift+z" },
]

var listener = shortcuts.Listener()

pub fn press(event: KeyEvent) {
  if event.key == " " and focus_needs_space() { return }
  shortcut = @listener.press(event, commands) else return
  match shortcut {
    :play => if not event.repeat { player.toggle() }
    :step => player.step_once()
    :back => player.go_back()
    :undo => editor.undo_change()
    :redo => editor.redo_change()
    :mute => if not event.repeat { speaker.toggle_mute() }
  }
}

// Space presses a button and opens a select. A panel or a slider has no use for it.
fn focus_needs_space() -> Bool {
  document.active_element is some(focused) and focused.matches("button, select")
}

// In the water, Space would undo the click that put the focus there, so it plays and pauses
// instead.
pub fn take_space(event: KeyEvent) {
  if event.key != " " { return }
  event.prevent_default()
  if not event.repeat { player.toggle() }
}

// Letting go of Space would click a button that the mouse is holding down.
pub fn take_space_release(event: KeyEvent) {
  if event.key == " " { event.prevent_default() }
}
