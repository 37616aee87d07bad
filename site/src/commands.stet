// The keyboard shortcuts.
import browser
import widgets/shortcuts { Command }
import ./editor
import ./player
import ./speaker

pub type Shortcut = play | step | back | undo | redo | mute

pub const commands: List<Command<Shortcut>> = [
  Command { id: Shortcut.play, label: "Play or pause", keys: "space" },
  Command { id: Shortcut.step, label: "Play one beat", keys: "n" },
  Command { id: Shortcut.back, label: "Back one bar", keys: "b" },
  Command { id: Shortcut.mute, label: "Mute or unmute", keys: "m" },
  Command { id: Shortcut.undo, label: "Undo", keys: "mod+z" },
  Command { id: Shortcut.redo, label: "Redo", keys: "mod+shift+z" },
]

var listener = shortcuts.Listener()

// Inside `:is`, `:open` is no error in a browser that doesn't know it.
const closed_select = "select:not(:is(:open))"

pub fn press(event: KeyEvent) {
  // Space presses a button and opens a select. A panel or a slider has no use for it.
  if event.key == " " and focus_matches("button, select") { return }

  // A select counts as a text field, but gets to keep these letters only while its list is open.
  in_text_field = event.in_text_field and not focus_matches(closed_select)
  shortcut = @listener.press(KeyEvent { ..event, in_text_field }, commands) else return
  match shortcut {
    :play => if not event.repeat { player.toggle() }
    :step => player.step_once()
    :back => player.go_back()
    :undo => editor.undo_change()
    :redo => editor.redo_change()
    :mute => if not event.repeat { speaker.toggle_mute() }
  }
}

fn focus_matches(selector: Str) -> Bool {
  document.active_element is some(focused) and focused.matches(selector)
}

// The water, the strip and the chart are made of buttons. Space would press one again, and undo the
// click that put the focus there, so in all three it plays and pauses instead.
pub fn take_space(event: KeyEvent) {
  if event.key != " " { return }
  event.prevent_default()
  if not event.repeat { player.toggle() }
}

// Letting go of Space would click a button that the mouse is holding down.
pub fn take_space_release(event: KeyEvent) {
  if event.key == " " { event.prevent_default() }
}
