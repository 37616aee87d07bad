// Whether the chart of the laps ahead is shown, and what's in it.
import ./chart { Chart }
import ./editor
import ./player

pub var is_shown = false

pub live chart = Chart(player.so_far, editor.tune, editor.current.threshold)

pub fn toggle() { @is_shown = not @is_shown }
