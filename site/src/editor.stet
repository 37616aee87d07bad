// The piece that's being worked on. It's saved in the browser, and changes to its tune can be undone.
import extra/undo
import storage
import ./clam { Threshold }
import ./piece { Piece }
import ./songs
import ./tune { Tune }

var history = undo.History<Tune>.new(200)

// If another tab changes the piece, undoing here would erase that work.
live saved = storage.slot("clam.piece", songs.first_song, on.outside_change: @history.clear())

pub live current: Piece = @saved.value
pub live tune: Tune = @current.tune
pub live can_undo = @history.can_undo()
pub live can_redo = @history.can_redo()

// Changes the tune as one step for Undo, and returns whether that made any difference.
pub fn change(make_change: fn(edit Tune)) -> ignorable Bool {
  var changed = copy @tune
  make_change(edit changed)
  if changed == @tune { return false }
  @history.record(@tune)
  save(changed)
  true
}

// Changes the tune as part of the previous step.
pub fn amend(make_change: fn(edit Tune)) {
  var changed = copy @tune
  make_change(edit changed)
  save(changed)
}

pub fn undo_change() {
  var changed = copy @tune
  if @history.undo(edit changed) { save(changed) }
}

pub fn redo_change() {
  var changed = copy @tune
  if @history.redo(edit changed) { save(changed) }
}

pub fn set_threshold(threshold: Threshold) { @saved.change(it => it.threshold = threshold) }

fn save(changed: Tune) { @saved.change(it => it.tune = copy changed) }
