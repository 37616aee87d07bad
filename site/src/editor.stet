// The piece that's being worked on, which is saved in the browser, and its history for Undo.
import storage
import extra/undo
import ./clam { Threshold }
import ./piece { Piece, Tempo }
import ./songs { Song }
import ./stroke { Spot, extend_stroke }
import ./tune { Tune }

// Only the claims below need this.
import ./player

var history = undo.History<Piece>.new(Size.max_items())

// No step is ever forgotten to make room. A test can only try so many, and this covers the rest.
tested claim @history.max_steps >= Size.max_items()

// If another tab changes the piece, undoing here would erase that work.
live saved = storage.slot("clam.piece", Song.lagoon.piece(), on.outside_change: @history.clear())

pub live current: Piece = @saved.value

// Other files read these two from here, and so aren't woken when the rest of the piece changes.
pub live tune: Tune = @current.tune
pub live threshold: Threshold = @current.threshold

pub live can_undo = @history.can_undo()
pub live can_redo = @history.can_redo()

// Whether opening this piece would replace one that can't be had again from the menu.
pub fn would_lose_work(piece: Piece) -> Bool {
  @current != piece and not Song.all.any(song => song.piece() == @current)
}

// Replaces the piece as one step for Undo, and returns whether that made any difference.
pub fn replace_piece(piece: Piece) -> ignorable Bool {
  if piece == @current { return false }
  @history.record(@current)
  @saved.set(piece)
  @dragging = none
  true
}

pub fn change(make_change: fn(edit Tune)) {
  var piece = copy @current
  make_change(edit piece.tune)
  replace_piece(piece)
}

// An edit that's made a bit at a time, and is one step for Undo.
type Drag = stroke | tempo | threshold

// The drag that made the latest step. Its next moves are part of that step.
var dragging: Drag? = none

pub fn set_tempo(tempo: Tempo) { continue_drag(:tempo, Piece { ..@current, tempo }) }

pub fn set_threshold(threshold: Threshold) {
  continue_drag(:threshold, Piece { ..@current, threshold })
}

pub fn begin_stroke() { @dragging = none }

pub fn draw_fish(from: Spot, to: Spot) {
  var piece = copy @current
  extend_stroke(edit piece.tune, from, to)
  continue_drag(:stroke, piece)
}

fn continue_drag(drag: Drag, piece: Piece) {
  // Another tab's change empties the history. A drag that goes on then needs a new step, or its
  // moves couldn't be undone.
  if @dragging == drag and @can_undo {
    @saved.set(piece)
  } else if replace_piece(piece) {
    @dragging = drag
  }
}

// Neither Undo nor Redo moves the loop.
pub fn undo_change() {
  claim never uses player.session

  var piece = copy @current
  if @history.undo(edit piece) { @saved.set(piece) }
  @dragging = none
}

pub fn redo_change() {
  claim never uses player.session

  var piece = copy @current
  if @history.redo(edit piece) { @saved.set(piece) }
}
