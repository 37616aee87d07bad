// Opening another loop, from the menu or a link, in place of the one that's saved.
import widgets/dialog
import ./editor
import ./piece { Piece }
import ./player
import ./songs { Song }

pub action open_song(song: Song) {
  skip if running

  await open_if_agreed(song.piece(), "Open “{song.title}”?")
}

// The question is asked only if the player has work to lose.
pub fn open_if_agreed(piece: Piece, question: Str) {
  if not editor.would_lose_work(piece) or await may_replace_own_work(question) {
    player.open(piece)
  }
}

fn may_replace_own_work(question: Str) -> Bool {
  await dialog.confirm(
    question,
    detail: "It replaces the loop that you were working on. Undo brings yours back until you leave the page, or change the loop in another tab. To keep yours for good, first save its link from Share.",
    accept: "Open it",
    decline: "Keep mine",
  )
}
