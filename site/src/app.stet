import icons { Icon }
import ./editor
import ./water { Water }

view Page() {
  <main class="reef dark">
    <h1>"Surprise the Giant Clam"</h1>
    <div class="row">
      <button aria-label="Undo" disabled={not editor.can_undo} on.click={editor.undo_change()}>
        <Icon name={icons.undo_2}/>
      </button>
      <button aria-label="Redo" disabled={not editor.can_redo} on.click={editor.redo_change()}>
        <Icon name={icons.redo_2}/>
      </button>
    </div>
    <Water/>
  </main>
}
