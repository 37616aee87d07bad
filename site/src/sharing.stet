// Giving a loop to a friend, and opening one that a friend has sent.
import browser
import router
import widgets/dialog
import widgets/toasts
import ./editor
import ./link
import ./opening

task open_shared_loop {
  code = router.query("loop") else return
  if link.decode(code) is some(piece) {
    await opening.open_if_agreed(piece, "Open the shared loop?")
  } else {
    toasts.show("That link is damaged, so its loop couldn't be opened.", kind: :error)
  }

  // Otherwise a reload would open it again, over any changes.
  router.replace("?")
}

fn address_of_loop() -> Text {
  (page_address, _) = window.location.href.cut('#').0.cut('?')
  "{page_address}?loop={link.encode(editor.current)}"
}

pub view ShareDialog(on.close) {
  var address = address_of_loop()
  var notice = ""

  action copy_link() {
    skip if running

    @notice = if await Clipboard.write(@address) {
      "Copied."
    } else {
      "Select the link, and copy it by hand."
    }
  }

  <dialog.Dialog aria-label="Share this loop" on.close={on.close()}>
    <div class="stack">
      <h2>"Share this loop"</h2>
      <p>"Whoever opens this link gets your fish and settings, and a new clam to play them to."</p>
      <input aria-label="Link" readonly value={@address}/>
      <div class="row">
        <button class="primary" autofocus on.click={copy_link()}>"Copy the link"</button>
        <button on.click={on.close()}>"Close"</button>
        <span role="status">{@notice}</span>
      </div>
    </div>
  </dialog.Dialog>
}
