// Copying an entry's link, and opening the one that the page was loaded with.
import browser
import router
import widgets/dialog
import widgets/toasts
import ./demo
import ./design { Design }
import ./lab
import ./link

task open_link {
  code = router.query(link.parameter) else return
  if link.design_in(code) is some(design) {
    demo.stop()
    lab.show(design)
  } else {
    toasts.show(
      "That link couldn’t be read. It may have been cut short.",
      kind: :error,
      duration: 0s,
    )
  }
}

// A link that the browser wouldn't copy, for the player to copy by hand.
var uncopied: Text? = none

pub action copy_link(design: Design) {
  restart if running

  address = "{window.origin}{window.location.pathname}?{link.parameter}={link.code_of(design)}"
  if await Clipboard.write(address) {
    toasts.show("Link copied.", kind: :success)
  } else {
    @uncopied = address
  }
}

pub view UncopiedLink() {
  if @uncopied is some(address) {
    <dialog.Dialog aria-label="Link" on.close={@uncopied = none}>
      <label>
        "This browser wouldn’t copy the link, so here it is."
        <input readonly value={address} on.mount={element.select()}/>
      </label>
      <footer><button on.click={@uncopied = none}>"Close"</button></footer>
    </dialog.Dialog>
  }
}
