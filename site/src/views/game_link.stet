// The button that copies a link to this kitchen's game.
import browser
import icons { Icon }
import widgets/dialog
import widgets/toasts
import ../state/session

// A test's browser never refuses to copy, so this lets a test stand in for one that does.
pub port Copier {
  write(text: Str) within forever -> copied | refused
}

pub data BrowserCopier {}

pub BrowserCopier is Copier {
  fn write(self, text: Str) -> Copier.write {
    if await Clipboard.write(text) { :copied } else { :refused }
  }
}

pub view GameLink() {
  // The link, if the browser wouldn't copy it.
  var uncopied: Text? = none

  fn copy_link() {
    address = "{window.origin}{window.location.pathname}{session.link_query()}"
    if await Copier.write(address) is :copied {
      toasts.show("The game link has been copied.", kind: :success)
    } else {
      @uncopied = address
    }
  }

  <div class="game-link">
    <small>"Take this game with you"</small>
    <button on.click={await copy_link()}><Icon name={icons.link}/>"Copy game link"</button>
  </div>
  if @uncopied is some(address) {
    <CopyByHand address={address} on.close={@uncopied = none}/>
  }
}

view CopyByHand(address: Str, on.close) {
  <dialog.Dialog class="by-hand stack" aria-labelledby="by-hand-title" on.close={on.close()}>
    <h2 id="by-hand-title">"Copy this link by hand"</h2>
    <p>"This browser wouldn't let the page copy it."</p>
    <textarea
      aria-label="Game link"
      readonly
      autofocus
      value={address}
      on.mount={select_on_focus(element)}
    ></textarea>
    <button on.click={on.close()}>"Close"</button>
  </dialog.Dialog>
}

fn select_on_focus(field: HTMLTextAreaElement) {
  field.select()
  field.on_focus(_ => field.select())
}
