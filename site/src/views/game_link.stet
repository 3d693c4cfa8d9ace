// Game links: the button that copies one, and what the page asks or says when one is opened.
import browser
import icons { Icon }
import widgets/dialog
import widgets/toasts
import ../rules/link { Loss }
import ../state/session
import ../state/stage

// A test's browser never refuses to copy, so this lets a test stand in for one that does.
pub port Copier {
  write(text: Str) within forever -> copied | refused
}

pub data BrowserCopier {}

pub BrowserCopier is Copier {
  fn write(self, text: Str) -> Copier.write {
    if await Clipboard.write(text) { :copied } else { :refused }
  }
}

pub view GameLink() {
  // The link, if the browser wouldn't copy it.
  var uncopied: Text? = none

  fn copy_link() {
    address = "{window.origin}{window.location.pathname}{session.link_query()}"
    if await Copier.write(address) is :copied {
      toasts.show("The game link has been copied.", kind: :success)
    } else {
      @uncopied = address
    }
  }

  <div class="game-link">
    <small>"Take this game with you"</small>
    <button on.click={await copy_link()}><Icon name={icons.link}/>"Copy game link"</button>
  </div>
  if @uncopied is some(address) {
    <CopyByHand address={address} on.close={@uncopied = none}/>
  }
}

view CopyByHand(address: Str, on.close) {
  <dialog.Dialog class="by-hand stack" aria-labelledby="by-hand-title" on.close={on.close()}>
    <h2 id="by-hand-title">"Copy this link by hand"</h2>
    <p>"This browser wouldn't let the page copy it."</p>
    <textarea
      aria-label="Game link"
      readonly
      autofocus
      value={address}
      on.mount={select_on_focus(element)}
    ></textarea>
    <button on.click={on.close()}>"Close"</button>
  </dialog.Dialog>
}

fn select_on_focus(field: HTMLTextAreaElement) {
  field.select()
  field.on_focus(_ => field.select())
}

// The address turns plain while this waits for an answer, so a reload forgets the link.
pub action follow_link(code: Text) {
  restart if running

  await take_up_or_ask(code) catch flaw {
    toasts.show("This link can't be used, because {flaw.reason}.", kind: :error, duration: 0s)
  }
}

fn take_up_or_ask(code: Str) {
  session.take_up(code, has_yes: false) catch Loss(loss) {
    if not await agrees_to_lose(loss) { return }

    // The link is judged afresh, since another tab may have moved the game on meanwhile.
    session.take_up(code, has_yes: true) catch Loss(_) { panic("a yes accepts any loss") }
  }

  stage.open_usual_act()
}

fn agrees_to_lose(loss: Loss) -> Bool {
  (question, detail) = match loss {
    :whole_game => (
      "End your game in kitchen {session.number}?",
      "This link's game is over. It would replace yours, with any cards that you've chosen, and show her habits. You couldn't play this kitchen again.",
    )
    :cards(cards) => (
      "Replace your model with the link's?",
      "You'd lose {if cards.size == 1 { "this card" } else { "these cards" }}: {cards.map(card => card.words().0).join(", ")}.",
    )
  }

  await dialog.confirm(
    question,
    detail: detail,
    accept: "Open the link",
    decline: "Keep my game",
    is_destructive: true,
  )
}
