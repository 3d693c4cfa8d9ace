// The button that lets the mice go, and the question that's asked before the real one is risked.
import widgets/dialog
import ../rules/game { Refusal }
import ../rules/route { Route }
import ../rules/solver
import ../state/drafting
import ../state/session
import ../state/stage

pub view ReleaseButton() {
  live is_drawn = drafting.draft.routes.all(route => route.is_legal(session.kitchen))

  <button
    class="primary"
    disabled={not @is_drawn or obstacle() is not none}
    on.click={if drafting.is_real { await ask_and_risk() } else { stage.release_decoys() }}
  >
    {label()}
  </button>
}

fn label() -> Str {
  if drafting.is_real { return "Risk the mouse" }
  if drafting.draft.routes.size == 1 { "Release the decoy" } else { "Release both decoys" }
}

// What stops the mice from going, apart from the active route's being empty.
pub fn obstacle() -> Text? {
  if drafting.is_real and session.game.objection() is some(refusal) {
    return objection_in_words(refusal)
  }

  if drafting.decoys_needed > session.game.decoys_left() {
    return "There's no decoy left to be the violet one, so take it back."
  }

  if drafting.steps > 0
      and drafting.draft.routes.find_where(route => route.moves.is_empty()) is some(index) {
    return "Draw a path for {drafting.role(index).name_in_text} too."
  }

  none
}

table objection_in_words(refusal: Refusal) -> Str {
  :no_rehearsal => "No mouse will go before there has been a rehearsal."
  :no_model     => "No mouse will go until your model has all five habits."
  else          => "No mouse will go until your model matches every rehearsal."
}

fn ask_and_risk() {
  routes = copy drafting.draft.routes
  if await agrees_to(routes) { stage.risk_mouse(routes) }
}

// Asks the player, and says what the model expects of these routes.
pub fn agrees_to(routes: [Route]) -> Bool {
  await dialog.confirm(
    "Risk the only real mouse?",
    detail: prospects(routes),
    accept: "Send the mouse",
    decline: "Not yet",
  )
}

fn prospects(routes: [Route]) -> Text {
  model = session.model else panic("the mouse goes only when there's a model")
  forecast = match solver.fate_of_first(session.kitchen, model, routes, session.terms) {
    :at_collar => "Your model says that this {session.terms.noun} bells her."
    :caught => "Your model says that the mouse will be caught!"
    :loose if session.terms == :cooks =>
      "Your model says that the cook will come in first, which loses the game!"
    :loose => "Your model says that this route ends short of her collar, which loses the game!"
  }

  others = session.suspects.size - 1
  if others == 0 { return "{forecast} No other cat fits the rehearsals." }
  "{forecast} The rehearsals also fit {others.with_noun("other cat", "other cats")}."
}
