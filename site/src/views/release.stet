// The button that lets the mice go, and the question that's asked before the real one is risked.
import widgets/dialog
import ../rules/game { Refusal }
import ../rules/solver
import ../state/planner
import ../state/session
import ../state/stage

pub view ReleaseButton() {
  live is_drawn = planner.draft.routes.all(route => route.is_legal(session.kitchen))

  if planner.is_real {
    <button
      class="primary"
      disabled={not @is_drawn or obstacle() is not none}
      on.click={await ask_and_risk()}
    >
      "Risk the mouse"
    </button>
  } else {
    <button
      class="primary"
      disabled={not @is_drawn or obstacle() is not none}
      on.click={stage.release_decoys()}
    >
      if planner.draft.routes.size == 1 { "Release the decoy" } else { "Release both decoys" }
    </button>
  }
}

// What stops the draft from being let go, apart from an empty route of the mouse that's being
// drawn.
pub fn obstacle() -> Text? {
  if planner.is_real and session.game.objection() is some(refusal) {
    return objection_in_words(refusal)
  }

  if planner.decoys_needed > session.game.decoys_left() {
    return "There's no decoy left to be the violet one, so take it back."
  }

  if planner.steps > 0
      and planner.draft.routes.find_where(route => route.moves.is_empty()) is some(index) {
    return "Draw a path for {planner.role(index).name_in_text} too."
  }

  none
}

table objection_in_words(refusal: Refusal) -> Str {
  :no_rehearsal => "No mouse will go before there has been a rehearsal."
  :no_model     => "No mouse will go until your model has all five habits."
  else          => "No mouse will go until your model matches every rehearsal."
}

fn ask_and_risk() {
  (kitchen, routes) = (session.number, copy planner.draft.routes)
  if await dialog.confirm(
    "Risk the only real mouse?",
    detail: prospects(),
    accept: "Send the mouse",
    decline: "Not yet",
  ) {
    // Back may have led to another kitchen while the question was open.
    if session.number == kitchen { stage.risk_mouse(routes) }
  }
}

fn prospects() -> Text {
  model = session.model else panic("the mouse goes only when there's a model")
  forecast = match solver.fate_of_first(session.kitchen, model, planner.draft.routes) {
    :at_collar => "Your model says that this route bells her."
    :caught => "Your model says that the mouse will be caught!"
    :loose => "Your model says that this route ends short of her collar, which loses the game!"
  }

  others = session.suspects.size - 1
  if others == 0 { return "{forecast} No other cat fits the rehearsals." }
  "{forecast} The rehearsals also fit {others.with_noun("other cat", "other cats")}."
}
