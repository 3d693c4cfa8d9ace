// The two buttons that help a player who's stuck.
import icons { Icon }
import widgets/toasts
import ../rules/grid { Square }
import ../rules/hints
import ../rules/terms { Terms }
import ../state/drafting
import ../state/session
import ./narration

pub view ModelHint(...button) {
  <button aria-label="Hint for the model" on.click={toasts.show(model_hint(), duration: 8s)} ...>
    "Hint"
  </button>
}

fn model_hint() -> Text {
  if hints.habit_to_rethink(session.game.sketch, session.suspects) is some(habit) {
    return "Think again about her {habit.name}."
  }

  match hints.open_habits(session.suspects) {
    [] => "There's nothing more to learn. Plot the real mouse's route."
    [:preference] =>
      "Only her preference is unsettled. It shows when she notices two decoys at once."
    open => "The rehearsals haven't settled her {narration.list_habits(open)}."
  }
}

pub view RouteHint() {
  <button
    class="ghost"
    aria-label="Hint for the route"
    disabled={session.model is none}
    on.click={follow_tip()}
  >
    <Icon name={icons.lightbulb}/>
    "Hint"
  </button>
}

fn follow_tip() {
  model = session.model else return
  drafting.select(0)
  match hints.route_tip(session.kitchen, model, drafting.draft) {
    :next(index, move) => {
      drafting.select(index)
      drafting.add_move(move)
    }
    :arrived => toasts.show("This {session.terms.noun} already bells your model.")
    :start_again(holes) => toasts.show(
      "There's no way on from here. Your model can be belled {where_to_start(holes)}.",
      duration: 8s,
    )
    :unbellable => toasts.show(unbellable_in_words(session.terms), duration: 8s)
  }
}

fn where_to_start(holes: [Square]) -> Text {
  if holes.size == 1 { return "by a mouse that goes alone from {holes[0].name()}" }
  "if the mouse starts from {holes[0].name()} and the decoy from {holes[1].name()}"
}

table unbellable_in_words(terms: Terms) -> Str {
  :ordinary => "No lone mouse can bell your model. One can bell the real cat, so your model isn't her."
  :cooks    => "No plan bells your model. One bells the real cat, so your model isn't her."
}
