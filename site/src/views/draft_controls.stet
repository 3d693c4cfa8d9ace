// The buttons and the advice below the board, while routes are drawn.
import icons { Icon }
import ../rules/cast { Role }
import ../rules/terms { cook_steps }
import ../state/drafting
import ../state/session
import ./figures { Runner }
import ./hint_buttons { RouteHint }
import ./narration
import ./release { ReleaseButton }

pub view DraftControls() {
  <div class="toolbar">
    <div class="routes">
      for index, route in drafting.draft.routes key index {
        <RouteButton index={index} role={drafting.role(index)} steps={route.moves.size}/>
      }
      if drafting.draft.terms == :ordinary { <SecondDecoyButton/> }
    </div>
    <Tools/>
  </div>
  <div class="last-word">
    <p id="advice" role="status" class.danger={drafting.snag is not none}>{advice()}</p>
    <ReleaseButton/>
  </div>
}

view SecondDecoyButton() {
  live has_spare = session.game.decoys_left() > drafting.decoys_needed

  if drafting.draft.routes.size == 1 {
    <button class="ghost" disabled={not @has_spare} on.click={drafting.add_second()}>
      <Icon name={icons.plus}/>
      if drafting.is_real { "Spare decoy" } else { "Second decoy" }
    </button>
  } else {
    <button
      class="ghost icon"
      aria-label="Take back the violet decoy"
      on.click={drafting.remove_second()}
    >
      <Icon name={icons.x}/>
    </button>
  }
}

view Tools() {
  <div class="row end tools">
    if drafting.is_real { <RouteHint/> }
    <button class="ghost" on.click={drafting.add_move(:wait)}>
      <Icon name={icons.hourglass}/>"Wait"
    </button>
    <button class="ghost" disabled={not drafting.can_undo} on.click={drafting.undo()}>
      <Icon name={icons.undo_2}/>"Undo"
    </button>
    <button class="ghost" disabled={drafting.steps == 0} on.click={drafting.clear()}>
      <Icon name={icons.eraser}/>"Clear"
    </button>
  </div>
}

view RouteButton(index: Int, role: Role, steps: Int) {
  <button
    class="route"
    style.--role={role.color}
    aria-pressed={index == drafting.draft.active}
    on.click={drafting.select(index)}
  >
    <svg viewBox="-40 -40 80 84" aria-hidden="true"><Runner role={role}/></svg>
    <span class="words">
      <span>"{role.label} "</span>
      <small>"{steps}/{drafting.draft.terms.max_steps}"</small>
    </span>
  </button>
}

fn advice() -> Text {
  match drafting.snag {
    some(:blocked) => return "There's no way through furniture or a wall."
    some(:too_long) =>
      return "That's too far. A route has {drafting.draft.terms.max_steps} steps at most."
    none => {}
  }

  if release.obstacle() is some(obstacle) { return obstacle }
  if drafting.steps == 0 { return instruction(drafting.role(drafting.draft.active)) }

  // A plan stands or falls with the mouse, whichever of its routes is being drawn.
  is_decided = drafting.draft.terms == :cooks and (drafting.forecast?.fate(0) else :loose) != :loose
  outlook(if is_decided { 0 } else { drafting.draft.active })
}

fn instruction(role: Role) -> Text {
  if role == :real_mouse {
    return "Plot a route onto her square from right behind her. The bell marks the way in."
  }

  "Click or drag on the floor to draw a path for {role.name_in_text}. Click a hole to start from there."
}

fn outlook(index: Int) -> Text {
  who = drafting.role(index).name_in_text
  whereabouts = "After step {drafting.steps}, {who} is on {drafting.draft.route().end().name()}."
  forecast = drafting.forecast else return whereabouts
  step = forecast.last_step_of(index)
  match forecast.fate(index) {
    :loose if drafting.draft.terms == :cooks and step == cook_steps =>
      "{whereabouts} Then the cook would come in, with the cat not belled."
    :loose =>
      "{whereabouts} Your model {narration.model_move(forecast.scenes, step, drafting.is_real)}."
    :caught => "Your model would catch {who} at step {step}."
    :at_collar => "If your model is right, {who} reaches her collar at step {step}."
  }
}
