// The buttons and the advice below the board, while routes are drawn.
import icons { Icon }
import ../rules/cast { Role }
import ../rules/terms { cook_steps }
import ../state/planner
import ../state/session
import ./figures { Runner }
import ./hint_buttons { RouteHint }
import ./narration
import ./release { ReleaseButton }

pub view PlanControls() {
  <div class="toolbar">
    <div class="routes">
      for index, route in planner.draft.routes key index {
        <RouteButton index={index} role={planner.role(index)} steps={route.moves.size}/>
      }
      if planner.draft.terms == :ordinary { <SecondDecoyButton/> }
    </div>
    <Tools/>
  </div>
  <div class="last-word">
    <p id="advice" role="status" class.danger={planner.snag is not none}>{advice()}</p>
    <ReleaseButton/>
  </div>
}

view SecondDecoyButton() {
  live has_spare = session.game.decoys_left() > planner.decoys_needed

  if planner.draft.routes.size == 1 {
    <button class="ghost" disabled={not @has_spare} on.click={planner.add_second()}>
      <Icon name={icons.plus}/>
      if planner.is_real { "Spare decoy" } else { "Second decoy" }
    </button>
  } else {
    <button
      class="ghost icon"
      aria-label="Take back the violet decoy"
      on.click={planner.remove_second()}
    >
      <Icon name={icons.x}/>
    </button>
  }
}

view Tools() {
  <div class="row end tools">
    if planner.is_real { <RouteHint/> }
    <button class="ghost" on.click={planner.add_move(:wait)}>
      <Icon name={icons.hourglass}/>"Wait"
    </button>
    <button class="ghost" disabled={not planner.can_undo} on.click={planner.undo()}>
      <Icon name={icons.undo_2}/>"Undo"
    </button>
    <button class="ghost" disabled={planner.steps == 0} on.click={planner.clear()}>
      <Icon name={icons.eraser}/>"Clear"
    </button>
  </div>
}

view RouteButton(index: Int, role: Role, steps: Int) {
  <button
    class="route"
    style.--role={role.color}
    aria-pressed={index == planner.draft.active}
    on.click={planner.select(index)}
  >
    <svg viewBox="-40 -40 80 84" aria-hidden="true"><Runner role={role}/></svg>
    <span class="words">
      <span>"{role.label} "</span>
      <small>"{steps}/{planner.draft.terms.max_steps}"</small>
    </span>
  </button>
}

fn advice() -> Text {
  match planner.snag {
    some(:blocked) => return "There's no way through furniture or a wall."
    some(:too_long) =>
      return "That's too far. A route has {planner.draft.terms.max_steps} steps at most."
    none => {}
  }

  if release.obstacle() is some(obstacle) { return obstacle }
  if planner.steps == 0 { return instruction(planner.role(planner.draft.active)) }

  // A plan stands or falls with the mouse, whichever of its routes is being drawn.
  is_decided = planner.draft.terms == :cooks and (planner.forecast?.fate(0) else :loose) != :loose
  outlook(if is_decided { 0 } else { planner.draft.active })
}

fn instruction(role: Role) -> Text {
  if role == :real_mouse {
    return "Plot a route onto her square from right behind her. The bell marks the way in."
  }

  "Click or drag on the floor to draw a path for {role.name_in_text}. Click a hole to start from there."
}

fn outlook(index: Int) -> Text {
  who = planner.role(index).name_in_text
  whereabouts = "After step {planner.steps}, {who} is on {planner.draft.route().end().name()}."
  forecast = planner.forecast else return whereabouts
  step = forecast.last_step_of(index)
  match forecast.fate(index) {
    :loose if planner.draft.terms == :cooks and step == cook_steps =>
      "{whereabouts} Then the cook would come in, with the cat not belled."
    :loose =>
      "{whereabouts} Your model {narration.model_move(forecast.scenes, step, planner.is_real)}."
    :caught => "Your model would catch {who} at step {step}."
    :at_collar => "If your model is right, {who} reaches her collar at step {step}."
  }
}
