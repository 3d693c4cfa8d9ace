// The notice above the board in a cook's kitchen, which counts down to her coming.
import icons { Icon }
import ../rules/terms { cook_steps }
import ../state/stage

pub view CookNotice() {
  live steps = stage.steps_before_cook

  <div class="cook-notice">
    <Icon name={icons.chef_hat}/>
    <b id="countdown">{countdown(@steps)}</b>
    // These are unseen. They keep room for whichever count wraps most, so the board never moves.
    for count in 0..=cook_steps { <b class="stand-in" data-words={countdown(count)}></b> }
    <span class="footsteps" aria-hidden="true">
      for step in 0..cook_steps { <i class.left={step < @steps}></i> }
    </span>
    <small id="cook-rule">{rule_for(stage.act)}</small>
  </div>
}

fn countdown(steps: Int) -> Text { "{steps.with_noun("step", "steps")} before the cook comes" }

table rule_for(act: stage.Act) -> Str {
  :real_mouse or :safe_plan => "The mouse goes with the decoy that was kept back."
  _                         => "Rehearsals have no cook, and only four decoys. One is kept back for the mouse."
}
