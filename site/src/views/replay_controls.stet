// The timeline and the caption below a replay.
import icons { Icon }
import ../rules/reel { Deed, Reel, deed }
import ../rules/scene { Frame }
import ../state/stage
import ./narration

pub view ReplayControls(reel: Reel, step: Int) {
  <div class="timeline" role="group" aria-label="Steps">
    <div class="column legend" aria-hidden="true">
      <span>"Step"</span><span>"Cat"</span><span>"Model"</span>
    </div>
    for number in 1..reel.frames.size {
      <StepButton reel={reel} number={number} is_current={number == step}/>
    }
  </div>
  <div class="caption">
    <Transport step={step} last_step={reel.last_step()}/>
    <div class="lines">
      <p id="caption" aria-live={if stage.play.running { "off" } else { "polite" }}>
        if step > 0 { <strong>"Step {step}. "</strong> }
        {narration.what_happened(reel, step)}
      </p>
      <p id="model-caption" class.wrong={reel.wrong_step == step}>
        {narration.what_the_model_did(reel, step)}
      </p>
    </div>
  </div>
}

view Transport(step: Int, last_step: Int) {
  <div class="transport">
    <button
      class="ghost icon"
      aria-label="Step back"
      disabled={step == 0}
      on.click={stage.go_to_step(step - 1)}
    >
      <Icon name={icons.chevron_left}/>
    </button>
    <button
      class="icon"
      aria-label={if stage.play.running { "Pause" } else { "Play" }}
      on.click={stage.play_or_pause()}
    >
      <Icon name={if stage.play.running { icons.pause } else { icons.play }}/>
    </button>
    <button
      class="ghost icon"
      aria-label="Step forward"
      disabled={step == last_step}
      on.click={stage.go_to_step(step + 1)}
    >
      <Icon name={icons.chevron_right}/>
    </button>
  </div>
}

view StepButton(reel: Reel, number: Int, is_current: Bool) {
  if stage.is_premiere and number > stage.step { return }
  <button
    class="plain column"
    class.wrong={reel.wrong_step == number}
    aria-label="Step {number}"
    aria-current={if is_current { "step" }}
    on.click={stage.go_to_step(number)}
  >
    <span>"{number}"</span>
    <Glyph before={reel.frames[number - 1]} after={reel.frames[number]} class="real"/>
    if reel.predicted.get(number) is some(scene) {
      <Glyph before={reel.predicted[number - 1].frame} after={scene.frame} class="model"/>
    }
  </button>
}

view Glyph(before: Frame, after: Frame, ...span) {
  live done = deed(before.cat, after.cat)

  <span class="glyph" class.noticing={after.is_alert} data-deed={@done.name} ...>
    <Icon name={icon_for(@done)}/>
  </span>
}

table icon_for(deed: Deed) -> icons.Drawing {
  :keep_still   => icons.dot
  :step         => icons.arrow_up
  :turn_left    => icons.rotate_ccw
  :turn_right   => icons.rotate_cw
  :turn_about   => icons.refresh_cw
  :swerve_left  => icons.corner_up_left
  :swerve_right => icons.corner_up_right
}
