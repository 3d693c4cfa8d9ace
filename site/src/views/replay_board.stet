// The board while it shows a step of a replay.
import ../rules/cast
import ../rules/reel { Reel }
import ../state/session
import ./board { Board }
import ./figures { Bell }
import ./geometry
import ./senses_overlay { Senses }
import ./tokens { CatToken, MouseToken }
import ./trail { StepNumbers, Trail }

pub view ReplayBoard(reel: Reel, step: Int) {
  live frame = reel.frames[step]
  live is_belled = reel.is_real and @frame.mice[0].fate == :at_collar
  live poses = reel.frames[..step + 1].map(frame => frame.cat)

  <Board
    kitchen={session.kitchen}
    role="img"
    aria-label="The kitchen at step {step}, with the cat on {@frame.cat.at.name()}, facing {@frame.cat.facing.word}"
  >
    // She notices before she moves, so these are the senses that decided this step.
    if step < reel.predicted.size and not @is_belled {
      <Senses cat={reel.predicted[max(step - 1, 0)].frame.cat}/>
    }
    for index, route in reel.routes key index {
      <Trail route={route} role={cast.role(index, reel.is_real)}/>
    }
    <polyline class="paw-prints" points={trail.points(@poses.map(pose => pose.at))}/>
    for index, route in reel.routes key index {
      <MouseToken
        route={route}
        steps={reel.steps_lasted(index, step)}
        role={cast.role(index, reel.is_real)}
        fate={@frame.mice[index].fate}
      />
    }
    if reel.predicted.get(step) is some(scene) and (reel.wrong_step == step or not @is_belled) {
      <CatToken
        poses={reel.predicted[..step + 1].map(it => it.frame.cat)}
        coat={:blueprint}
        is_alert={scene.frame.is_alert}
        is_wrong={reel.wrong_step == step}
      />
    }
    <CatToken poses={@poses} coat={:fur} is_alert={@frame.is_alert}/>
    if @is_belled {
      <g class="belled" transform={geometry.placed(@frame.cat.at)}>
        for _ in 0..3 { <circle class="peal" r="60"/> }
        <g class="swing"><g transform="scale(2)"><Bell/></g></g>
      </g>
    }
    for index, route in reel.routes key index {
      <StepNumbers route={route} role={cast.role(index, reel.is_real)}/>
    }
  </Board>
}
