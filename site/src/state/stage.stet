// What the board is showing, and the playing of replays.
import ../rules/deal { Deal }
import ../rules/reel { Reel }
import ../rules/route { Route }
import ../rules/sketch { Choice }
import ../rules/terms { cook_steps }
import ./drafting
import ./session

const step_time = 650ms

pub type Act = rehearsal(index: Int) | next_rehearsal | real_mouse | safe_plan

pub var act = Act.next_rehearsal

// The step of the replay that's showing. Another tab may swap the replay for a shorter one.
var wanted_step = 0
live last_step = @reel?.last_step() else 0
pub live step = min(@wanted_step, @last_step)

// A run that has only just been let go keeps its later steps to itself.
pub var is_premiere = false

pub live acts = list_acts()
pub live reel = reel_for(@act)

// In a cook's kitchen, as of the moment that the board shows. A rehearsal takes none of them.
pub live steps_before_cook = match @reel {
  some(reel) => if reel.is_real { reel.steps_before_cook(@step) } else { cook_steps }
  none => if drafting.is_real { cook_steps - drafting.steps } else { cook_steps }
}

// Her habits stay hidden until the real mouse has been seen to the end of its run.
pub live answer: Deal? = if @is_premiere { none } else { session.game.answer() }

// This also chooses what's showing when the page opens.
task follow_other_tabs {
  restart on session.interruptions

  if @acts.has(@act) { open(@act) } else { open_usual_act() }
}

// Shows the next thing to do, or the real run if the game is over.
pub fn open_usual_act() {
  open(if @acts.has(:next_rehearsal) { :next_rehearsal } else { :real_mouse })
}

fn list_acts() -> List<Act> {
  var listed = List.filled_by(session.game.rehearsals.size, index => Act.rehearsal(index))
  if session.game.decoys_left() > 0 and not session.game.is_over() { listed.push(:next_rehearsal) }
  listed.push(:real_mouse)
  if @answer is not none { listed.push(:safe_plan) }
  listed
}

fn reel_for(act: Act) -> Reel? {
  match act {
    :rehearsal(index) =>
      Reel.of(try session.game.rehearsals.get(index), session.kitchen, session.model)
    :next_rehearsal => none
    :real_mouse => session.performance
    :safe_plan => {
      run = (try session.game.answer()).demonstration()
      Reel.of(run, session.kitchen, session.model).for_real(session.terms)
    }
  }
}

// A replay opens at the model's first wrong step, or else at its end.
pub fn open(act: Act) {
  @act = act
  @is_premiere = false
  drafting.turn_to(if act == :real_mouse { :real_mouse } else { :decoys })
  go_to_step(@reel?.wrong_step else @last_step)
}

// Changes the model. A replay that's at rest moves to where the new model first goes wrong.
pub fn choose(choice: Choice) {
  session.choose(choice)
  if not play.running and not @is_premiere { go_to_step(@reel?.wrong_step else @step) }
}

pub fn go_to_step(step: Int) {
  play.stop()
  @wanted_step = step.clamp(0, @last_step)
  if @step == @last_step { @is_premiere = false }
}

pub fn play_or_pause() {
  if play.running { go_to_step(@step) } else { play() }
}

// Plays on from the step that's showing, or from the start if that's the last.
pub action play() {
  restart if running

  if @step == @last_step { @wanted_step = 0 }
  loop {
    await sleep(step_time)
    if @step == @last_step { break }
    @wanted_step += 1
  }

  // A new rehearsal comes to rest where there's something to learn.
  if @is_premiere and @act != :real_mouse { @wanted_step = @reel?.wrong_step else @step }
  @is_premiere = false
}

pub fn release_decoys() {
  if not session.rehearse(drafting.draft.routes) { return }
  drafting.reset()
  premiere(:rehearsal(session.game.rehearsals.size - 1))
}

pub fn risk_mouse(routes: [Route]) {
  if session.risk_mouse(routes) { premiere(:real_mouse) }
}

fn premiere(act: Act) {
  @act = act
  @wanted_step = 0
  @is_premiere = true
  play()
}
