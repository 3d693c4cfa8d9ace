// What the board is showing, and the playing of replays.
import router
import widgets/dialog
import widgets/toasts
import ../rules/deal { Deal, Number }
import ../rules/link { Loss }
import ../rules/reel { Reel }
import ../rules/route { Route }
import ../rules/sketch { Choice }
import ../rules/terms { cook_steps }
import ./drafting
import ./session

const step_time = 650ms

pub type Act = rehearsal(index: Int) | next_rehearsal | real_mouse | safe_plan

pub var act = Act.next_rehearsal

// The step of the replay that's showing. Another tab may swap the replay for a shorter one.
var wanted_step = 0
live last_step = @reel?.last_step() else 0
pub live step = min(@wanted_step, @last_step)

// A run that has only just been let go keeps its later steps to itself.
pub var is_premiere = false

pub live acts = list_acts()
pub live reel = reel_for(@act)

// In a cook's kitchen, as of the moment that the board shows. A rehearsal takes none of them.
pub live steps_before_cook = match @reel {
  some(reel) => if reel.is_real { reel.steps_before_cook(@step) } else { cook_steps }
  none => if drafting.is_real { cook_steps - drafting.steps } else { cook_steps }
}

// Her habits stay hidden until the real mouse has been seen to the end of its run.
pub live answer: Deal? = if @is_premiere { none } else { session.game.answer() }

// The address always names the kitchen, so that it can be shared, and Back returns to the last one.
task follow_address {
  restart on router.url

  (kitchen, code) = (session.number_in_address(), session.code_in_address())
  if kitchen is some(number) { visit(number) }
  if code is some(text) { follow_link(text) }
  if kitchen is none or code is not none { router.replace("?kitchen={session.number}") }
}

fn visit(kitchen: Number) {
  if kitchen == session.number { return session.note_visit() }
  session.enter(kitchen)
  drafting.resume()
  open(usual_act())
}

// The address turns plain while this waits for an answer, so a reload forgets the link.
action follow_link(code: Text) {
  restart if running

  await take_up_or_ask(code) catch flaw {
    toasts.show("This link can't be used, because {flaw.reason}.", kind: :error, duration: 0s)
  }
}

fn take_up_or_ask(code: Str) {
  session.take_up(code, has_yes: false) catch Loss(loss) {
    if not await agrees_to_lose(loss) { return }

    // The link is judged afresh, since another tab may have moved the game on meanwhile.
    session.take_up(code, has_yes: true) catch Loss(_) { panic("a yes accepts any loss") }
  }

  open(usual_act())
}

fn agrees_to_lose(loss: Loss) -> Bool {
  (question, detail) = match loss {
    :whole_game => (
      "End your game in kitchen {session.number}?",
      "This link's game is over. It would replace yours, with any cards that you've chosen, and show her habits. You couldn't play this kitchen again.",
    )
    :cards(cards) => (
      "Replace your model with the link's?",
      "You'd lose {if cards.size == 1 { "this card" } else { "these cards" }}: {cards.map(card => card.words().0).join(", ")}.",
    )
  }

  await dialog.confirm(
    question,
    detail: detail,
    accept: "Open the link",
    decline: "Keep my game",
    is_destructive: true,
  )
}

// This also chooses what's showing when the page opens.
task follow_other_tabs {
  restart on session.interruptions

  open(if @acts.has(@act) { @act } else { usual_act() })
}

fn usual_act() -> Act {
  if @acts.has(:next_rehearsal) { :next_rehearsal } else { :real_mouse }
}

fn list_acts() -> List<Act> {
  var listed = List.filled_by(session.game.rehearsals.size, index => Act.rehearsal(index))
  if session.game.decoys_left() > 0 and not session.game.is_over() { listed.push(:next_rehearsal) }
  listed.push(:real_mouse)
  if @answer is not none { listed.push(:safe_plan) }
  listed
}

fn reel_for(act: Act) -> Reel? {
  match act {
    :rehearsal(index) =>
      Reel.of(try session.game.rehearsals.get(index), session.kitchen, session.model)
    :next_rehearsal => none
    :real_mouse => session.performance
    :safe_plan => {
      run = (try session.game.answer()).demonstration()
      Reel.of(run, session.kitchen, session.model).for_real(session.terms)
    }
  }
}

// A replay opens at the model's first wrong step, or else at its end.
pub fn open(act: Act) {
  @act = act
  @is_premiere = false
  drafting.turn_to(if act == :real_mouse { :real_mouse } else { :decoys })
  go_to_step(@reel?.wrong_step else @last_step)
}

// Changes the model. A replay that's at rest moves to where the new model first goes wrong.
pub fn choose(choice: Choice) {
  session.choose(choice)
  if not play.running and not @is_premiere { go_to_step(@reel?.wrong_step else @step) }
}

pub fn go_to_step(step: Int) {
  play.stop()
  @wanted_step = step.clamp(0, @last_step)
  if @step == @last_step { @is_premiere = false }
}

pub fn play_or_pause() {
  if play.running { go_to_step(@step) } else { play() }
}

// Plays on from the step that's showing, or from the start if that's the last.
pub action play() {
  restart if running

  if @step == @last_step { @wanted_step = 0 }
  loop {
    await sleep(step_time)
    if @step == @last_step { break }
    @wanted_step += 1
  }

  // A new rehearsal comes to rest where there's something to learn.
  if @is_premiere and @act != :real_mouse { @wanted_step = @reel?.wrong_step else @step }
  @is_premiere = false
}

pub fn release_decoys() {
  if not session.rehearse(drafting.draft.routes) { return }
  drafting.reset()
  premiere(:rehearsal(session.game.rehearsals.size - 1))
}

pub fn risk_mouse(routes: [Route]) {
  if session.risk_mouse(routes) { premiere(:real_mouse) }
}

fn premiere(act: Act) {
  @act = act
  @wanted_step = 0
  @is_premiere = true
  play()
}
