// A run, made ready to be watched beside what the model cat would have done.
import ./grid { Pose }
import ./habits { Habits }
import ./kitchen { Kitchen }
import ./rehearsal { Rehearsal }
import ./route { Route }
import ./scene { Frame, Scene }
import ./terms { Terms, cook_steps }
import ./laws

pub type Reel {
  pub readonly routes: List<Route>,
  pub readonly frames: List<Frame>,
  // The model's scenes, up to and including its first wrong step. What it would do after that
  // would tell the player nothing. It's empty if there's no model.
  pub readonly predicted: List<Scene> = [],
  pub readonly wrong_step: Int? = none,
  // Whether the first route is the real mouse's.
  pub readonly is_real: Bool = false,
}
  claim @frames.size >= 1 and @predicted.size <= @frames.size
  // Wherever the model is shown, it differs from her on the marked step and on no other.
  claim every step, scene in @predicted { (scene.frame != @frames[step]) == (@wrong_step == step) }
  // A model is shown as far as the mark, or to the end if there's none.
  claim if @wrong_step is some(step) {
    step >= 0 and @predicted.size == step + 1
  } else {
    @predicted.is_empty() or @predicted.size == @frames.size
  }

pub fn Reel.of(run: Rehearsal, kitchen: Kitchen, model: Habits?) -> Reel {
  claim result.routes == run.routes and result.frames == run.frames and not result.is_real
  claim result.predicted.is_empty() == (model is none)
  claim if model is some(habits) {
    result.wrong_step == run.first_wrong_step(kitchen, habits)
      and scene.play(kitchen, habits, run.routes).starts_with(result.predicted)
  }

  habits = model else return Reel { routes: run.routes, frames: run.frames }
  wrong_step = run.first_wrong_step(kitchen, habits)
  var predicted = scene.play(kitchen, habits, run.routes)
  if wrong_step is some(step) { predicted.truncate(step + 1) }
  Reel { routes: run.routes, frames: run.frames, predicted, wrong_step }
}

// The real thing is over as soon as the mouse is caught or has the collar, whatever a decoy does
// next, or else when the cook comes in.
pub fn Reel.for_real(self, terms: Terms) -> Reel {
  spec end = result.frames.size - 1
  claim result.is_real and result.routes == @routes
  claim end < @frames.size and result.frames == @frames[..end + 1]
  claim every step in 0..end { @frames[step].mice[0].fate == :loose }
  claim end == terms.last_step(@frames.size - 1) or @frames[end].mice[0].fate != :loose
  claim if terms == :cooks { end <= 6 }

  // The model is cut off at the same step, so its mark stays unless it came later than that.
  claim result.predicted == @predicted[..min(end + 1, @predicted.size)]

  latest = terms.last_step(@last_step())
  last = @frames[..latest].find_where(frame => not frame.mice[0].is_loose()) else latest
  Reel {
    routes: @routes,
    frames: @frames[..last + 1],
    predicted: @predicted[..min(last + 1, @predicted.size)],
    wrong_step: if @wrong_step is some(step) and step <= last { step } else { none },
    is_real: true,
  }
}

// Cutting the run short never changes its ending, so the board agrees with `Game.outcome`.
pub proof fn ends_as_the_run_does(whole: Reel, cut: Reel, kitchen: Kitchen, terms: Terms) {
  spec latest = terms.last_step(whole.last_step())

  require laws.is_fair_film(kitchen, whole.frames) and cut == whole.for_real(terms)
  require every frame in whole.frames { not frame.mice.is_empty() }

  claim cut.frames[cut.last_step()].mice[0].fate == whole.frames[latest].mice[0].fate

  if cut.last_step() < latest {
    laws.fate_is_final(kitchen, whole.frames, 0, cut.last_step(), latest)
  }
}

pub fn Reel.last_step(self) -> Int { @frames.size - 1 }

// Two routes of one step end their run at step 5. There's nothing left then but for her to come.
pub fn Reel.steps_before_cook(self, step: Int) -> Int {
  if step == @last_step() and @frames[step].mice[0].is_loose() { 0 } else { cook_steps - step }
}

// How many steps a mouse has lasted by this one.
pub fn Reel.steps_lasted(self, mouse: Int, step: Int) -> Int {
  @frames[..step].count(frame => frame.mice[mouse].is_loose())
}

// What a cat can do with her move, as an onlooker would put it.
pub table Deed | words: Str {
  keep_still   | "keeps still"
  step         | "steps forward"
  turn_left    | "turns left"
  turn_right   | "turns right"
  turn_about   | "spins right round"
  swerve_left  | "swerves a square to her left"
  swerve_right | "swerves a square to her right"
}

pub fn deed(before: Pose, after: Pose) -> Deed {
  has_moved = after.at != before.at
  if after.facing == before.facing {
    return if has_moved { :step } else { :keep_still }
  }

  if after.facing == before.facing.left() {
    return if has_moved { :swerve_left } else { :turn_left }
  }

  if after.facing == before.facing.right() {
    return if has_moved { :swerve_right } else { :turn_right }
  }

  :turn_about
}
