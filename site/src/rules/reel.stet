// A run, made ready to be watched beside what the model cat would have done.
import ./grid { Pose }
import ./habits { Habits }
import ./kitchen { Kitchen }
import ./rehearsal { Rehearsal }
import ./route { Route }
import ./scene { Frame, Scene }

pub data Reel {
  routes: List<Route>,
  frames: List<Frame>,
  // The model's scenes, up to and including its first wrong step. What it would do after that
  // would tell the player nothing. It's empty if there's no model.
  predicted: List<Scene> = [],
  wrong_step: Int? = none,
  // Whether the first route is the real mouse's.
  is_real: Bool = false,
}

pub fn Reel.of(run: Rehearsal, kitchen: Kitchen, model: Habits?) -> Reel {
  habits = model else return Reel { routes: run.routes, frames: run.frames }
  wrong_step = run.first_wrong_step(kitchen, habits)
  var predicted = scene.play(kitchen, habits, run.routes)
  if wrong_step is some(step) { predicted.truncate(step + 1) }
  Reel { routes: run.routes, frames: run.frames, predicted, wrong_step }
}

// The real thing is over as soon as the mouse is caught or has the collar, whatever a decoy does
// next.
pub fn Reel.for_real(self) -> Reel {
  last = @steps_lasted(0, @last_step())
  Reel {
    routes: @routes,
    frames: @frames[..last + 1],
    predicted: @predicted[..min(last + 1, @predicted.size)],
    wrong_step: if @wrong_step is some(step) and step <= last { step } else { none },
    is_real: true,
  }
}

pub fn Reel.last_step(self) -> Int { @frames.size - 1 }

// How many steps a mouse has lasted by this one.
pub fn Reel.steps_lasted(self, mouse: Int, step: Int) -> Int {
  @frames[..step].count(frame => frame.mice[mouse].is_loose())
}

// What a cat can do with her move, as an onlooker would put it.
pub table Deed | words: Str {
  keep_still   | "keeps still"
  step         | "steps forward"
  turn_left    | "turns left"
  turn_right   | "turns right"
  turn_about   | "spins right round"
  swerve_left  | "swerves a square to her left"
  swerve_right | "swerves a square to her right"
}

pub fn deed(before: Pose, after: Pose) -> Deed {
  has_moved = after.at != before.at
  if after.facing == before.facing {
    return if has_moved { :step } else { :keep_still }
  }

  if after.facing == before.facing.left() {
    return if has_moved { :swerve_left } else { :turn_left }
  }

  if after.facing == before.facing.right() {
    return if has_moved { :swerve_right } else { :turn_right }
  }

  :turn_about
}
