// A run, made ready to be watched.
import ./grid { Pose }
import ./rehearsal { Rehearsal }
import ./route { Route }
import ./scene { Frame }

pub data Reel { routes: List<Route>, frames: List<Frame> }

pub fn Reel.of(run: Rehearsal) -> Reel { Reel { routes: run.routes, frames: run.frames } }

pub fn Reel.last_step(self) -> Int { @frames.size - 1 }

// How many steps a mouse has lasted by this one.
pub fn Reel.steps_lasted(self, mouse: Int, step: Int) -> Int {
  @frames[..step].count(frame => frame.mice[mouse].is_loose())
}

// What a cat can do with her move, as an onlooker would put it.
pub table Deed | words: Str {
  keep_still   | "keeps still"
  step         | "steps forward"
  turn_left    | "turns left"
  turn_right   | "turns right"
  turn_about   | "spins right round"
  swerve_left  | "swerves a square to her left"
  swerve_right | "swerves a square to her right"
}

pub fn deed(before: Pose, after: Pose) -> Deed {
  has_moved = after.at != before.at
  if after.facing == before.facing {
    return if has_moved { :step } else { :keep_still }
  }

  if after.facing == before.facing.left() {
    return if has_moved { :swerve_left } else { :turn_left }
  }

  if after.facing == before.facing.right() {
    return if has_moved { :swerve_right } else { :turn_right }
  }

  :turn_about
}
