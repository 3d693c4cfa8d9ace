// The order of a turn, and a whole run of turns.
import ./cat { Mind, is_one_move }
import ./grid { Pose }
import ./habits { Habits }
import ./kitchen { Kitchen }
import ./mouse { Mouse }
import ./route { Move, Route }

// A run goes on this long after the last route has run out, so that her memory can be seen.
pub const extra_turns = 4

// All that the mice can see from their holes. She's alert on a turn when she notices a mouse.
pub data Frame { cat: Pose, is_alert: Bool = false, mice: List<Mouse> }

// A touch on her collar costs her the rest of the turn.
pub fn Frame.is_cat_startled(self) -> Bool {
  @mice.any(mouse => mouse.has_moved and mouse.fate == :at_collar)
}

pub data Scene { frame: Frame, mind: Mind = Mind {} }

pub fn opening(kitchen: Kitchen, routes: [Route]) -> Scene {
  Scene {
    frame: Frame { cat: kitchen.plan.cushion, mice: routes.map(route => Mouse { at: route.hole }) },
  }
}

// One turn: the mice move, and then the cat notices, chooses and moves.
pub fn Scene.after(self, kitchen: Kitchen, habits: Habits, moves: [Move]) -> Scene {
  require moves.size == @frame.mice.size
  claim is_one_turn(kitchen, @frame, result.frame)

  // She never catches a mouse from a distance, and her collar is only reached from behind.
  claim every i in 0..moves.size {
    is_fair_fate(@frame.cat, result.frame.cat, @frame.mice[i], result.frame.mice[i])
  }

  before = @frame
  moved = List.filled_by(moves.size, i => before.mice[i].after(moves[i], kitchen, before.cat))

  halfway = Frame { cat: before.cat, mice: moved }
  if halfway.is_cat_startled() {
    return Scene { frame: halfway, mind: Mind { ..@mind, reason: :startled } }
  }

  mind = @mind.after(kitchen, habits, before.cat, moved)
  cat = mind.move(kitchen, habits.turning, before.cat)
  mice = moved.map(mouse => if mouse.is_loose() and mouse.at == cat.at {
    Mouse { ..mouse, fate: :caught }
  } else {
    mouse
  })

  Scene { frame: Frame { cat, is_alert: not mind.noticed.is_empty(), mice }, mind }
}

// Nothing moves more than one square in a turn, or into furniture or a wall. A mouse that has been
// caught, or has reached the collar, stays as it is.
pub spec fn is_one_turn(kitchen: Kitchen, before: Frame, after: Frame) -> Bool {
  is_one_move(kitchen, before.cat, after.cat)
    and after.mice.size == before.mice.size
    and every i in 0..before.mice.size { is_one_step(kitchen, before.mice[i], after.mice[i]) }
}

spec fn is_one_step(kitchen: Kitchen, before: Mouse, after: Mouse) -> Bool {
  if not before.is_loose() { return after.at == before.at and after.fate == before.fate }
  after.at == before.at or (before.at.distance(after.at) == 1 and kitchen.is_open(after.at))
}

spec fn is_fair_fate(cat_before: Pose, cat_after: Pose, before: Mouse, after: Mouse) -> Bool {
  if not before.is_loose() { return true }
  match after.fate {
    :loose => true
    :caught => after.at == cat_before.at or after.at == cat_after.at
    :at_collar =>
      before.at == cat_before.behind() and after.at == cat_before.at and cat_after == cat_before
  }
}

// The opening scene, and then the scene after each turn.
pub fn play(kitchen: Kitchen, habits: Habits, routes: [Route]) -> List<Scene> {
  // The cat rolls no dice and reads no clock, so the same routes always give the same run.
  claim never uses Random
  claim never uses Clock
  claim result.size >= 1 and result[0] == opening(kitchen, routes)
  claim every i in 1..result.size { is_one_turn(kitchen, result[i - 1].frame, result[i].frame) }

  longest = routes.map(route => route.moves.size).max() else 0
  var scenes: List<Scene> = [opening(kitchen, routes)]
  for turn in 0..longest + extra_turns {
    scene = scenes[turn]
    if not scene.frame.mice.any(mouse => mouse.is_loose()) { break }
    scenes.push(scene.after(kitchen, habits, routes.map(route => route.move_on(turn))))
  }

  scenes
}

// The same run, as the mice see it.
pub fn film(kitchen: Kitchen, habits: Habits, routes: [Route]) -> List<Frame> {
  claim every i in 1..result.size { is_one_turn(kitchen, result[i - 1], result[i]) }

  play(kitchen, habits, routes).map(scene => scene.frame)
}
