// The order of a turn, and a whole run of turns.
import ./cat { Mind }
import ./grid { Pose }
import ./habits { Habits }
import ./kitchen { Kitchen }
import ./laws
import ./mouse { Mouse }
import ./route { Move, Route }

// A run goes on this long after the last route has run out, so that her memory can be seen.
pub const extra_turns = 4

// All that the mice can see from their holes. She's alert on a turn when she notices a mouse.
pub data Frame { cat: Pose, is_alert: Bool = false, mice: List<Mouse> }

// A touch on her collar costs her the rest of the turn.
pub fn Frame.is_cat_startled(self) -> Bool {
  @mice.any(mouse => mouse.has_moved and mouse.fate == :at_collar)
}

pub data Scene { frame: Frame, mind: Mind = Mind {} }

pub fn opening(kitchen: Kitchen, routes: [Route]) -> Scene {
  claim result.frame.cat == kitchen.layout.cushion and result.mind == Mind {}
  claim result.frame.mice.size == routes.size
  claim every i, mouse in result.frame.mice { mouse.at == routes[i].hole and mouse.fate == :loose }

  Scene {
    frame: Frame {
      cat: kitchen.layout.cushion,
      mice: routes.map(route => Mouse { at: route.hole }),
    },
  }
}

// One turn: the mice move, and then the cat notices, chooses and moves.
pub fn Scene.after(self, kitchen: Kitchen, habits: Habits, moves: [Move]) -> Scene {
  require moves.size == @frame.mice.size
  claim laws.is_one_turn(kitchen, @frame, result.frame)
  claim laws.mice_go_first(kitchen, @frame, moves, result.frame)
  claim laws.cat_answers(kitchen, habits, @frame, result)
  claim laws.keeps_her_habits(kitchen, habits, self, result)

  // She never catches a mouse from a distance, and her collar is only reached from behind.
  claim every i in 0..moves.size {
    laws.is_fair_fate(@frame.cat, result.frame.cat, @frame.mice[i], result.frame.mice[i])
  }

  // Nor does she ever miss one, and a mouse that earns her collar always gets it.
  claim if laws.is_sound(kitchen, @frame) {
    laws.is_sound(kitchen, result.frame) and laws.has_due_fates(@frame, result.frame)
  }

  before = @frame
  moved = List.filled_by(moves.size, i => before.mice[i].after(moves[i], kitchen, before.cat))
  prove every i in 0..moves.size {
    laws.touches_collar(before.cat, before.mice[i], moved[i])
      == (moved[i].has_moved and moved[i].fate == :at_collar)
  }

  halfway = Frame { cat: before.cat, mice: moved }
  if halfway.is_cat_startled() {
    return Scene { frame: halfway, mind: Mind { ..@mind, reason: :startled } }
  }

  mind = @mind.after(kitchen, habits, before.cat, moved)
  cat = mind.move(kitchen, habits.turning, before.cat)
  mice = moved.map(mouse => if mouse.is_loose() and mouse.at == cat.at {
    Mouse { ..mouse, fate: :caught }
  } else {
    mouse
  })

  Scene { frame: Frame { cat, is_alert: not mind.noticed.is_empty(), mice }, mind }
}

// The turn with this number, counting from 0, in a run along these routes.
fn Scene.on_turn(self, kitchen: Kitchen, habits: Habits, routes: [Route], turn: Int) -> Scene {
  claim laws.is_one_turn(kitchen, @frame, result.frame)
  claim laws.is_in_order(kitchen, habits, routes, turn, self, result)
  claim laws.keeps_her_habits(kitchen, habits, self, result)
  claim if laws.is_sound(kitchen, @frame) {
    laws.is_sound(kitchen, result.frame) and laws.has_due_fates(@frame, result.frame)
  }

  @after(kitchen, habits, routes.map(route => route.move_on(turn)))
}

// The opening scene, and then the scene after each turn.
pub fn play(kitchen: Kitchen, habits: Habits, routes: [Route]) -> List<Scene> {
  // The cat rolls no dice and reads no clock, so the same routes always give the same run.
  claim never uses Random
  claim never uses Clock
  claim result.size >= 1 and result[0] == opening(kitchen, routes)
  claim every i in 1..result.size {
    laws.is_one_turn(kitchen, result[i - 1].frame, result[i].frame)
  }

  claim if laws.is_sound(kitchen, result[0].frame) {
    every i in 1..result.size {
      laws.is_sound(kitchen, result[i].frame)
        and laws.has_due_fates(result[i - 1].frame, result[i].frame)
    }
  }

  // No turn is skipped or played twice, and each keeps the order that `on_turn` claims.
  claim every i in 1..result.size {
    result[i] == result[i - 1].on_turn(kitchen, habits, routes, i - 1)
  }

  // It goes on until no mouse is loose, or until four turns after the longest route.
  claim every i in 1..result.size { laws.goes_on(routes, i - 1, result[i - 1].frame) }
  claim not laws.goes_on(routes, result.size - 1, result[result.size - 1].frame)

  longest = routes.map(route => route.moves.size).max() else 0
  var scenes: List<Scene> = [opening(kitchen, routes)]
  for turn in 0..longest + extra_turns {
    scene = scenes[turn]
    if not scene.frame.mice.any(mouse => mouse.is_loose()) { break }
    scenes.push(scene.on_turn(kitchen, habits, routes, turn))
  }

  scenes
}

// The same run, as the mice see it.
pub fn film(kitchen: Kitchen, habits: Habits, routes: [Route]) -> List<Frame> {
  spec scenes = play(kitchen, habits, routes)
  claim result.size == scenes.size and every i, frame in result { frame == scenes[i].frame }
  claim every i in 1..result.size { laws.is_one_turn(kitchen, result[i - 1], result[i]) }
  claim laws.is_whole_film(routes, result)
  claim if laws.is_sound_start(kitchen, routes) { laws.is_fair_film(kitchen, result) }

  play(kitchen, habits, routes).map(scene => scene.frame)
}
