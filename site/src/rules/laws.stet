// The laws that every turn and every run keep. Only claims use this. scene.stet has the code that
// keeps to them.
import ./cards
import ./cat { is_chase, is_noticed, is_one_move }
import ./grid { Pose }
import ./habits { Habits }
import ./kitchen { Kitchen }
import ./mouse { Fate, Mouse }
import ./route { Move, Route }
import ./scene { Frame, Scene }

// Nothing moves more than one square in a turn, or into furniture or a wall. A mouse that has been
// caught, or has reached the collar, stays as it is.
pub spec fn is_one_turn(kitchen: Kitchen, before: Frame, after: Frame) -> Bool {
  is_one_move(kitchen, before.cat, after.cat)
    and after.mice.size == before.mice.size
    and every i in 0..before.mice.size { is_one_step(kitchen, before.mice[i], after.mice[i]) }
}

spec fn is_one_step(kitchen: Kitchen, before: Mouse, after: Mouse) -> Bool {
  if not before.is_loose() { return after.at == before.at and after.fate == before.fate }
  after.at == before.at or (before.at.distance(after.at) == 1 and kitchen.is_open(after.at))
}

// The order of every turn in a run: each mouse makes its route's move for that turn, or waits if
// there's none, and then she answers.
pub spec fn is_in_order(
  kitchen: Kitchen,
  habits: Habits,
  routes: [Route],
  turn: Int,
  before: Scene,
  after: Scene,
) -> Bool {
  (was, now) = (before.frame.mice, after.frame.mice)
  was.size == routes.size
    and now.size == routes.size
    and cat_answers(kitchen, habits, before.frame, after)
    and every i in 0..routes.size {
      makes_move(kitchen, was[i], routes[i].moves.get(turn) else :wait, now[i])
    }
}

// Each loose mouse makes its move, if there's floor there, whatever the cat does on that turn.
pub spec fn mice_go_first(kitchen: Kitchen, before: Frame, moves: [Move], after: Frame) -> Bool {
  every i in 0..before.mice.size { makes_move(kitchen, before.mice[i], moves[i], after.mice[i]) }
}

spec fn makes_move(kitchen: Kitchen, before: Mouse, move: Move, after: Mouse) -> Bool {
  goal = move.from(before.at)
  can_go = before.is_loose() and kitchen.layout.is_floor(goal)
  after.at == (if can_go { goal } else { before.at }) and after.has_moved == (after.at != before.at)
}

// The cat goes second. From where she stood, she notices the mice on their new squares, and her
// move is part of a chase to one of those squares.
pub spec fn cat_answers(kitchen: Kitchen, habits: Habits, before: Frame, after: Scene) -> Bool {
  (cat, now) = (before.cat, after.frame)
  if any i in 0..now.mice.size { touches_collar(cat, before.mice[i], now.mice[i]) } {
    return now.cat == cat and not now.is_alert
  }

  is_quiet = every i in 0..now.mice.size {
    not draws_her(kitchen, habits, cat, before.mice[i], now.mice[i])
  }

  number = after.mind.quarry() else return is_quiet and not now.is_alert

  now.is_alert
    and 0 <= number < now.mice.size
    and draws_her(kitchen, habits, cat, before.mice[number], now.mice[number])
    and is_chase(kitchen, cat, now.cat, now.mice[number].at)
}

// Unless a touch on her collar costs her the turn, each habit does what its card says.
pub spec fn keeps_her_habits(
  kitchen: Kitchen,
  habits: Habits,
  before: Scene,
  after: Scene,
) -> Bool {
  (cat, was, now) = (before.frame.cat, before.frame.mice, after.frame.mice)
  if any i in 0..now.size { touches_collar(cat, was[i], now[i]) } {
    return after.mind.noticed == before.mind.noticed and after.mind.trail == before.mind.trail
  }

  misses_nothing = every i in 0..now.size {
    after.mind.noticed.has(i) == draws_her(kitchen, habits, cat, was[i], now[i])
  }

  misses_nothing
    and cards.keeps_seniority(before.mind, after.mind)
    and cards.keeps_preference(habits.preference, cat, now, after.mind)
    and cards.keeps_memory(habits.memory, cat, before.mind, after.mind)
    and cards.keeps_course(kitchen, habits.turning, after.mind, cat, after.frame.cat)
}

// Whether a mouse steps onto her square in the direction that she faces, which is from behind.
pub spec fn touches_collar(cat: Pose, before: Mouse, after: Mouse) -> Bool {
  before.fate == :loose
    and before.at.column + cat.facing.across == cat.at.column
    and before.at.row + cat.facing.down == cat.at.row
    and after.at == cat.at
}

// Whether she notices a mouse that has made its move, and hasn't walked into her.
spec fn draws_her(
  kitchen: Kitchen,
  habits: Habits,
  cat: Pose,
  before: Mouse,
  after: Mouse,
) -> Bool {
  before.is_loose()
    and not (after.has_moved and after.at == cat.at)
    and is_noticed(kitchen, habits, cat, Mouse { at: after.at, has_moved: after.has_moved })
}

// Everyone is on the floor, and no mouse is loose on her square.
pub spec fn is_sound(kitchen: Kitchen, frame: Frame) -> Bool {
  kitchen.layout.is_floor(frame.cat.at) and every mouse in frame.mice {
    kitchen.layout.is_floor(mouse.at) and (mouse.fate != :loose or mouse.at != frame.cat.at)
  }
}

pub spec fn is_sound_start(kitchen: Kitchen, routes: [Route]) -> Bool {
  cushion = kitchen.layout.cushion.at
  kitchen.layout.is_floor(cushion) and every route in routes {
    kitchen.layout.is_floor(route.hole) and route.hole != cushion
  }
}

// No mouse meets a fate that it hasn't earned. That adds two things to `has_due_fates`: it's
// claimed even of a turn from a frame that isn't sound, and it has her keep still when she's
// belled.
pub spec fn is_fair_fate(cat_before: Pose, cat_after: Pose, before: Mouse, after: Mouse) -> Bool {
  if not before.is_loose() { return true }
  match after.fate {
    :loose => true
    :caught => after.at == cat_before.at or after.at == cat_after.at
    :at_collar =>
      before.at == cat_before.behind() and after.at == cat_before.at and cat_after == cat_before
  }
}

// Each mouse meets just the fate that's due, so no catch or belling is missed either.
pub spec fn has_due_fates(before: Frame, after: Frame) -> Bool {
  after.mice.size == before.mice.size and every i in 0..before.mice.size {
    after.mice[i].fate == due_fate(before.cat, after.cat, before.mice[i], after.mice[i])
  }
}

// What has to become of a mouse, given only where it and the cat were before and after a turn.
spec fn due_fate(cat_before: Pose, cat_after: Pose, before: Mouse, after: Mouse) -> Fate {
  if before.fate != :loose { return before.fate }
  if touches_collar(cat_before, before, after) { return :at_collar }
  if after.at == cat_before.at or after.at == cat_after.at { :caught } else { :loose }
}

// Every frame is sound, and every catch and belling that should happen does, and no other.
pub spec fn is_fair_film(kitchen: Kitchen, frames: [Frame]) -> Bool {
  (every frame in frames { is_sound(kitchen, frame) })
    and every i in 1..frames.size { has_due_fates(frames[i - 1], frames[i]) }
}

// Once a mouse is caught or has the collar, it keeps that fate.
pub proof fn fate_is_final(kitchen: Kitchen, frames: [Frame], mouse: Int, from: Int, to: Int) {
  require is_fair_film(kitchen, frames) and 0 <= from <= to < frames.size
  require 0 <= mouse < frames[from].mice.size and frames[from].mice[mouse].fate != :loose
  claim mouse < frames[to].mice.size
    and frames[to].mice[mouse].fate == frames[from].mice[mouse].fate

  if from < to { fate_is_final(kitchen, frames, mouse, from, to - 1) }
}

// Whether a run has another turn, once it has had this many and come to this frame.
pub spec fn goes_on(routes: [Route], turns: Int, frame: Frame) -> Bool {
  (any mouse in frame.mice { mouse.fate == :loose })
    and any route in routes { turns < route.moves.size + 4 }
}

// Whether these frames stop just where a run does.
pub spec fn is_whole_film(routes: [Route], frames: [Frame]) -> Bool {
  frames.size >= 1
    and (every i in 0..frames.size - 1 { goes_on(routes, i, frames[i]) })
    and not goes_on(routes, frames.size - 1, frames[frames.size - 1])
}
