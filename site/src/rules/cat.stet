// How a cat notices, chooses and chases.
import ./cards
import ./grid { Direction, Pose, Square }
import ./habits { Habits, Memory, Preference, Turning }
import ./kitchen { Kitchen }
import ./mouse { Mouse }
import ./senses

// Why she made her last move. Mice are numbered from 0, in the order of their routes.
pub type Reason = idle | saw(mouse: Int) | heard(mouse: Int) | remembered | homeward | startled

// The part of a cat that a replay doesn't show.
pub data Mind {
  reason: Reason = :idle,
  // The mice that she notices now, beginning with the one that she has noticed for longest.
  noticed: List<Int> = [],
  // Where her quarry was when she last noticed it, for as long as she remembers.
  trail: Trail? = none,
}

pub data Trail { square: Square, age: Int = 0 }

const brief_memory_turns = 2

// Whether a cat in this pose sees the mouse where it stands, or has just heard it step there.
pub spec fn is_noticed(kitchen: Kitchen, habits: Habits, cat: Pose, mouse: Mouse) -> Bool {
  if mouse.fate != :loose { return false }
  if senses.sees(kitchen, habits.sight, cat, mouse.at, mouse.has_moved) { return true }
  mouse.has_moved and senses.hears(kitchen, habits.hearing, cat, mouse.at)
}

// The mouse that she's after, if she notices any.
pub spec fn Mind.quarry(self) -> Int? {
  match @reason {
    :saw(number) | :heard(number) => number
    else => none
  }
}

// What she has in mind once the mice have moved.
pub fn Mind.after(self, kitchen: Kitchen, habits: Habits, cat: Pose, mice: [Mouse]) -> Mind {
  claim every number in result.noticed { 0 <= number < mice.size }
  claim every number in 0..mice.size {
    result.noticed.has(number) == is_noticed(kitchen, habits, cat, mice[number])
  }

  // She goes for a mouse whenever she notices one, and for the square that it's on now.
  claim (result.quarry() is none) == result.noticed.is_empty()
  claim if result.quarry() is some(number) {
    result.noticed.has(number) and result.trail == Trail { square: mice[number].at }
  }

  claim cards.keeps_seniority(self, result)
  claim cards.keeps_preference(habits.preference, cat, mice, result)
  claim cards.keeps_memory(habits.memory, cat, self, result)

  var noticed = @noticed.filter(number => notices(kitchen, habits, cat, mice[number]))
  for number, mouse in mice {
    invariant every other in noticed {
      0 <= other < mice.size and is_noticed(kitchen, habits, cat, mice[other])
    }

    invariant every earlier in 0..number {
      if is_noticed(kitchen, habits, cat, mice[earlier]) { noticed.has(earlier) }
    }

    if not noticed.has(number) and notices(kitchen, habits, cat, mouse) { noticed.push(number) }
  }

  number =
    choose(habits.preference, noticed, cat, mice) else return @without_quarry(habits.memory, cat)
  quarry = mice[number]
  is_seen = senses.sees(kitchen, habits.sight, cat, quarry.at, quarry.has_moved)
  reason: Reason = if is_seen { :saw(number) } else { :heard(number) }
  Mind { reason, noticed, trail: Trail { square: quarry.at } }
}

fn notices(kitchen: Kitchen, habits: Habits, cat: Pose, mouse: Mouse) -> Bool {
  claim result == is_noticed(kitchen, habits, cat, mouse)

  if not mouse.is_loose() { return false }
  senses.sees(kitchen, habits.sight, cat, mouse.at, mouse.has_moved)
    or (mouse.has_moved and senses.hears(kitchen, habits.hearing, cat, mouse.at))
}

// Of two that are equally far, she takes the one that she noticed first.
fn choose(preference: Preference, noticed: [Int], cat: Pose, mice: [Mouse]) -> Int? {
  match preference {
    :nearest => noticed.min_by(number => cat.at.distance(mice[number].at))
    :farthest => noticed.min_by(number => -cat.at.distance(mice[number].at))
    :loyal => noticed.first()
    :fickle => noticed.last()
  }
}

fn Mind.without_quarry(self, memory: Memory, cat: Pose) -> Mind {
  if memory == :homebody { return Mind { reason: :homeward } }
  trail = @trail else return Mind {}
  if trail.square == cat.at { return Mind {} }
  match memory {
    :dogged => Mind { reason: :remembered, trail }
    :brief if trail.age < brief_memory_turns => Mind {
      reason: :remembered,
      trail: Trail { ..trail, age: trail.age + 1 },
    }
    else => Mind {}
  }
}

// Whether `after` is at most one move from `before`: a turn on the spot, or a step forward onto
// open floor.
pub spec fn is_one_move(kitchen: Kitchen, before: Pose, after: Pose) -> Bool {
  after.at == before.at or (after.at == before.at.next(after.facing) and kitchen.is_open(after.at))
}

// She steps forward if that brings her closer to the goal, and never takes a step that doesn't.
pub spec fn is_chase(kitchen: Kitchen, before: Pose, after: Pose, goal: Square) -> Bool {
  if kitchen.leads_toward(before.at, before.facing, goal) {
    return after.at == before.ahead() and after.facing == before.facing
  }

  after.at == before.at or kitchen.leads_toward(before.at, after.facing, goal)
}

// Where she is once she has acted on what she has in mind.
pub fn Mind.move(self, kitchen: Kitchen, turning: Turning, cat: Pose) -> Pose {
  claim is_one_move(kitchen, cat, result)
  claim cards.keeps_course(kitchen, turning, self, cat, result)
  claim if @trail is some(trail) { is_chase(kitchen, cat, result, trail.square) }

  cushion = kitchen.layout.cushion
  if @trail is some(trail) { return approach(kitchen, turning, cat, trail.square) }
  if @reason != :homeward or cat == cushion { return cat }
  if cat.at != cushion.at { return approach(kitchen, turning, cat, cushion.at) }
  turn_toward(turning, cat, cushion.facing)
}

// She goes straight on whenever that brings her closer.
fn approach(kitchen: Kitchen, turning: Turning, cat: Pose, goal: Square) -> Pose {
  ways = [cat.facing, cat.facing.right(), cat.facing.left(), cat.facing.opposite()]
  way = ways.first_where(way => kitchen.leads_toward(cat.at, way, goal)) else return cat
  can_step = way == cat.facing or (turning == :swerve and way != cat.facing.opposite())
  if can_step { Pose { at: cat.at.next(way), facing: way } } else { turn_toward(turning, cat, way) }
}

fn turn_toward(turning: Turning, cat: Pose, way: Direction) -> Pose {
  facing = match turning {
    :left => cat.facing.left()
    :right => cat.facing.right()
    :spin => way
    :swerve => if way == cat.facing.opposite() { cat.facing.right() } else { way }
  }

  Pose { at: cat.at, facing }
}
