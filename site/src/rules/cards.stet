// What the cards for preference, memory and turning promise, and the help's small print about them.
// Only claims use this. cat.stet has the code that keeps to it.
import ./cat { Mind, Trail, is_chase }
import ./grid { Direction, Pose, Square }
import ./habits { Memory, Preference, Turning }
import ./kitchen { Kitchen }
import ./mouse { Mouse }

// A mouse that she already had in mind comes before one that she has only just noticed.
pub spec fn keeps_seniority(before: Mind, after: Mind) -> Bool {
  kept = before.noticed.filter(number => after.noticed.has(number))
  after.noticed.starts_with(kept)
}

pub spec fn keeps_preference(preference: Preference, cat: Pose, mice: [Mouse], mind: Mind) -> Bool {
  chosen = mind.quarry() else return true
  match preference {
    :nearest => every other in mind.noticed { gap(cat, mice[chosen]) <= gap(cat, mice[other]) }
    :farthest => every other in mind.noticed { gap(cat, mice[chosen]) >= gap(cat, mice[other]) }
    :loyal => mind.noticed.first() == chosen
    :fickle => mind.noticed.last() == chosen
  }
}

spec fn gap(cat: Pose, mouse: Mouse) -> Int {
  (cat.at.column - mouse.at.column).abs() + (cat.at.row - mouse.at.row).abs()
}

// What she keeps in mind on a turn when she notices nothing.
pub spec fn keeps_memory(memory: Memory, cat: Pose, before: Mind, after: Mind) -> Bool {
  if after.quarry() is not none { return true }
  if (after.reason == :homeward) != (memory == :homebody) { return false }
  trail = before.trail else return after.trail is none
  is_there = trail.square == cat.at
  match memory {
    :blank | :homebody => after.trail is none
    :dogged => if is_there { after.trail is none } else { after.trail == trail }
    :brief => if is_there or trail.age >= 2 {
      after.trail is none
    } else {
      after.trail == Trail { square: trail.square, age: trail.age + 1 }
    }
  }
}

// She makes for the square that she has in mind, or for her cushion, or else keeps still.
pub spec fn keeps_course(
  kitchen: Kitchen,
  turning: Turning,
  mind: Mind,
  before: Pose,
  after: Pose,
) -> Bool {
  cushion = kitchen.layout.cushion
  if mind.trail is some(trail) {
    return makes_for(kitchen, turning, before, after, trail.square)
  }

  if mind.reason != :homeward or before == cushion { return after == before }
  if before.at != cushion.at {
    return makes_for(kitchen, turning, before, after, cushion.at)
  }

  after.at == before.at and settles(turning, before.facing, after.facing, cushion.facing)
}

// Back on her cushion, she turns in her usual manner to face the way that she began.
spec fn settles(turning: Turning, before: Direction, after: Direction, home: Direction) -> Bool {
  if turning == :left { return after == before.left() }
  if turning == :right or (turning == :swerve and home == before.opposite()) {
    return after == before.right()
  }

  after == home
}

spec fn makes_for(
  kitchen: Kitchen,
  turning: Turning,
  before: Pose,
  after: Pose,
  goal: Square,
) -> Bool {
  (at, facing) = (before.at, before.facing)
  if kitchen.leads_toward(at, facing, goal) { return after == Pose { at: before.ahead(), facing } }
  is_right = kitchen.leads_toward(at, facing.right(), goal)
  is_left = kitchen.leads_toward(at, facing.left(), goal)
  is_back = kitchen.leads_toward(at, facing.opposite(), goal)
  if not (is_right or is_left or is_back) { return after == before }

  // A cat who can turn either way prefers her right.
  way = if is_right { facing.right() } else if is_left { facing.left() } else { facing.opposite() }
  match turning {
    :left => after == Pose { at, facing: facing.left() }
    :right => after == Pose { at, facing: facing.right() }
    :spin => after == Pose { at, facing: way }
    :swerve => if is_right or is_left {
      after == Pose { at: at.next(way), facing: way }
    } else {
      after == Pose { at, facing: facing.right() }
    }
  }
}
