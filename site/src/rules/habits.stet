// The five habits that make up a cat. The real cat and the player's model are both such a value.

pub table Sight | title: Str | detail: Str {
  stare         | "Stare"    | "She sees straight ahead, as far as the room goes."
  wedge         | "Wedge"    | "She sees a widening wedge, three squares deep."
  wide          | "Wide"     | "She sees two squares ahead and two to each side."
  motion        | "Motion"   | "She sees a wedge of any depth, but only what moves."
}

pub table Hearing | title: Str | detail: Str {
  dull            | "Dull"     | "She hears nothing but creaky boards."
  close           | "Close"    | "She hears steps up to two squares away."
  keen            | "Keen"     | "She hears steps up to four squares away."
  one_ear         | "One ear"  | "She hears steps within four squares, but not to her left."
}

pub table Memory | title: Str | detail: Str {
  blank          | "Blank"    | "If she loses a mouse, she stops where she is."
  brief          | "Brief"    | "If she loses a mouse, she hunts on for two moves."
  dogged         | "Dogged"   | "If she loses a mouse, she goes all the way to its square."
  homebody       | "Homebody" | "If she loses a mouse, she goes back to her cushion."
}

pub table Turning | title: Str | detail: Str {
  left            | "Left"     | "She only ever turns left, a quarter at a time."
  right           | "Right"    | "She only ever turns right, a quarter at a time."
  spin            | "Spin"     | "She spins to face any way in one move."
  swerve          | "Swerve"   | "She turns a corner and steps, all in one move."
}

pub table Preference | title: Str | detail: Str {
  nearest            | "Nearest"  | "Of two mice, she chases the nearer."
  farthest           | "Farthest" | "Of two mice, she chases the farther."
  loyal              | "Loyal"    | "Of two mice, she chases the one that she noticed first."
  fickle             | "Fickle"   | "Of two mice, she chases the one that she noticed last."
}

pub data Habits {
  sight: Sight,
  hearing: Hearing,
  memory: Memory,
  turning: Turning,
  preference: Preference,
}

pub const all_cats: List<Habits> = list_cats()

fn list_cats() -> List<Habits> {
  var cats = List<Habits>()
  for sight in Sight.all {
    for hearing in Hearing.all {
      for memory in Memory.all {
        for turning in Turning.all {
          for preference in Preference.all {
            cats.push(Habits { sight, hearing, memory, turning, preference })
          }
        }
      }
    }
  }

  cats
}

expect all_cats.size == 1024 and Set.of(all_cats).size == 1024
