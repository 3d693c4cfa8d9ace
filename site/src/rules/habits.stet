// The five habits that make up a cat. The real cat and the player's model are both such a value.

pub table Sight | title: Str | detail: Str {
  stare         | "Stare"    | "She sees straight ahead, as far as the room goes."
  wedge         | "Wedge"    | "She sees a wedge that widens ahead of her, three squares deep."
  wide          | "Wide"     | "She sees two squares ahead and two to each side, but nothing behind."
  motion        | "Motion"   | "She sees a wedge as deep as the room, but only a mouse that has just moved."
}

pub table Hearing | title: Str | detail: Str {
  dull            | "Dull"     | "She hears nothing but creaky boards."
  close           | "Close"    | "She hears a step on bare floor up to two squares away."
  keen            | "Keen"     | "She hears a step on bare floor up to four squares away."
  one_ear         | "One ear"  | "She hears a step up to four squares away, unless it's anywhere to her left."
}

pub table Memory | title: Str | detail: Str {
  blank          | "Blank"    | "When she loses a mouse, she stops where she is."
  brief          | "Brief"    | "When she loses a mouse, she heads for where it was for two more turns."
  dogged         | "Dogged"   | "When she loses a mouse, she goes all the way to where it was."
  homebody       | "Homebody" | "When she loses a mouse, she goes back to sit as she was on her cushion."
}

pub table Turning | title: Str | detail: Str {
  left            | "Left"     | "She only ever turns left, a quarter at a time."
  right           | "Right"    | "She only ever turns right, a quarter at a time."
  spin            | "Spin"     | "She spins to face any way in one move. If two ways are as good, she takes the right."
  swerve          | "Swerve"   | "She steps to either side without stopping, right before left. To go back, she first turns right."
}

pub table Preference | title: Str | detail: Str {
  nearest            | "Nearest"  | "Of two mice, she chases the nearer."
  farthest           | "Farthest" | "Of two mice, she chases the farther."
  loyal              | "Loyal"    | "Of two mice, she chases the one that she noticed first."
  fickle             | "Fickle"   | "Of two mice, she chases the one that she noticed last."
}

pub data Habits {
  sight: Sight,
  hearing: Hearing,
  memory: Memory,
  turning: Turning,
  preference: Preference,
}

pub const all_cats: List<Habits> = list_cats()

fn list_cats() -> List<Habits> {
  var cats = List<Habits>()
  for sight in Sight.all {
    for hearing in Hearing.all {
      for memory in Memory.all {
        for turning in Turning.all {
          for preference in Preference.all {
            cats.push(Habits { sight, hearing, memory, turning, preference })
          }
        }
      }
    }
  }

  cats
}

expect all_cats.size == 1024 and Set.of(all_cats).size == 1024
