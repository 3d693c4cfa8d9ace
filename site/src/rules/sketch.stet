// The model cat, as the player puts it together one habit at a time.
import ./habits { Habits, Hearing, Memory, Preference, Sight, Turning }

pub table Habit | title: Str   | question: Str {
  sight         | "Sight"      | "Which squares does she see?"
  hearing       | "Hearing"    | "How far off does she hear a step on bare floor?"
  memory        | "Memory"     | "What does she do when she loses a mouse?"
  turning       | "Turning"    | "How does she change direction?"
  preference    | "Preference" | "Which of two mice does she chase?"
}

// One answer to one habit's question.
pub type Choice =
  | sight(Sight)
  | hearing(Hearing)
  | memory(Memory)
  | turning(Turning)
  | preference(Preference)

pub fn Habit.choices(self) -> List<Choice> {
  match self {
    :sight => Sight.all.map(it => Choice.sight(it))
    :hearing => Hearing.all.map(it => Choice.hearing(it))
    :memory => Memory.all.map(it => Choice.memory(it))
    :turning => Turning.all.map(it => Choice.turning(it))
    :preference => Preference.all.map(it => Choice.preference(it))
  }
}

// A choice's title, and the sentence that explains it.
pub fn Choice.words(self) -> (Text, Text) {
  match self {
    :sight(it) => (it.title, it.detail)
    :hearing(it) => (it.title, it.detail)
    :memory(it) => (it.title, it.detail)
    :turning(it) => (it.title, it.detail)
    :preference(it) => (it.title, it.detail)
  }
}

pub data Sketch {
  sight: Sight? = none,
  hearing: Hearing? = none,
  memory: Memory? = none,
  turning: Turning? = none,
  preference: Preference? = none,
}

pub fn Sketch.of(cat: Habits) -> Sketch {
  claim result.model() == cat

  Sketch {
    sight: cat.sight,
    hearing: cat.hearing,
    memory: cat.memory,
    turning: cat.turning,
    preference: cat.preference,
  }
}

// The finished model, or none while any habit is still to be chosen.
pub fn Sketch.model(self) -> Habits? {
  Habits {
    sight: try @sight,
    hearing: try @hearing,
    memory: try @memory,
    turning: try @turning,
    preference: try @preference,
  }
}

pub fn Sketch.choice(self, habit: Habit) -> Choice? {
  match habit {
    :sight => :sight(try @sight)
    :hearing => :hearing(try @hearing)
    :memory => :memory(try @memory)
    :turning => :turning(try @turning)
    :preference => :preference(try @preference)
  }
}

// The habit whose question this answers.
spec fn Choice.habit(self) -> Habit {
  match self {
    :sight(_) => :sight
    :hearing(_) => :hearing
    :memory(_) => :memory
    :turning(_) => :turning
    :preference(_) => :preference
  }
}

// Whether this is the earlier sketch with that choice made, and every other habit left alone.
pub spec fn Sketch.follows(self, earlier: Sketch, choice: Choice) -> Bool {
  every habit: Habit {
    @choice(habit) == if habit == choice.habit() { choice } else { earlier.choice(habit) }
  }
}

// Whether this has every card that's chosen in the earlier sketch.
pub spec fn Sketch.keeps(self, earlier: Sketch) -> Bool {
  every habit: Habit {
    earlier.choice(habit) is none or @choice(habit) == earlier.choice(habit)
  }
}

// The cards that are chosen here and not in the other sketch.
pub fn Sketch.cards_missing_from(self, other: Sketch) -> List<Choice> {
  claim result.is_empty() == other.keeps(self)

  Habit.all
    .filter(habit => @choice(habit) != other.choice(habit))
    .filter_map(habit => @choice(habit))
}

pub fn Sketch.choose(edit self, choice: Choice) {
  claim @follows(old self, choice)

  match choice {
    :sight(it) => @sight = it
    :hearing(it) => @hearing = it
    :memory(it) => @memory = it
    :turning(it) => @turning = it
    :preference(it) => @preference = it
  }
}

// The habits in which this differs from a cat, counting any that isn't chosen yet.
pub fn Sketch.differences(self, cat: Habits) -> List<Habit> {
  other = Sketch.of(cat)
  Habit.all.filter(habit => @choice(habit) != other.choice(habit))
}
