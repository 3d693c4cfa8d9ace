import ./helpers { plain_cat }

test "a sketch is a model only once all five habits are chosen" {
  var sketch = Sketch {}
  for habit in Habit.all {
    expect sketch.model() is none
    sketch.choose(habit.choices()[1])
    expect sketch.choice(habit) == habit.choices()[1]
  }

  expect sketch.model() == Habits {
    sight: :wedge,
    hearing: :close,
    memory: :brief,
    turning: :right,
    preference: :farthest,
  }
}

test "a sketch differs from a cat where it's wrong or blank" {
  sketch = Sketch { ..Sketch.of(plain_cat), hearing: :keen, turning: none }
  expect sketch.differences(plain_cat) == [:hearing, :turning]
}
