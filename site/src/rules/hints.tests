import ./helpers { at, draw_kitchen, plain_cat }

test "the habit to rethink leads to the closest cat that fits" {
  far = Habits { ..plain_cat, sight: :wide, hearing: :keen }
  near = Habits { ..plain_cat, turning: :left }
  expect habit_to_rethink(Sketch.of(plain_cat), [far, near]) == :turning
  expect habit_to_rethink(Sketch.of(near), [far, near]) is none
  expect open_habits([far, near]) == [:sight, :hearing, :turning] and open_habits([far]) == []
}

test "a tip gives the next move, or says that there's none" {
  kitchen = draw_kitchen("o.>#o\n#####")
  var draft = Draft(kitchen)
  expect route_tip(kitchen, plain_cat, draft) == :next(:step(:east))
  draft.walk_to(kitchen, at("c1"))
  expect route_tip(kitchen, plain_cat, draft) == :arrived
  draft.start_at(at("e1"))
  expect route_tip(kitchen, plain_cat, draft) == :start_again(at("a1"))
  expect route_tip(kitchen, Habits { ..plain_cat, hearing: :keen }, draft) == :unbellable
}
