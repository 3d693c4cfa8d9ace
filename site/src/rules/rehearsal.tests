import ./helpers { draw_kitchen, plain_cat, route_from }

fn room() -> Kitchen { draw_kitchen("\n\n\n....^") }

fn rehearse(cat: Habits, take routes: List<Route>) -> Rehearsal {
  frames = scene.film(room(), cat, routes)
  Rehearsal { routes, frames }
}

test "the first wrong step is where the model first acts differently" {
  // The decoy is five, four, three and then two squares behind her and to her left.
  rehearsal = rehearse(Habits { ..plain_cat, hearing: :close }, [route_from("a6", ">>>^")])
  expect rehearsal.first_wrong_step(room(), Habits { ..plain_cat, hearing: :keen }) == 2
  expect rehearsal.first_wrong_step(room(), Habits { ..plain_cat, hearing: :dull }) == 4
  expect rehearsal.first_wrong_step(room(), Habits { ..plain_cat, hearing: :close }) is none
}

test "a model is wrong if it moves as she does, but without noticing what she notices" {
  routes = [route_from("d1", ">>")]
  rehearsal = rehearse(Habits { ..plain_cat, sight: :motion, memory: :dogged }, routes)
  expect rehearsal.frames[2].cat.at.name() == "e2" and rehearsal.frames[2].is_alert
  expect rehearsal.first_wrong_step(room(), Habits { ..plain_cat, memory: :dogged }) == 2
}

test "a film that stops early differs where it stops" {
  frames = rehearse(plain_cat, [route_from("a7", ">")]).frames
  expect first_difference(frames[..3], frames) == 3 and first_difference(frames, frames[..3]) == 3
}

test "each rehearsal rules out the cats that would have acted otherwise" {
  expect suspects(room(), []).size == 1024

  // Steps behind her and to her left are heard only by a cat with keen ears.
  cat = Habits { ..plain_cat, hearing: :close }
  unheard = rehearse(cat, [route_from("b6", ">")])
  expect suspects(room(), [unheard]).size == 768
  expect suspects(room(), [unheard]).all(it => it.hearing != :keen)
}

test "one decoy can never show which of two mice she prefers" (
  cat: Habits,
  other: habits.Preference,
) {
  rehearsal = rehearse(cat, [route_from("a6", ">>>^.>>^^")])
  expect fits(room(), [rehearsal], Habits { ..cat, preference: other })
}
