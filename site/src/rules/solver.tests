import random
import ./helpers { at, draw_kitchen, legal_route, plain_cat, route_from, steps_to_bell_slowly }

// The one way to her back is up a passage, whose last square is bare.
fn passage() -> Kitchen {
  draw_kitchen("""
    ....#....
    ....#....
    ..##^##..
    ..##.##..
    .!##~##..
    o........
    .........
    """)
}

test "the search finds the shortest way to a cat who hears nothing" {
  found = shortest_plan(passage(), plain_cat, :ordinary) else panic("there's a way")
  expect found == [route_from("a6", ">>>>^^^")]
  expect fate_of_first(passage(), plain_cat, found, :ordinary) == :at_collar
}

test "the search finds nothing if her back is to a wall and she never stirs" {
  expect shortest_plan(draw_kitchen(">#.o\n##"), plain_cat, :ordinary) is none
}

test "a route is finished from where it has got to, unless the mouse is already caught" {
  expect finish_plan(passage(), plain_cat, [route_from("a6", "v>>>>")], :ordinary)
    == [route_from("a6", "v>>>>^^^^")]
  expect finish_plan(draw_kitchen("o.<"), plain_cat, [route_from("a1", ">.")], :ordinary) is none
}

test "a mouse waits for a decoy to turn her round" {
  cat = Habits { ..plain_cat, turning: :left }
  kitchen = draw_kitchen("""
    .#.#.....
    ##.######
    o.v.!o...
    ##.#.....
    """)
  expect finish_plan(kitchen, cat, [route_from("a3", "")], :ordinary) is none
  decoy = route_from("f3", ".....<")
  found =
    finish_plan(kitchen, cat, [route_from("a3", ""), decoy], :ordinary) else panic("there's a way")
  expect found[0].moves.size == 7 and found[1] == decoy
  expect fate_of_first(kitchen, cat, found, :ordinary) == :at_collar
}

// Tries every route of up to `steps` more moves, and remembers nothing.
fn can_bell_slowly(kitchen: Kitchen, cat: Habits, start: Route, steps: Int) -> Bool {
  if fate_of_first(kitchen, cat, [start], :ordinary) == :at_collar { return true }
  steps > 0
    and route.all_moves.any(
      move => can_bell_slowly(
        kitchen,
        cat,
        Route { ..start, moves: start.moves + [move] },
        steps - 1,
      )
    )
}

test "the search agrees with trying every short route" (cat: Habits) {
  kitchen = draw_kitchen("\n.o.\n.~>.\n.!#")
  start = Route { hole: at("b2") }
  length = shortest_plan(kitchen, cat, :ordinary).map(plan => plan[0].moves.size) else 99
  for steps in 1..=4 {
    expect can_bell_slowly(kitchen, cat, start, steps) == (length <= steps)
  }
}

test "a belling or a catch on step 6 counts for the cook, and one on step 7 doesn't" {
  kitchen = draw_kitchen("o.>\n......o")

  // One mouse comes up behind her, and the other waits out of sight and then steps into it.
  for (hole, marks, fate) in [("a1", "....>>", Fate.at_collar), ("g2", "..^", :caught)] {
    (in_time, late) = ([route_from(hole, marks)], [route_from(hole, ".{marks}")])
    expect fate_of_first(kitchen, plain_cat, in_time, :cooks) == fate
    expect fate_of_first(kitchen, plain_cat, late, :cooks) == :loose
    expect fate_of_first(kitchen, plain_cat, late, :ordinary) == fate
  }
}

// It's small enough to try every plan in.
fn pantry() -> Kitchen {
  draw_kitchen("""
    ##o.#####
    .!..#####
    o.>~.####
    #.#..####
    #..!o####
    #########
    #########
    """)
}

test "the search for a plan agrees with trying every plan" (cat: Habits) {
  set_time_limit(120s)
  found = shortest_plan(pantry(), cat, :cooks)
  expect found.map(plan => plan[0].moves.size) == steps_to_bell_slowly(pantry(), [cat])
  if found is some(plan) {
    expect Terms.cooks.allow(pantry(), plan)
    expect fate_of_first(pantry(), cat, plan, :cooks) == :at_collar
  }
}

// Tries every way to make both routes six steps long, and plays each from the start.
fn can_finish_slowly(kitchen: Kitchen, cat: Habits, routes: [Route]) -> Bool {
  index = routes.find_where(route => route.moves.size < 6)
    else return Terms.cooks.allow(kitchen, routes)
      and fate_of_first(kitchen, cat, routes, :cooks) == :at_collar

  route.all_moves.any(move => {
    var longer: List<Route> = routes
    longer[index].moves.push(move)
    kitchen.is_open(longer[index].end()) and can_finish_slowly(kitchen, cat, longer)
  })
}

test "a plan is finished from what's drawn, whenever it can be" (cat: Habits, seed: u16) {
  set_time_limit(120s)
  var rng = random.new(seed)
  kitchen = pantry()
  mouse_steps = 1 + rng.below(6)
  start = [mouse_steps, 7 - mouse_steps].map(steps => {
    moves = List.filled_by(steps, _ => route.all_moves[rng.below(5)])
    legal_route(kitchen, kitchen.layout.holes[rng.below(3)], moves)
  })

  found = finish_plan(kitchen, cat, start, :cooks)
  expect (found is not none) == can_finish_slowly(kitchen, cat, start)
  if found is some(plan) {
    expect Terms.cooks.allow(kitchen, plan)
    expect fate_of_first(kitchen, cat, plan, :cooks) == :at_collar
    for index, drawn in start { expect plan[index].up_to(drawn.moves.size) == drawn }
  }
}
