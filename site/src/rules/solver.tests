import ./helpers { at, draw_kitchen, plain_cat, route_from }

// The one way to her back is up a passage, whose last square is bare.
fn passage() -> Kitchen {
  draw_kitchen("""
    ....#....
    ....#....
    ..##^##..
    ..##.##..
    .!##~##..
    o........
    .........
    """)
}

test "the search finds the shortest way to a cat who hears nothing" {
  found = shortest_route(passage(), plain_cat) else panic("there's a way")
  expect found == route_from("a6", ">>>>^^^")
  expect fate_of_first(passage(), plain_cat, [found]) == :at_collar
}

test "the search finds nothing if her back is to a wall and she never stirs" {
  expect shortest_route(draw_kitchen(">#.o\n##"), plain_cat) is none
}

test "a route is finished from where it has got to, unless the mouse is already caught" {
  expect finish_route(passage(), plain_cat, route_from("a6", "v>>>>"), [])
    == route_from("a6", "v>>>>^^^^")
  expect finish_route(draw_kitchen("o.<"), plain_cat, route_from("a1", ">."), []) is none
}

test "a mouse waits for a decoy to turn her round" {
  cat = Habits { ..plain_cat, turning: :left }
  kitchen = draw_kitchen("""
    .#.#.....
    ##.######
    o.v.!o...
    ##.#.....
    """)
  expect finish_route(kitchen, cat, route_from("a3", ""), []) is none
  decoy = route_from("f3", ".....<")
  found = finish_route(kitchen, cat, route_from("a3", ""), [decoy]) else panic("there's a way")
  expect found.moves.size == 7 and fate_of_first(kitchen, cat, [found, decoy]) == :at_collar
}

// Tries every route of up to `steps` more moves, and remembers nothing.
fn can_bell_slowly(kitchen: Kitchen, cat: Habits, start: Route, steps: Int) -> Bool {
  if fate_of_first(kitchen, cat, [start]) == :at_collar { return true }
  steps > 0
    and route.all_moves.any(
      move => can_bell_slowly(
        kitchen,
        cat,
        Route { ..start, moves: start.moves + [move] },
        steps - 1,
      )
    )
}

test "the search agrees with trying every short route" (cat: Habits) {
  kitchen = draw_kitchen("\n.o.\n.~>.\n.!#")
  start = Route { hole: at("b2") }
  length = shortest_route(kitchen, cat)?.moves.size else 99
  for steps in 1..=4 {
    expect can_bell_slowly(kitchen, cat, start, steps) == (length <= steps)
  }
}
