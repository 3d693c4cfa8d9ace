import ./helpers { at, draw_kitchen, route_from }

fn room() -> Kitchen { draw_kitchen("o.#.....o\n..#") }

test "a walk goes round furniture, and a walk to where the route ends is a wait" {
  var draft = Draft(room())
  draft.walk_to(room(), at("d1"))
  draft.walk_to(room(), at("d1"))
  expect draft.routes == [route_from("a1", ">vv>>^^.")]
}

test "a step into furniture or a wall is refused" {
  var draft = Draft(room())
  expect draft.walk_to(room(), at("c1")) fails Snag.blocked
  expect draft.add_move(room(), :step(:north)) fails Snag.blocked
  expect draft == Draft(room())
}

test "a route takes eighteen steps and no more" {
  var draft = Draft(room())
  for _ in 0..16 { draft.add_move(room(), :wait) }
  expect draft.walk_to(room(), at("a4")) fails Snag.too_long
  draft.walk_to(room(), at("a3"))
  expect draft.add_move(room(), :wait) fails Snag.too_long
  expect draft.route().is_legal(room())
}

test "a second route has its own hole and steps, and can be taken away" {
  var draft = Draft(room())
  draft.add_second(room())
  draft.add_move(room(), :step(:west))
  draft.add_second(room())
  draft.select(0)
  draft.add_move(room(), :step(:south))
  expect draft.routes == [route_from("a1", "v"), route_from("i1", "<")]

  draft.select(1)
  draft.remove_second()
  draft.select(1)
  expect draft.routes.size == 1 and draft.route() == route_from("a1", "v")
}

test "whatever is clicked, a route that has any steps is legal" (clicks: List<u8>) {
  kitchen = room()
  var draft = Draft(kitchen)
  for click in clicks {
    square = grid.all_squares[click % grid.all_squares.size]
    draft.walk_to(kitchen, square) catch _ { continue }
    expect draft.route().is_legal(kitchen) and draft.route().end() == square
  }
}

test "a draft comes back from its routes, but not from ones that couldn't be drawn here" {
  routes = [route_from("a1", "v."), route_from("i1", "")]
  expect Draft.of(room(), routes)?.routes == routes
  expect Draft.of(room(), []) is none and Draft.of(room(), routes + routes[..1]) is none
  for (hole, marks) in [("b1", ""), ("b1", "v"), ("a1", ">>"), ("a1", "...................")] {
    expect Draft.of(room(), [route_from(hole, marks)]) is none
  }
}

test "whatever routes were saved, drawing can go on" (routes: List<Route>) {
  var draft = Draft.of(room(), routes) else Draft(room())
  draft.add_second(room())
  expect draft.route().end().is_in_room()
}

test "a plan for the cook has two routes of up to six steps, however it's drawn or saved" {
  var draft = Draft(room(), terms: :cooks)
  draft.remove_second()
  expect draft.routes == [route_from("a1", ""), route_from("i1", "")]
  for index in 0..2 {
    draft.select(index)
    for _ in 0..6 { draft.add_move(room(), :wait) }
    expect draft.add_move(room(), :wait) fails Snag.too_long
    expect draft.walk_to(room(), draft.route().hole) fails Snag.too_long
  }

  expect Draft.of(room(), draft.routes, terms: :cooks)?.routes == draft.routes
  expect Draft.of(room(), draft.routes[..1], terms: :cooks) is none
  expect Draft.of(room(), [draft.routes[0], route_from("a1", ".......")], terms: :cooks) is none
}
