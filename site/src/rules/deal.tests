import ./draft
import ./grid
import ./helpers { draw_kitchen, plain_cat, route_from }

test "a kitchen with no safe route isn't dealt" {
  expect Deal.of(draw_kitchen(">#.o\n##"), plain_cat) is none
  expect Deal.of(draw_kitchen("o.>"), plain_cat)?.safe_route.moves.size == 2
}

test "a number always deals the same kitchen, and the next deals another" {
  expect deal(7) == deal(7)
  expect deal(7).kitchen != deal(8).kitchen
}

test "the safe route is long, and would fail against nine cats in ten" {
  for number in 1..=12 {
    dealt = deal(number)
    fooled = all_cats.count(
      cat => solver.fate_of_first(dealt.kitchen, cat, [dealt.safe_route]) == :at_collar
    )
    expect 4 <= fooled <= 100 and dealt.safe_route.moves.size >= 7
  }
}

// Saved games and shared links name a kitchen by its number alone.
test "the kitchens stay as they were first dealt" {
  expect deal(1).cat == Habits {
    sight: :wide,
    hearing: :one_ear,
    memory: :blank,
    turning: :swerve,
    preference: :fickle,
  }

  expect deal(1).safe_route == route_from("h7", "^<<<^>v<")
  expect deal(2).safe_route == route_from("a3", ">^>^><v.v<")
}

// A route through some random squares, as a player might click them. A dull cat who only looks
// ahead never turns except at a creak, so half of them are creaky boards.
fn wander(kitchen: Kitchen, edit rng: random.Rng) -> Route {
  nearby = grid.all_squares.filter(square => square.distance(kitchen.plan.cushion.at) <= 4)
  var plan = draft.Draft(kitchen)
  plan.start_at(kitchen.plan.holes[rng.below(3)])
  for _ in 0..rng.below(4) { plan.add_move(kitchen, :wait) }
  for _ in 0..4 {
    squares = if rng.below(2) == 0 { nearby } else { kitchen.plan.creaky_boards }
    plan.walk_to(kitchen, squares[rng.below(squares.size)]) catch _ { continue }
  }

  plan.route()
}

// Of some random rehearsals with this many decoys, the one that rules out most cats is kept.
fn narrow(dealt: Deal, suspects: [Habits], decoys: Int, edit rng: random.Rng) -> List<Habits> {
  var fewest: List<Habits> = suspects
  for _ in 0..100 {
    routes = List.filled_by(decoys, _ => wander(dealt.kitchen, edit rng))
    seen = scene.film(dealt.kitchen, dealt.cat, routes)
    left = suspects.filter(cat => scene.film(dealt.kitchen, cat, routes) == seen)
    if left.size < fewest.size { fewest = left }
  }

  fewest
}

test "five well-chosen decoys tell her from every other cat" {
  set_time_limit(120s)
  var rng = random.new(1)
  for number in 1..=20 {
    dealt = deal(number)
    var suspects = copy all_cats
    for decoys in [1, 2, 2] { suspects = narrow(dealt, suspects, decoys, edit rng) }
    expect suspects == [dealt.cat]
  }
}
