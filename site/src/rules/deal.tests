import random
import ./draft
import ./game { Game }
import ./grid
import ./habits { Preference, all_cats }
import ./helpers { draw_kitchen, plain_cat, route_from, steps_to_bell_slowly }
import ./sketch { Habit, Sketch }

test "a kitchen with no safe route isn't dealt" {
  expect Deal.rigged(draw_kitchen(">#.o\n##"), plain_cat) is none
  expect Deal.rigged(draw_kitchen("o.>"), plain_cat)?.safe_plan[0].moves.size == 2
}

test "a kitchen isn't dealt if a mouse could start on her cushion" {
  usual = draw_kitchen("o.>").layout
  holes = usual.holes + [usual.cushion.at]
  expect Deal.rigged(Kitchen(kitchen.Layout { ..usual, holes }), plain_cat) is none
}

test "a proposed route is played out, and isn't dealt unless it's legal and bells her" {
  kitchen = draw_kitchen("o.>")
  expect checked(kitchen, plain_cat, :ordinary, [route_from("a1", ".>>")]) is not none
  for (hole, marks) in [("a1", ">"), ("a1", "v>>^"), ("b1", ">")] {
    expect checked(kitchen, plain_cat, :ordinary, [route_from(hole, marks)]) is none
  }
}

test "a cook's kitchen is dealt only with a plan of two routes that bells her in time" {
  kitchen = draw_kitchen("o.>")
  (mouse, decoy) = (route_from("a1", "....>>"), route_from("a1", "."))
  expect checked(kitchen, plain_cat, :cooks, [mouse, decoy]) is not none
  expect checked(kitchen, plain_cat, :cooks, [mouse]) is none
  expect checked(kitchen, plain_cat, :cooks, [decoy, mouse]) is none
  expect checked(kitchen, plain_cat, :cooks, [route_from("a1", ".....>>"), decoy]) is none
  expect Deal.rigged(draw_kitchen("o......>"), plain_cat, terms: :cooks) is none
}

test "a number always deals the same kitchen, and the next deals another" {
  expect deal(7) == deal(7)
  expect deal(7).kitchen != deal(8).kitchen
}

// Saved games and shared links name a kitchen by its number alone. pinned.tests has all the rest.
test "the kitchens stay as they were first dealt" {
  expect deal(1).cat == Habits {
    sight: :wide,
    hearing: :one_ear,
    memory: :blank,
    turning: :swerve,
    preference: :fickle,
  }

  expect deal(1).safe_plan[0] == route_from("h7", "^<<<^>v<")
  expect deal(2).safe_plan[0] == route_from("a3", ">^>^><v.v<")
}

// A route through some random squares, as a player might click them. A dull cat who only looks
// ahead never turns except at a creak, so half of them are creaky boards.
fn wander(kitchen: Kitchen, edit rng: random.Rng) -> Route {
  nearby = grid.all_squares.filter(square => square.distance(kitchen.layout.cushion.at) <= 4)
  var drawn = draft.Draft(kitchen)
  drawn.start_at(kitchen.layout.holes[rng.below(3)])
  for _ in 0..rng.below(4) { drawn.add_move(kitchen, :wait) }
  for _ in 0..4 {
    squares = if rng.below(2) == 0 { nearby } else { kitchen.layout.creaky_boards }
    drawn.walk_to(kitchen, squares[rng.below(squares.size)]) catch _ { continue }
  }

  drawn.route()
}

// The routes of a rehearsal, and the cats that it leaves.
data Trial { routes: List<Route>, suspects: List<Habits> }

fn random_trial(dealt: Deal, suspects: [Habits], decoys: Int, edit rng: random.Rng) -> Trial {
  routes = List.filled_by(decoys, _ => wander(dealt.kitchen, edit rng))
  seen = scene.film(dealt.kitchen, dealt.cat, routes)
  left = suspects.filter(cat => scene.film(dealt.kitchen, cat, routes) == seen)
  Trial { routes, suspects: left }
}

// Looks for one decoy and then two pairs that leave only her, or just the pairs for the cook. Each
// rehearsal is the best of some random ones, and there are more of those as the suspects get fewer
// and quicker to run.
fn telling_rehearsals(dealt: Deal, effort: Int, edit rng: random.Rng) -> List<List<Route>>? {
  var rehearsals = List<List<Route>>(), suspects = copy all_cats
  rounds = [(1, 5), (2, 30), (2, 300)]
  for (decoys, tries) in rounds[dealt.terms.decoys_kept_back()..] {
    var best = random_trial(dealt, suspects, decoys, edit rng)
    for _ in 1..tries * effort {
      if best.suspects.size == 1 { break }
      trial = random_trial(dealt, suspects, decoys, edit rng)
      if trial.suspects.size < best.suspects.size { best = trial }
    }

    rehearsals.push(best.routes)
    suspects = best.suspects
  }

  if suspects.size == 1 { rehearsals } else { none }
}

fn choose_decoys(dealt: Deal, seed: Int) -> List<List<Route>>? {
  var rng = random.new(seed)
  for effort in 1..=10 {
    if telling_rehearsals(dealt, effort, edit rng) is some(rehearsals) { return rehearsals }
  }

  none
}

// If a shorter route would do, or one that suits more of the cats, a player could win by luck.
test "in every ordinary kitchen, luck seldom wins, and five well-chosen decoys tell her from every other cat" {
  set_time_limit(600s)
  number = each(1..=999)
  dealt = deal(number)
  fooled = all_cats.count(
    cat => solver.fate_of_first(dealt.kitchen, cat, dealt.safe_plan, :ordinary) == :at_collar
  )
  expect 4 <= fooled <= 100 and dealt.safe_plan[0].moves.size >= 7
  expect solver.shortest_plan(dealt.kitchen, dealt.cat, :ordinary) == dealt.safe_plan

  // A game refuses an illegal route or a sixth decoy, so a player could really do this.
  var played = Game(copy dealt)
  for routes in choose_decoys(dealt, number) else panic("no five decoys were found") {
    played.rehearse(routes)
  }

  expect rehearsal.suspects(dealt.kitchen, played.rehearsals) == [dealt.cat]
}

test "a cook's kitchen takes two mice and her preference, and its safe plan is a shortest" {
  set_time_limit(600s)
  dealt = deal(each(1000..=1029))
  (kitchen, cat) = (dealt.kitchen, dealt.cat)
  expect dealt.terms == :cooks
  expect steps_to_bell_slowly(kitchen, [cat]) == dealt.safe_plan[0].moves.size
  expect solver.shortest_plan(kitchen, cat, :cooks) == dealt.safe_plan
  expect solver.shortest_plan(kitchen, cat, :ordinary).map(plan => plan[0].moves.size <= 6) != true

  twins = Preference.all.map(preference => Habits { ..cat, preference })
  expect steps_to_bell_slowly(kitchen, twins) is none
}

test "in a cook's kitchen, four well-chosen decoys tell her from every other cat" {
  set_time_limit(600s)
  number = each(1000..=1029)
  dealt = deal(number)
  var played = Game(copy dealt)
  for routes in choose_decoys(dealt, number) else panic("no four decoys were found") {
    played.rehearse(routes)
  }

  expect played.decoys_left() == 0
  expect rehearsal.suspects(dealt.kitchen, played.rehearsals) == [dealt.cat]
}

test "the cook's kitchens all differ, and each habit card is hers in 3 to 15 of them" {
  deals = List.filled_by(30, i => deal(1000 + i))
  expect Set.of(deals.map(it => it.cat)).size == 30
  expect Set.of(deals.map(it => it.kitchen.layout)).size == 30
  for habit in Habit.all {
    for card in habit.choices() {
      expect 3 <= deals.count(it => Sketch.of(it.cat).choice(habit) == card) <= 15
    }
  }
}

test "kitchen 1000 has the layout of kitchen 1, and another cat" {
  expect deal(1000).kitchen == deal(1).kitchen
  expect deal(1000).cat == Habits {
    sight: :wide,
    hearing: :keen,
    memory: :brief,
    turning: :spin,
    preference: :farthest,
  }
}
