import ./helpers { draw_kitchen, plain_cat, route_from }
import ./playing { copy_the_cat }

fn new_game() -> Game {
  Game(Deal.rigged(draw_kitchen("o.>...o"), plain_cat) else panic("her back is to a hole"))
}

fn stroll() -> Route { route_from("a1", "vv") }

fn ready_game() -> Game {
  var game = new_game()
  game.rehearse([route_from("g1", "<")])
  copy_the_cat(edit game, plain_cat)
  game
}

test "there are five decoys, and a pair uses two" {
  var game = new_game()
  game.rehearse([stroll(), stroll()])
  game.rehearse([stroll(), stroll()])
  expect game.decoys_left() == 1
  expect game.rehearse([stroll(), stroll()]) fails Refusal.too_few_decoys
  game.rehearse([stroll()])
  expect game.rehearse([stroll()]) fails Refusal.too_few_decoys
  expect game.rehearsals.size == 3
}

test "a release needs one or two legal routes" {
  var game = new_game()
  expect game.rehearse([]) fails Refusal.bad_route
  expect game.rehearse([stroll(), stroll(), stroll()]) fails Refusal.bad_route
  expect game.rehearse([stroll(), route_from("a1", "^")]) fails Refusal.bad_route
  expect game.decoys_left() == 5
}

test "the real mouse waits for a rehearsal and a model that matches it" {
  var game = new_game()
  safe = [route_from("a1", ">>")]
  expect game.risk_mouse(safe) fails Refusal.no_rehearsal
  game.rehearse([route_from("g1", "<")])
  expect game.risk_mouse(safe) fails Refusal.no_model
  copy_the_cat(edit game, plain_cat)
  game.choose(:sight(:wide))
  expect game.risk_mouse(safe) fails Refusal.wrong_model
  expect game.answer() is none and game.outcome() is none

  game.choose(:sight(:stare))
  game.risk_mouse(safe)
  expect game.outcome() == :at_collar and game.answer()?.cat == plain_cat
}

test "the real mouse may be caught or stranded, and then nothing more can be done" {
  var caught = ready_game(), stranded = ready_game()
  caught.risk_mouse([route_from("g1", "<")])
  stranded.risk_mouse([stroll()])
  expect caught.outcome() == :caught and stranded.outcome() == :loose

  before = copy caught
  expect caught.risk_mouse([route_from("a1", ">>")]) fails Refusal.game_over
  expect caught.rehearse([stroll()]) fails Refusal.game_over
  caught.choose(:memory(:dogged))
  expect caught == before
}

test "a spare decoy can go with the mouse, but can't tie the bell" {
  var game = ready_game()
  game.risk_mouse([stroll(), route_from("a1", ">>")])
  expect game.decoys_left() == 3 and game.outcome() == :loose

  var spent = ready_game()
  for _ in 0..4 { spent.rehearse([stroll()]) }
  expect spent.risk_mouse([stroll(), stroll()]) fails Refusal.too_few_decoys
}

fn cooks_game() -> Game {
  dealt = Deal.rigged(draw_kitchen("o.>\n......o"), plain_cat, terms: :cooks)
  var game = Game(dealt else panic("her back is to a hole"))
  game.rehearse([route_from("a1", ".".repeat(18))])
  copy_the_cat(edit game, plain_cat)
  game
}

test "in a cook's kitchen, rehearsals may use four decoys, and the fifth goes with the mouse" {
  var game = cooks_game()
  game.rehearse([stroll(), stroll()])
  expect game.decoys_left() == 1
  expect game.rehearse([stroll(), stroll()]) fails Refusal.too_few_decoys
  game.rehearse([stroll()])
  expect game.rehearse([stroll()]) fails Refusal.too_few_decoys
  game.risk_mouse([route_from("a1", ">>"), stroll()])
  expect game.outcome() == :at_collar and game.decoys_left() == 0
}

test "the cook's plan is two routes of one to six steps" {
  var game = cooks_game()
  expect game.risk_mouse([stroll()]) fails Refusal.bad_route
  for marks in ["", "......."] {
    expect game.risk_mouse([stroll(), route_from("a1", marks)]) fails Refusal.bad_route
    expect game.risk_mouse([route_from("a1", marks), stroll()]) fails Refusal.bad_route
  }
}

test "what happens on step 6 counts, and then the cook comes in" {
  for (hole, marks, fate) in [
    ("a1", "....>>", Fate.at_collar),
    ("g2", "..^", :caught),
    ("g2", "...^", :loose),
  ] {
    var game = cooks_game()
    game.risk_mouse([route_from(hole, marks), stroll()])
    expect game.outcome() == fate
  }
}
