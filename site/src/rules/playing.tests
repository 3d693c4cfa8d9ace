// Lets tests play a game without the page, by hand or from generated steps.
import ./deal { Deal }
import ./game { Game }
import ./habits { Habits }
import ./helpers { legal_route }
import ./route { Move, Route }
import ./sketch { Choice, Habit, Sketch }

// Chooses every one of her habits for the model.
pub fn copy_the_cat(edit game: Game, cat: Habits) {
  for habit in Habit.all {
    game.choose(Sketch.of(cat).choice(habit) else panic("it's whole"))
  }
}

// Any number picks one of the kitchen's holes.
pub data Walk { hole: u8, moves: List<Move> }

// The walk of one mouse, and perhaps of a second.
pub data Release { first: Walk, second: Walk? }

// A generated walk hardly ever bells her, so the safe plan is a step of its own.
pub type Step =
  | choose(Choice)
  | copy_the_cat
  | rehearse(Release)
  | risk_mouse(Release)
  | follow_safe_plan

fn Walk.route(self, game: Game) -> Route {
  holes = game.kitchen().layout.holes
  legal_route(game.kitchen(), holes[@hole % holes.size], @moves)
}

fn Release.routes(self, game: Game) -> List<Route> {
  var routes: List<Route> = [@first.route(game)]
  if @second is some(walk) { routes.push(walk.route(game)) }
  routes
}

// A game doesn't give out its deal, so this has to be given it. It fails if the game refuses.
pub fn take_step(edit game: Game, dealt: Deal, step: Step) {
  match step {
    :choose(choice) => game.choose(choice)
    :copy_the_cat => copy_the_cat(edit game, dealt.cat)
    :rehearse(release) => game.rehearse(release.routes(game))
    :risk_mouse(release) => game.risk_mouse(release.routes(game))
    :follow_safe_plan => game.risk_mouse(dealt.safe_plan)
  }
}
