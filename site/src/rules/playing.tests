// Lets tests play a game without the page, by hand or from generated steps.
import ./game { Game }
import ./habits { Habits }
import ./helpers { legal_route }
import ./route { Move, Route }
import ./sketch { Choice, Habit, Sketch }

// Chooses every one of her habits for the model.
pub fn copy_the_cat(edit game: Game, cat: Habits) {
  for habit in Habit.all { game.choose(Sketch.of(cat).choice(habit) else panic("it's whole")) }
}

// Any number picks one of the kitchen's holes.
pub data Walk { hole: u8, moves: List<Move> }

// The walk of one mouse, and perhaps of a second.
pub data Release { first: Walk, second: Walk? }

pub type Step = choose(Choice) | copy_the_cat | rehearse(Release) | risk_mouse(Release)

fn Walk.route(self, game: Game) -> Route {
  holes = game.kitchen().plan.holes
  legal_route(game.kitchen(), holes[@hole % holes.size], @moves)
}

fn Release.routes(self, game: Game) -> List<Route> {
  var routes: List<Route> = [@first.route(game)]
  if @second is some(walk) { routes.push(walk.route(game)) }
  routes
}

// A game doesn't give out its cat, so this has to be told her. It fails if the game refuses.
pub fn take_step(edit game: Game, cat: Habits, step: Step) {
  match step {
    :choose(choice) => game.choose(choice)
    :copy_the_cat => copy_the_cat(edit game, cat)
    :rehearse(release) => game.rehearse(release.routes(game))
    :risk_mouse(release) => game.risk_mouse(release.routes(game))
  }
}
