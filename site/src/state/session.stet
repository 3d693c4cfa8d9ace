// The game that's being played.
import ../rules/deal
import ../rules/game { Game }
import ../rules/route { Route }
import ../rules/sketch { Choice }

pub var game = Game(deal.deal(1))

pub live kitchen = @game.kitchen()
pub live model = @game.sketch.model()

// Returns false if the rules refuse.
pub fn rehearse(routes: [Route]) -> Bool {
  @game.rehearse(routes) catch _ { return false }
  true
}

pub fn choose(choice: Choice) { @game.choose(choice) }
