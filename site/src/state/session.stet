// The game that's being played.
import ../rules/deal
import ../rules/game { Game }
import ../rules/reel { Reel }
import ../rules/rehearsal
import ../rules/route { Route }
import ../rules/sketch { Choice }

pub var game = Game(deal.deal(1))

pub live kitchen = @game.kitchen()
pub live model = @game.sketch.model()
live rehearsals = @game.rehearsals

// The cats that fit every rehearsal so far.
pub live suspects = rehearsal.suspects(@kitchen, @rehearsals)

// The model's first wrong step in each rehearsal. It's empty until there's a model.
pub live wrong_steps: List<Int?> = if @model is some(model) {
  @rehearsals.map(run => run.first_wrong_step(@kitchen, model))
} else {
  []
}

pub live performance = @game.performance.map(run => Reel.of(run, @kitchen, @model).for_real())

// Returns false if the rules refuse.
pub fn rehearse(routes: [Route]) -> Bool {
  @game.rehearse(routes) catch _ { return false }
  true
}

pub fn risk_mouse(routes: [Route]) -> Bool {
  @game.risk_mouse(routes) catch _ { return false }
  true
}

pub fn choose(choice: Choice) { @game.choose(choice) }
