// The game that's being played.
import ../rules/deal
import ../rules/game { Game }

pub var game = Game(deal.deal(1))

pub live kitchen = @game.kitchen()
