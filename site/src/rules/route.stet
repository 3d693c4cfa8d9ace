// The path that a mouse is given before it's let go.
import ./grid { Direction, Square }
import ./kitchen { Kitchen }

// As far as a decoy's spring will take it, and as long as a real mouse's nerve holds.
pub const max_steps = 18

pub type Move = step(Direction) | wait

pub const all_moves: List<Move> = [:step(:north), :step(:east), :step(:south), :step(:west), :wait]

pub data Route { hole: Square, moves: List<Move> = [] }

pub fn Move.from(self, square: Square) -> Square {
  match self {
    :step(direction) => square.next(direction)
    :wait => square
  }
}

// Turns count from 0. A mouse whose route has run out stands still.
pub fn Route.move_on(self, turn: Int) -> Move { @moves.get(turn) else :wait }

// The hole, and then where the mouse is after each move.
pub fn Route.squares(self) -> List<Square> {
  claim result.size == @moves.size + 1 and result[0] == @hole
  claim every i, move in @moves { result[i + 1] == move.from(result[i]) }

  var squares: List<Square> = [@hole], square = @hole
  for turn, move in @moves {
    invariant squares.size == turn + 1 and squares[turn] == square
    invariant every i in 0..turn { squares[i + 1] == @moves[i].from(squares[i]) }

    square = move.from(square)
    squares.push(square)
  }

  squares
}

pub fn Route.end(self) -> Square { @squares()[@moves.size] }

pub fn Route.up_to(self, steps: Int) -> Route {
  Route { hole: @hole, moves: @moves[..min(steps, @moves.size)] }
}

// Whether a mouse could be sent along it in this kitchen.
pub fn Route.is_legal(self, kitchen: Kitchen) -> Bool {
  claim result
    == (kitchen.layout.holes.has(@hole)
      and 1 <= @moves.size <= 18
      and every square in @squares() { kitchen.layout.is_floor(square) })
  claim if result { kitchen.layout.is_floor(@hole) }

  kitchen.layout.holes.has(@hole)
    and 1 <= @moves.size <= max_steps
    and @squares().all(square => kitchen.is_open(square))
}
