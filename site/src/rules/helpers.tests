// Lets tests draw a kitchen, name its squares and write a route.
import ./grid { Direction, Pose, Square }
import ./habits { Habits }
import ./kitchen { Area, Kitchen, Layout, Piece }
import ./route { Move, Route }
import ./scene { Scene }

// The square that has a name such as "c4".
pub fn at(name: Str) -> Square {
  Square { column: Int(name[0]) - 'a', row: Int(name[1]) - '1' }
}

// In a drawing, # is furniture, ~ a rug, ! a creaky board, o a hole, and one of ^ > v < the cat.
pub fn draw_kitchen(drawing: Str) -> Kitchen {
  var layout = Layout {
    pieces: [],
    rugs: [],
    creaky_boards: [],
    holes: [],
    cushion: Pose { at: at("a1"), facing: :north },
  }

  for row, line in drawing.lines() {
    for column, mark in line.bytes {
      square = Square { column, row }
      area = Area { corner: square, width: 1, height: 1 }
      match mark {
        '#' => layout.pieces.push(Piece { kind: :barrel, area })
        '~' => layout.rugs.push(area)
        '!' => layout.creaky_boards.push(square)
        'o' => layout.holes.push(square)
        else => if direction_of(mark) is some(facing) {
          layout.cushion = Pose { at: square, facing }
        }
      }
    }
  }

  Kitchen(layout)
}

pub fn direction_of(mark: u8) -> Direction? { Direction.all.get(try "^>v<".find(mark)) }

// A route whose moves are written as ^ > v <, with a dot for a wait.
pub fn route_from(hole: Str, marks: Str) -> Route {
  Route { hole: at(hole), moves: marks.bytes.map(mark => move_of(mark)) }
}

fn move_of(mark: u8) -> Move { :step(direction_of(mark) else return :wait) }

// A route made from generated moves. Any that would leave the floor is a wait.
pub fn legal_route(kitchen: Kitchen, hole: Square, moves: [Move]) -> Route {
  var made = Route { hole }
  for move in moves[..min(moves.size, route.max_steps)] {
    made.moves.push(if kitchen.is_open(move.from(made.end())) { move } else { :wait })
  }

  if made.moves.is_empty() { made.moves.push(:wait) }
  made
}

// The cat who does least, for tests to vary one habit at a time.
pub const plain_cat = Habits {
  sight: :stare,
  hearing: :dull,
  memory: :blank,
  turning: :spin,
  preference: :nearest,
}

// Where the routes have got to, and the run that they give with each cat.
data Position { squares: List<Square>, scenes: List<Scene> }

// The fewest steps, up to six, in which one plan bells each of these cats. It tries every pair of
// holes and every pair of moves, and only gives up on a mouse that's caught.
pub fn steps_to_bell_slowly(kitchen: Kitchen, cats: [Habits]) -> Int? {
  var positions = Set<Position>()
  for first in kitchen.layout.holes {
    for second in kitchen.layout.holes {
      start = scene.opening(kitchen, [Route { hole: first }, Route { hole: second }])
      _ = positions.add(Position { squares: [first, second], scenes: cats.map(_ => copy start) })
    }
  }

  for step in 1..=6 {
    var later = Set<Position>()
    for position in positions {
      for next in position.successors(kitchen, cats) {
        fates = next.scenes.map(it => it.frame.mice[0].fate)
        if fates.all(fate => fate == :at_collar) { return step }
        if step < 6 and not fates.has(:caught) { _ = later.add(next) }
      }
    }

    positions = later
  }

  none
}

fn Position.successors(self, kitchen: Kitchen, cats: [Habits]) -> List<Position> {
  var found = List<Position>()
  for first in route.all_moves {
    for second in route.all_moves {
      squares: List<Square> = [first.from(@squares[0]), second.from(@squares[1])]
      if not squares.all(square => kitchen.is_open(square)) { continue }
      scenes = List.filled_by(cats.size, i => @scenes[i].after(kitchen, cats[i], [first, second]))
      found.push(Position { squares, scenes })
    }
  }

  found
}
