// Makes a kitchen's layout from a seed. Not every seed makes a good game. Those that are dealt were
// chosen ahead, and are in recipes.txt.
import random { Rng }
import ./grid { Direction, Pose, Square, all_squares, columns, rows }
import ./kitchen { Area, Furnishing, Kitchen, Layout, Piece }

const creaky_board_count = 3

// Places things so that none lies on another.
type Decorator { rng: Rng, taken: List<Area> = [] }

// Returns none if something didn't fit, or if the furniture cuts the floor in two.
pub fn furnish(seed: Int) -> Kitchen? {
  var decorator = Decorator { rng: random.new(seed) }
  kitchen = Kitchen(try decorator.lay_out())
  cushion = kitchen.layout.cushion.at
  is_joined_up = all_squares.all(
    square => not kitchen.is_open(square) or kitchen.walk(cushion, square) is not none
  )
  if is_joined_up { kitchen } else { none }
}

fn Decorator.lay_out(edit self) -> Layout? {
  cushion = try @place_cat()
  holes: List<Square> = [
    try @place_hole(cushion.at, square => square.column == 0 and 0 < square.row < rows - 1),
    try @place_hole(
      cushion.at,
      square => square.row == rows - 1 and 0 < square.column < columns - 1,
    ),
    try @place_hole(
      cushion.at,
      square => square.column == columns - 1 and 0 < square.row < rows - 1,
    ),
  ]

  pieces = try @place_furniture()
  rugs: List<Area> = [
    try @place_either_way(4, 1),
    try @place_either_way(3, 1),
    try @place_either_way(2, 2),
  ]
  var creaky_boards = List<Square>()
  for _ in 0..creaky_board_count { creaky_boards.push(try @place_square(_ => true)) }

  Layout { pieces, rugs, creaky_boards, holes, cushion }
}

// The floor behind and ahead of her stays bare. Against furniture she'd show little of her sight,
// and with a rug at her back her hearing wouldn't matter.
fn Decorator.place_cat(edit self) -> Pose? {
  at = try @place_square(square => 2 <= square.column < columns - 2 and 2 <= square.row < rows - 2)
  cat = Pose { at, facing: try @pick(Direction.all) }
  for corner in [cat.behind(), cat.ahead(), cat.ahead().next(cat.facing)] {
    @taken.push(Area { corner, width: 1, height: 1 })
  }

  cat
}

fn Decorator.place_hole(edit self, cat: Square, is_on_wall: fn(Square) -> Bool) -> Square? {
  @place_square(square => is_on_wall(square) and square.distance(cat) >= 4)
}

fn Decorator.place_furniture(edit self) -> List<Piece>? {
  table_depth = 1 + @rng.below(2)
  [
    Piece { kind: :stove, area: try @place(2, 1, corner => corner.row == 0) },
    Piece { kind: :sink, area: try @place(3, 1, corner => corner.row is 0 | 6) },
    Piece { kind: :worktable, area: try @place(2, table_depth, corner => is_inland(corner)) },
    Piece { kind: :barrel, area: try @place(1, 1, corner => is_inland(corner)) },
    Piece { kind: :sack, area: try @place(1, 1, _ => true) },
  ]
}

fn is_inland(square: Square) -> Bool {
  0 < square.column < columns - 1 and 0 < square.row < rows - 1
}

fn Decorator.place_square(edit self, suits: fn(Square) -> Bool) -> Square? {
  @place(1, 1, suits)?.corner
}

fn Decorator.place_either_way(edit self, length: Int, breadth: Int) -> Area? {
  (width, height) = if @rng.below(2) == 0 { (length, breadth) } else { (breadth, length) }
  @place(width, height, _ => true)
}

// Takes a free area of this size, whose top left corner suits.
fn Decorator.place(edit self, width: Int, height: Int, suits: fn(Square) -> Bool) -> Area? {
  candidates = all_squares.filter(suits).map(corner => Area { corner, width, height })
  free =
    candidates.filter(area => fits_in_room(area) and not @taken.any(other => overlap(area, other)))
  area = try @pick(free)
  @taken.push(area)
  area
}

// Unlike `Rng.choice`, `below` is promised to give the same numbers in later releases of Stet, and
// saved games rely on each kitchen staying as it was.
fn Decorator.pick<T: Copy>(edit self, choices: [T]) -> T? {
  if choices.is_empty() { none } else { choices[@rng.below(choices.size)] }
}

fn fits_in_room(area: Area) -> Bool {
  area.corner.column + area.width <= columns and area.corner.row + area.height <= rows
}

fn overlap(a: Area, b: Area) -> Bool {
  -b.width < b.corner.column - a.corner.column < a.width
    and -b.height < b.corner.row - a.corner.row < a.height
}
