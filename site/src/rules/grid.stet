// Squares, and the ways to face and to move between them.

pub const columns = 9
pub const rows = 7

// Columns count from the left and rows from the top. A square may lie outside the room.
pub data Square { column: Int, row: Int }

pub table Direction | across: Int | down: Int | word: Str {
  north             | 0           | -1        | "up"
  east              | 1           | 0         | "right"
  south             | 0           | 1         | "down"
  west              | -1          | 0         | "left"
}

pub fn Direction.right(self) -> Direction {
  // That's a quarter turn clockwise, since rows count downward.
  claim result.across == -@down and result.down == @across

  match self {
    :north => :east
    :east => :south
    :south => :west
    :west => :north
  }
}

pub fn Direction.opposite(self) -> Direction {
  claim result.across == -@across and result.down == -@down

  @right().right()
}

pub fn Direction.left(self) -> Direction {
  claim result.right() == self

  @opposite().right()
}

pub fn Square.is_in_room(self) -> Bool { 0 <= @column < columns and 0 <= @row < rows }

pub fn Square.next(self, direction: Direction) -> Square {
  claim @distance(result) == 1

  Square { column: @column + direction.across, row: @row + direction.down }
}

// The number of squares across plus the number down, whatever is in the way.
pub fn Square.distance(self, other: Square) -> Int {
  (@column - other.column).abs() + (@row - other.row).abs()
}

// For a square by a side wall or the bottom one, the way that leads from that wall into the room.
pub fn Square.way_in(self) -> Direction {
  if @column == 0 { :east } else if @column == columns - 1 { :west } else { :north }
}

// The square's place in `all_squares`.
pub fn Square.index(self) -> Int { @row * columns + @column }

// A name as on a chessboard, but with a1 at the top left.
pub fn Square.name(self) -> Text { "{column_letter(@column)}{@row + 1}" }

pub fn column_letter(column: Int) -> Char { Char(u8('a' + column)) }

pub const all_squares: List<Square> =
  List.filled_by(columns * rows, i => Square { column: i % columns, row: i / columns })

// Where the cat stands, and which way she looks.
pub data Pose { at: Square, facing: Direction }

pub fn Pose.ahead(self) -> Square { @at.next(@facing) }

pub fn Pose.behind(self) -> Square {
  claim result.next(@facing) == @at

  @at.next(@facing.opposite())
}

// Where a square is from her point of view. Behind her and to her left are negative.
pub data Bearing { forward: Int, rightward: Int }

pub fn Pose.bearing(self, square: Square) -> Bearing {
  (across, down) = (square.column - @at.column, square.row - @at.row)
  right = @facing.right()
  Bearing {
    forward: across * @facing.across + down * @facing.down,
    rightward: across * right.across + down * right.down,
  }
}
