// Where squares are in the drawing of the kitchen. The floor's top left corner is the origin.
import ../rules/grid { Direction, Square, columns, rows }

pub const side = 100
pub const wall = 46
pub const floor_width = columns * side
pub const floor_height = rows * side
pub const width = floor_width + 2 * wall
pub const height = floor_height + 2 * wall

pub fn left(square: Square) -> Int { square.column * side }

pub fn top(square: Square) -> Int { square.row * side }

pub fn center_x(square: Square) -> Int { left(square) + side / 2 }

pub fn center_y(square: Square) -> Int { top(square) + side / 2 }

// Figures are drawn facing up, and turned clockwise by this many degrees.
pub fn degrees(direction: Direction) -> Int { 90 * Int(direction) }

// A transform for something that's drawn round the origin.
pub fn placed(square: Square, facing: Direction = :north) -> Text {
  "translate({center_x(square)} {center_y(square)}) rotate({degrees(facing)})"
}

// The square under the pointer, for an event on the board. The walls lie on squares outside the
// room.
pub fn square_under(event: PointerEvent) -> Square {
  scale = F64(width) / event.width
  Square { column: square_number(event.x * scale), row: square_number(event.y * scale) }
}

fn square_number(offset: F64) -> Int {
  ((offset - F64(wall)) / F64(side)).floor().to_int_clamped(-1, columns)
}

// The angle of something that has faced each of these ways in turn. It counts past a full circle,
// so that an animation takes the short way round.
pub fn total_degrees(facings: [Direction]) -> Int {
  var angle = degrees(facings[0])
  for i in 1..facings.size {
    angle += if facings[i] == facings[i - 1].left() {
      -90
    } else {
      (degrees(facings[i]) - angle).floor_mod(360)
    }
  }

  angle
}

expect total_degrees([:north, :west, :south, :south, :north]) == 0
expect total_degrees([:west, :north, :east]) == 450
