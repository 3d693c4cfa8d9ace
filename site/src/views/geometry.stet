// Where squares are in the drawing of the kitchen. The floor's top left corner is the origin.
import ../rules/grid { Direction, Square, columns, rows }

pub const side = 100
pub const wall = 46
pub const floor_width = columns * side
pub const floor_height = rows * side
pub const width = floor_width + 2 * wall
pub const height = floor_height + 2 * wall

pub fn left(square: Square) -> Int { square.column * side }

pub fn top(square: Square) -> Int { square.row * side }

pub fn center_x(square: Square) -> Int { left(square) + side / 2 }

pub fn center_y(square: Square) -> Int { top(square) + side / 2 }

// Figures are drawn facing up, and turned clockwise by this many degrees.
pub fn degrees(direction: Direction) -> Int { 90 * Int(direction) }

// A transform for something that's drawn round the origin.
pub fn placed(square: Square, facing: Direction = :north) -> Text {
  "translate({center_x(square)} {center_y(square)}) rotate({degrees(facing)})"
}
