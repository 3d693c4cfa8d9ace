test "nothing in a kitchen lies on anything else, and all of its floor can be reached" (seed: u16) {
  kitchen = furnish(seed) else return
  layout = kitchen.layout
  for square in all_squares {
    things = layout.pieces.count(piece => piece.area.has(square))
      + layout.rugs.count(rug => rug.has(square))
      + (layout.creaky_boards + layout.holes + [layout.cushion.at]).count(other => other == square)
    expect things <= 1
    expect kitchen.is_open(square) == (kitchen.walk(layout.holes[0], square) is not none)
  }

  expect kitchen.tile(layout.cushion.ahead()) == :bare
    and kitchen.tile(layout.cushion.behind()) == :bare
  expect all_squares.count(square => kitchen.tile(square) == :rug) == 11
  expect all_squares.count(square => kitchen.tile(square) == :creaky) == 3
}

// Only the worktable's picture stretches to fit its area.
test "each piece of furniture is in the room, and is the size of its picture" (seed: u16) {
  kitchen = furnish(seed) else return
  for piece in kitchen.layout.pieces {
    size = (piece.area.width, piece.area.height)
    expect all_squares.count(square => piece.area.has(square)) == size.0 * size.1
    expect match piece.kind {
      :stove => size == (2, 1)
      :sink => size == (3, 1)
      :barrel | :sack => size == (1, 1)
      :worktable => size == (2, 1) or size == (2, 2)
    }
  }
}

expect List.filled_by(100, seed => furnish(seed)).count(kitchen => kitchen is not none) >= 80
