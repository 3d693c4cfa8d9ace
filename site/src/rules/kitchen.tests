import ./helpers { at, draw_kitchen }

fn pantry() -> Kitchen {
  draw_kitchen("""
    .......#.
    ..#.....#
    ..#......
    ..#.~!...
    .........
    .........
    .........
    """)
}

test "each square has its tile, and the walls are closed" {
  kitchen = pantry()
  expect ["a1", "c2", "e4", "f4"].map(name => kitchen.tile(at(name)))
    == [:bare, :furniture, :rug, :creaky]
  expect not kitchen.is_open(at("a1").next(:west)) and not kitchen.is_open(at("i7").next(:south))
}

test "a walk goes round the furniture" {
  kitchen = pantry()
  expect kitchen.walk(at("b3"), at("b3")) == 0
  expect kitchen.walk(at("b3"), at("d3")) == 6
  expect kitchen.walk(at("b3"), at("c3")) is none
  expect kitchen.walk(at("b3"), at("i1")) is none
  expect Direction.all.filter(way => kitchen.leads_toward(at("b2"), way, at("d2"))) == [:north]
}

test "furniture blocks a view, unless the line only touches its corner" {
  kitchen = pantry()
  expect not kitchen.has_clear_view(at("a3"), at("e3"))
  expect not kitchen.has_clear_view(at("b4"), at("d5"))
  expect kitchen.has_clear_view(at("b4"), at("c5"))
  expect kitchen.has_clear_view(at("a5"), at("i5"))
}

test "a view is clear both ways or neither" {
  kitchen = pantry()
  for from in all_squares {
    for to in all_squares {
      expect kitchen.has_clear_view(from, to) == kitchen.has_clear_view(to, from)
    }
  }
}

// A kitchen with a barrel on each of these squares, which may wall parts of it off.
fn cluttered(barrels: [u8]) -> Kitchen {
  pieces = barrels.map(index => Piece {
    kind: :barrel,
    area: Area { corner: all_squares[index % all_squares.size], width: 1, height: 1 },
  })

  Kitchen(Layout { ..pantry().layout, pieces })
}

test "a walk is one longer than the shortest from a neighbor" (barrels: List<u8>, index: u8) {
  (kitchen, goal) = (cluttered(barrels), all_squares[index % all_squares.size])
  for from in all_squares {
    nearest = Direction.all.filter_map(way => kitchen.walk(from.next(way), goal)).min()
    expected: Int? = if not kitchen.is_open(from) {
      none
    } else if from == goal {
      0
    } else {
      nearest.map(length => length + 1)
    }

    expect kitchen.walk(from, goal) == expected
  }
}

// Goes along the line between two centers in steps that are too fine to skip a square.
fn is_clear_slowly(kitchen: Kitchen, from: Square, to: Square) -> Bool {
  side = 256
  for step in 0..=side {
    x = from.column * side + side / 2 + (to.column - from.column) * step
    y = from.row * side + side / 2 + (to.row - from.row) * step
    if x % side == 0 or y % side == 0 { continue }
    if not kitchen.is_open(Square { column: x / side, row: y / side }) { return false }
  }

  true
}

test "a view is clear just when no point on the line is inside furniture" (
  barrels: List<u8>,
  index: u8,
) {
  (kitchen, from) = (cluttered(barrels), all_squares[index % all_squares.size])
  for to in all_squares {
    if to == from { continue }
    expect kitchen.has_clear_view(from, to) == is_clear_slowly(kitchen, from, to)
  }
}
