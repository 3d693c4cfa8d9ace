import ./helpers { at, draw_kitchen }

fn pantry() -> Kitchen {
  draw_kitchen("""
    .......#.
    ..#.....#
    ..#......
    ..#.~!...
    .........
    .........
    .........
    """)
}

test "each square has its tile, and the walls are closed" {
  kitchen = pantry()
  expect ["a1", "c2", "e4", "f4"].map(name => kitchen.tile(at(name)))
    == [:bare, :furniture, :rug, :creaky]
  expect not kitchen.is_open(at("a1").next(:west)) and not kitchen.is_open(at("i7").next(:south))
}

test "a walk goes round the furniture" {
  kitchen = pantry()
  expect kitchen.walk(at("b3"), at("b3")) == 0
  expect kitchen.walk(at("b3"), at("d3")) == 6
  expect kitchen.walk(at("b3"), at("c3")) is none
  expect kitchen.walk(at("b3"), at("i1")) is none
  expect Direction.all.filter(way => kitchen.leads_toward(at("b2"), way, at("d2"))) == [:north]
}

test "furniture blocks a view, unless the line only touches its corner" {
  kitchen = pantry()
  expect not kitchen.has_clear_view(at("a3"), at("e3"))
  expect not kitchen.has_clear_view(at("b4"), at("d5"))
  expect kitchen.has_clear_view(at("b4"), at("c5"))
  expect kitchen.has_clear_view(at("a5"), at("i5"))
}

test "a view is clear both ways or neither" {
  kitchen = pantry()
  for from in all_squares {
    for to in all_squares {
      expect kitchen.has_clear_view(from, to) == kitchen.has_clear_view(to, from)
    }
  }
}
