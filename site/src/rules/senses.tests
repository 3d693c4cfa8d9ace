import ./grid
import ./helpers { at, draw_kitchen }

// The cat faces right, so her left is the top of the drawing.
fn room() -> Kitchen {
  draw_kitchen("""
    ........!
    .........
    .........
    ..>......
    ..~.#....
    .........
    .........
    """)
}

// Draws the room with a * on each square that passes the test.
fn shade(test: fn(Square) -> Bool) -> Text {
  marks = grid.all_squares.map(square => if square == at("c4") {
    ">"
  } else if square == at("e5") {
    "#"
  } else if test(square) {
    "*"
  } else {
    "."
  })

  marks.chunks(grid.columns).map(row => row.join("")).join(" ")
}

fn seen(sight: Sight, has_moved: Bool = true) -> Text {
  kitchen = room()
  shade(square => sees(kitchen, sight, kitchen.layout.cushion, square, has_moved))
}

fn heard(hearing: Hearing) -> Text {
  kitchen = room()
  shade(square => hears(kitchen, hearing, kitchen.layout.cushion, square))
}

test "each sight covers the squares that its description says" {
  expect seen(:stare) == "......... ......... ......... ..>****** ....#.... ......... ........."
  expect seen(:wedge) == "......... .....*... ....**... ..>***... ....#.... ......... ........."
  expect seen(:wide) == "......... ..***.... ..***.... ..>**.... ..**#.... ..***.... ........."
  expect seen(:motion) == "......*** .....**** ....***** ..>****** ....#..** ......... ........."
}

test "a mouse that keeps still is hidden only from a cat who sees motion" {
  expect not seen(:motion, has_moved: false).has('*')
  for sight in [Sight.stare, :wedge, :wide] { expect seen(sight, has_moved: false) == seen(sight) }
}

test "each hearing covers the squares that its description says" {
  expect heard(:dull) == "........* ......... ......... ..>...... ....#.... ......... ........."
  expect heard(:close) == "........* ..*...... .***..... **>**.... .*.*#.... ..*...... ........."
  expect heard(:keen) == ".***....* *****.... ******... **>****.. **.*#*... *****.... .***....."
  expect heard(:one_ear) == "........* ......... ......... **>****.. **.*#*... *****.... .***....."
}
