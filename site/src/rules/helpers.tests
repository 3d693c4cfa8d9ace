// Lets tests draw a kitchen, and name its squares.
import ./grid { Direction, Pose, Square }
import ./kitchen { Area, Kitchen, Piece, Plan }

// The square that has a name such as "c4".
pub fn at(name: Str) -> Square {
  Square { column: Int(name[0]) - 'a', row: Int(name[1]) - '1' }
}

// In a drawing, # is furniture, ~ a rug, ! a creaky board, o a hole, and one of ^ > v < the cat.
pub fn draw_kitchen(drawing: Str) -> Kitchen {
  var plan = Plan {
    pieces: [],
    rugs: [],
    creaky_boards: [],
    holes: [],
    cushion: Pose { at: at("a1"), facing: :north },
  }

  for row, line in drawing.lines() {
    for column, mark in line.bytes {
      square = Square { column, row }
      area = Area { corner: square, width: 1, height: 1 }
      match mark {
        '#' => plan.pieces.push(Piece { kind: :barrel, area })
        '~' => plan.rugs.push(area)
        '!' => plan.creaky_boards.push(square)
        'o' => plan.holes.push(square)
        else => if direction_of(mark) is some(facing) { plan.cushion = Pose { at: square, facing } }
      }
    }
  }

  Kitchen(plan)
}

pub fn direction_of(mark: u8) -> Direction? { Direction.all.get(try "^>v<".find(mark)) }
